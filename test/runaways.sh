#!/bin/sh
# Gives the built program what only real processes can show: hangs, crashes and the sandbox.
set -eu

expect_rejected() {
  code=0
  printf '%s\n' "$1" | "$PROGRAM" - > out 2> err || code=$?
  if [ "$code" != 1 ] || [ -s out ] || ! grep -qF "rejected: the program $2" err; then
    echo "$1: expected '$2', but it exited with $code: $(cat out err)"
    exit 1
  fi
}

expect_rejected 'while True: pass' "doesn't finish within 100,000 steps"
expect_rejected 'print(sum(range(10 ** 15)))' "doesn't finish within 10s"
expect_rejected 'def f(): f()
f()' 'raises RecursionError'
expect_rejected 'print(object())' "doesn't print the same thing every time"

# `exec` gets past the list of modules, but not out of the sandbox.
expect_rejected 'exec("import os; os.abort()")' 'crashes Python'
echo "next year's paper" > secret
expect_rejected "exec('import io; print(io.open(\"$PWD/secret\").read())')" 'raises PermissionError'
