# files: src/interpreter.py src/set_watch.py src/rewrites
