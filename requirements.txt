# files: src/interpreter.py src/rewrites
