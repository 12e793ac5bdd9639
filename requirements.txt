# files: src/interpreter.py
