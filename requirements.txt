# files: src/disguises.py src/interpreter.py src/set_watch.py src/rewrites
