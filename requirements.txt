# files: src/disguises.py src/interpreter.py src/node_facts.py src/set_watch.py src/rewrites
