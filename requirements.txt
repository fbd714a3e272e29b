# The Python side uses only the standard library.
# files: src/classes.py src/counters.py src/flow.py src/lasting.py src/printing.py src/refusals.py src/retries.py src/scopes.py src/stated.py
