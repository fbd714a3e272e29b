# The Python side uses only the standard library.
# files: src/classes.py src/counters.py src/definitions.py src/flow.py src/lasting.py src/pieces.py src/printing.py src/refusals.py src/retries.py src/scopes.py src/stated.py
