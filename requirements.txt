# The Python side uses only the standard library.
# files: src/retries.py src/scopes.py
