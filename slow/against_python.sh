#!/bin/sh
# The generated scripts that follow the gate's. A few of them take half a minute each to map.
exec python3 "$(dirname "$0")/../test/against_python.py" 30 30
