#!/bin/sh
# Builds the library, and runs its C++ callers. It runs in the package's folder.
set -eu

make --silent --always-make dist/tests dist/demo
dist/tests

dist/demo > dist/demo.txt
diff cpp/demo.txt dist/demo.txt
test "$(dist/demo --csv | wc -l)" -eq 1501
