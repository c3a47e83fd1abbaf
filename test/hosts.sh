#!/bin/sh
# Builds the library, and runs its C++ callers. It runs in the package's folder.
set -eu

make --silent --always-make dist/tests
dist/tests
