#!/bin/sh
# Builds the library, and runs its C++ callers. It runs in the package's folder.
set -eu

make --silent --always-make dist/tests dist/demo
dist/tests

dist/demo > dist/demo.txt
diff cpp/demo.txt dist/demo.txt
test "$(dist/demo --csv | wc -l)" -eq 1501

# Each example in README.md has to print the output that follows it. Its first line names its file.
rm -rf dist/readme
mkdir dist/readme
awk '
  /^```cpp$/ { getline; name = "dist/readme/" $2; file = name }
  /^```text$/ { file = name ".txt"; next }
  /^```$/ { file = "" }
  file { print > file }
' README.md

for example in dist/readme/*.cpp; do
  c++ -std=c++20 -Icpp -isystem dist/c "$example" dist/libcounterweight.a -pthread -o "$example.out"
  "$example.out" > "$example.printed"
  diff "$example.txt" "$example.printed"
done
