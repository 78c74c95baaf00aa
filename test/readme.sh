#!/bin/sh
# Runs each of README.md's examples, and checks that it prints what its comments say.
set -eu

rm -rf tmp/readme
mkdir -p tmp/readme

# An example is an indented block that begins with an import. Here the package is called `cycle`.
awk '
  /^[^ ]/ { file = "" }
  /^    import / && file == "" { file = "tmp/readme/example_" ++count ".stet" }
  file != "" { sub(/^    /, ""); sub(/^import me\/cycle$/, "import cycle"); print > file }
' README.md

for example in tmp/readme/example_*.stet; do
  sed -n 's|.*Console\.print(.*)  // ||p' "$example" > "$example.expected"
  stet run "$example" > "$example.printed"
  diff "$example.expected" "$example.printed"
done
