#!/bin/sh
# Runs each example in README.md, and compares what it prints with what's shown. Inside this folder,
# the package is imported without its `local/`.
set -eu
rm -rf tmp/readme
mkdir -p tmp/readme

awk '
  /^```stet/ { count += 1; file = "tmp/readme/example" count ".stet"; next }
  /^```text/ { file = "tmp/readme/example" count ".txt"; next }
  /^```/ { file = ""; next }
  file { sub(/^import local\//, "import "); print > file }
' README.md

for example in tmp/readme/example*.stet; do
  stet run "$example" > tmp/readme/printed.txt
  diff "${example%.stet}.txt" tmp/readme/printed.txt
done
