#!/bin/sh
# Runs each program in README.md as a new user would, and compares what it prints with the text that
# follows it there.
set -eu

package=$PWD
scratch=$(mktemp -d)
trap 'rm -rf "$scratch"' EXIT
cd "$scratch"

awk '
  /^```stet$/ { count += 1; file = count ".stet"; next }
  /^```text$/ { file = count ".txt"; next }
  /^```/ { file = ""; next }
  file != "" { print > file }
' "$package/README.md"

stet new my_model tool empty
cd my_model
stet add "$package" models/settle

for program in ../*.stet; do
  cp "$program" src/main.stet
  stet run src/main.stet > ../printed
  diff "${program%.stet}.txt" ../printed
done
