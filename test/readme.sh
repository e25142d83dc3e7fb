#!/bin/sh
# Runs the commands in README.md's sh blocks, and expects them to print its text blocks. It runs
# them twice, since a reader may start again.
set -eu

blocks() {
  awk -v opening="\`\`\`$1" '/^```/ { is_wanted = ($0 == opening); next } is_wanted' README.md
}

mkdir -p tmp
blocks sh > tmp/readme_commands.sh
blocks text > tmp/readme_expected.txt
test -s tmp/readme_expected.txt

for _ in 1 2; do
  sh -e tmp/readme_commands.sh > tmp/readme_printed.txt
  diff tmp/readme_expected.txt tmp/readme_printed.txt
done
