#!/bin/sh
# Builds the demo as README.md says, and compares all that it prints with demo_prints.txt.
set -eu
folder=$(mktemp -d)
trap 'rm -rf "$folder"' EXIT

stet build demo/main.stet -o "$folder/demo"
"$folder/demo" > "$folder/printed.txt"
diff test/demo_prints.txt "$folder/printed.txt"
