#!/bin/sh
# Runs every burst of every code with a delay of up to 66. The program panics if one isn't repaired.
set -e
folder=$(mktemp -d)
trap 'rm -r "$folder"' EXIT
stet build tests/bursts.stet -o "$folder/bursts"
"$folder/bursts"
