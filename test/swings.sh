#!/bin/sh
# Swings the lags between their limits on the largest codes. The program panics on a wrong answer.
set -e
folder=$(mktemp -d)
trap 'rm -r "$folder"' EXIT
stet build tests/swings.stet -o "$folder/swings"
"$folder/swings"
