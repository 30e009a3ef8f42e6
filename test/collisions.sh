#!/bin/sh
# Fingerprints millions of similar payloads. The program panics if too many share a fingerprint.
set -e
folder=$(mktemp -d)
trap 'rm -r "$folder"' EXIT
stet build tests/collisions.stet -o "$folder/collisions"
"$folder/collisions"
