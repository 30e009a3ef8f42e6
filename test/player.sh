#!/bin/sh
# Runs ten million packets, and the largest of each setting, through a built player. The program
# panics unless every tick plays the next payload.
set -e
folder=$(mktemp -d)
trap 'rm -r "$folder"' EXIT
stet build bench/player.stet -o "$folder/player"

{
  "$folder/player"
  "$folder/player" 200000 2 4 11 65535 65535
  "$folder/player" 262140 65535 65535 31 65535 65535

  # These are at the limit on memory.
  "$folder/player" 16000 4 12 4091 4096 4096
  "$folder/player" 1600 4 12 65535 255 255
  "$folder/player" 257000 1 65535 251 256 65535
} > "$folder/report"

diff - "$folder/report" <<END
10000000 played, 2758624 repaired
200000 played, 66668 repaired
262140 played, 131070 repaired
16000 played, 4000 repaired
1600 played, 400 repaired
257000 played, 1000 repaired
END
