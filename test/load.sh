#!/bin/sh
# Runs the load, and some other streams, through a built program. The reports are those of the
# receiver from before it was tuned, and their digests cover every event and its place in the order.
set -e
folder=$(mktemp -d)
trap 'rm -r "$folder"' EXIT
stet build bench/load.stet -o "$folder/load"

{
  "$folder/load"
  "$folder/load" 300000 1 2 0 4
  "$folder/load" 300000 39 63 0 58
  "$folder/load" 300000 20 200 0 200
  "$folder/load" 300000 10 30 0 1200
  "$folder/load" 5000 4 12 60000 65535
} > "$folder/report"

diff - "$folder/report" <<END
burst 8, delay 21: 494441 lost, 3380 refused, 404420 repaired, 93409 missing, digest 9a0861320260d094
burst 4, delay 12: 499159 lost, 3332 refused, 407189 repaired, 95309 missing, digest 37d7d695555c72bf
burst 20, delay 50: 499600 lost, 3336 refused, 423732 repaired, 79209 missing, digest 8a5e69f6fbfa9ab2
burst 1, delay 2: 14984 lost, 102 refused, 13338 repaired, 1820 missing, digest ea0d77c3257f7c88
burst 39, delay 63: 16000 lost, 96 refused, 13294 repaired, 2803 missing, digest 5174b4575489f369
burst 20, delay 200: 14424 lost, 110 refused, 11071 repaired, 3463 missing, digest b22ff6085cc3470b
burst 10, delay 30: 15170 lost, 102 refused, 12905 repaired, 2367 missing, digest ae0cb16d6221a802
burst 4, delay 12: 246 lost, 1 refused, 207 repaired, 40 missing, digest f74426aa97b2f869
END
