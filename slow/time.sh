#!/bin/sh
# Times the built program, $PROGRAM, on an hour's recording at 16 and at 24 bits, from file to file.
# Run it in an empty folder with 2 GB to spare.
set -eu

timed() { /usr/bin/time -f "$bits bits, $1: %e s, %M KB" "$PROGRAM" "$@"; }

for bits in 16 24; do
  "$PROGRAM" demo --bits "$bits" --seconds 3600 recording
  timed pack --bits "$bits" recording packed
  timed unpack packed restored
  cmp recording restored
  echo "$bits bits: $(wc -c < recording) bytes packed into $(wc -c < packed)"
  rm recording packed restored
done
