#!/bin/sh
# Kills the built program, $PROGRAM, while it waits for more of a live recording.
set -eu

# That's two whole blocks, and a little of the third.
"$PROGRAM" demo --seconds 42 recording
head -c $((2 * 262144 * 12)) recording > blocks

has_both_blocks() { "$PROGRAM" unpack packed - 2> /dev/null | cmp -s - blocks; }

mkfifo recorder
for input in - recorder; do
  STET_CORES=4 "$PROGRAM" pack "$input" - < recorder > packed &
  exec 3> recorder
  cat recording >&3
  deadline=$(($(date +%s) + 60))
  until has_both_blocks || [ "$(date +%s)" -ge "$deadline" ]; do sleep 0.2; done
  kill -KILL $!
  wait $! || true
  exec 3>&-
  has_both_blocks || { echo "from $input, only $(wc -c < packed) bytes were written"; exit 1; }
done
