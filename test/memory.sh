#!/bin/sh
# Checks that the built program, $PROGRAM, needs no more memory for 70 blocks than for 10.
set -eu

[ -x /usr/bin/time ] || { echo "GNU time isn't installed" > "$SKIP_FILE"; exit 0; }

# Each further core needs room for another block.
export STET_CORES=2

measured() {
  way=$1
  shift
  /usr/bin/time -f %M -o "$way.$length" "$PROGRAM" "$@"
}

"$PROGRAM" demo --seconds 41 piece
for length in short:5 long:35; do
  for _ in $(seq "${length#*:}"); do cat piece; done > recording
  length=${length%:*}
  sum=$(cksum < recording)
  cat recording | measured pack-pipe pack - - > piped
  measured pack-file pack recording packed
  cmp piped packed
  rm recording

  # These are the two ways of unpacking. Blocks mustn't pile up while a reader keeps it waiting.
  measured unpack-file unpack packed restored
  [ "$(cksum < restored)" = "$sum" ]
  [ "$(measured unpack-pipe unpack packed - | { sleep 1; cksum; })" = "$sum" ]
  measured check check packed > /dev/null
  [ "$(measured cut cut packed - | cksum)" = "$sum" ]
  rm piped packed restored
done

# These are in KB. How the threads take turns can make a difference of two or three blocks, of 3 MB
# each. Keeping even the packed blocks would take 38 MB more.
for way in pack-pipe pack-file unpack-file unpack-pipe check cut; do
  short=$(cat "$way.short") long=$(cat "$way.long")
  echo "$way: $short KB, and then $long KB"
  [ "$long" -le $((short + 10000)) ]
  [ "$long" -le 32000 ]
done
