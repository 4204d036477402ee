#!/bin/sh
# Pipes a long recording through the built program, $PROGRAM, and back. It's 8 hours, which is more
# than 4 GiB, unless HOURS says otherwise. Run it in an empty folder with 6 GB to spare.
set -eu

hours=${HOURS:-8}
"$PROGRAM" demo --force --seconds 600 ten-minutes
recording() { for _ in $(seq $((6 * hours))); do cat ten-minutes; done; }
measured() { /usr/bin/time -f %M -a -o peaks "$PROGRAM" "$@"; }

# Each further core needs room for another block.
export STET_CORES=4

start=$(date +%s)
recording | measured pack --force - packed
middle=$(date +%s)
found=$(measured unpack packed - | cksum)
end=$(date +%s)
measured unpack --force packed restored

[ "$found" = "$(recording | cksum)" ]
echo "$hours hours took $((middle - start)) s to pack, and $((end - middle)) s to unpack"
[ $((100 * (end - middle))) -lt $((3600 * hours)) ]
[ "$found" = "$(cksum < restored)" ]

# A few minutes take up to 28 MB, so this notices a leak of 10 KB a block.
echo "the most memory that a run took was $(sort -n peaks | tail -n 1) KB"
[ "$(sort -n peaks | tail -n 1)" -le 40000 ]
rm ten-minutes packed restored peaks
