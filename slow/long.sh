#!/bin/sh
# Pipes a long recording through the built program, $PROGRAM, and back. It's 8 hours, which is more
# than 4 GiB, unless HOURS says otherwise. Run it in an empty folder.
set -eu

hours=${HOURS:-8}
"$PROGRAM" demo --force --seconds 600 ten-minutes
recording() { for _ in $(seq $((6 * hours))); do cat ten-minutes; done; }

start=$(date +%s)
recording | "$PROGRAM" pack --force - packed
middle=$(date +%s)
found=$("$PROGRAM" unpack packed - | cksum)
end=$(date +%s)

[ "$found" = "$(recording | cksum)" ]
echo "$hours hours took $((middle - start)) s to pack, and $((end - middle)) s to unpack"
[ $((100 * (end - middle))) -lt $((3600 * hours)) ]
rm ten-minutes packed
