#!/bin/sh
# Checks that the built program, $PROGRAM, never writes to the file that it's reading.
set -eu

"$PROGRAM" demo --seconds 1 recording
"$PROGRAM" pack recording packed

cp packed file
code=0
"$PROGRAM" unpack file - >> file || code=$?
cmp file packed
[ "$code" = 2 ]
