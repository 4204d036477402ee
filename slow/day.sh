#!/bin/sh
# Checks that the built program, $PROGRAM, cuts two seconds from a day's file by reading under 1% of
# it. Silence has the smallest blocks. Run it in an empty folder with 3 GB to spare.
set -eu

second=$((12800 * 12))
"$PROGRAM" demo --force --seconds 600 mains
head -c $((600 * second)) /dev/zero > silence

for piece in mains silence; do
  for _ in $(seq 144); do cat "$piece"; done | "$PROGRAM" pack --force --rate 12800 - day
  for from in 0 20 1801 43199 61234 86398; do
    # A shell's count takes in the children that it has waited for.
    count=$(sh -c '"$PROGRAM" cut --force --from "$0s" --to "$1s" day stretch &&
      sed -n "s/^rchar: //p" /proc/$$/io' "$from" $((from + 2)))
    echo "$piece at $from s: read $count of $(wc -c < day) bytes"
    [ $((100 * count)) -lt "$(wc -c < day)" ]
    cat "$piece" "$piece" | tail -c +$((from % 600 * second + 1)) | head -c $((2 * second)) |
      cmp - stretch
  done
done

rm mains silence day stretch
