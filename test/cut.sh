#!/bin/sh
# Cuts with the built program, $PROGRAM, from files of full blocks: sound, damaged and still growing.
set -eu

block=262144
"$PROGRAM" demo --seconds 100 recording
"$PROGRAM" pack --rate 12800 recording whole
frames() { tail -c +$((12 * $1 + 1)) recording | head -c $((12 * ($2 - $1))); }

# Expects an exit code, and the frames between two numbers. The rest is the command line.
gives() {
  expected=$1 first=$2 end=$3
  shift 3
  code=0
  timeout 60 "$PROGRAM" cut "$@" - > out 2> err || code=$?
  [ "$code" = "$expected" ] || { echo "cut $*: exit code $code: $(cat err)"; exit 1; }
  frames "$first" "$end" | cmp - out
}

gives 0 0 1280000 whole
gives 0 256000 780800 --from 20s --to 0:01:01 whole

# Where the third block's label starts. A last block takes 61 bytes.
third=$(($(frames 0 $((2 * block)) | "$PROGRAM" pack --rate 12800 - - | wc -c) - 61))

# Each of these spoils the second and third blocks: by zeros, by lost bytes and by inserted ones.
spoil() { head -c $((third - 1000)) whole; head -c "$1" /dev/zero; tail -c +$((third + $2)) whole; }
for case in '4096 3097' '0 300000' '2000000 30'; do
  spoil $case > damaged
  gives 1 5 "$block" --from 5 damaged
  grep -q "frame $block is in a damaged .* is $((3 * block))\$" err
  gives 0 0 "$block" --to "$block" damaged
  gives 0 $((3 * block)) 1280000 --from $((3 * block)) damaged
done

mkfifo recorder
gives 2 0 0 recorder
gives 2 0 0 /dev/null
gives 2 0 0 - < whole

"$PROGRAM" pack - growing < recorder &
exec 3> recorder
frames 0 $((2 * block + 1000)) >&3
timeout 60 sh -c "until [ \$(wc -c < growing) = $third ]; do sleep 0.1; done"
gives 0 7 $((2 * block)) --from 7 --to $((2 * block)) growing
gives 1 7 $((2 * block)) --from 7 growing
grep -q 'cut short' err
exec 3>&-
wait $!
gives 0 7 $((2 * block + 1000)) --from 7 growing
