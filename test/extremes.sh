#!/bin/sh
# Runs the built program, $PROGRAM, on full blocks of input that looks nothing like the mains.
set -eu

round_trip() {
  for bits in 16 24 32; do
    # A block that's coded wrongly still comes back, so only the warning shows it.
    "$PROGRAM" pack --force --bits "$bits" "$1" packed 2> warnings
    [ ! -s warnings ] || { cat warnings; exit 1; }
    "$PROGRAM" unpack packed - | cmp - "$1"

    # That's the file's start, and the labels and headers of five blocks.
    [ "$(wc -c < packed)" -le $(($(wc -c < "$1") + 22 + 5 * 61)) ]
  done
}

# A square wave whose halves have this many 16-bit frames each.
square() {
  head -c $((12 * $1)) /dev/zero | tr '\0' '\177' > wave
  head -c $((12 * $1)) /dev/zero | tr '\0' '\200' >> wave
  while [ "$(wc -c < wave)" -lt 3200000 ]; do cat wave wave > longer && mv longer wave; done
  head -c 3200000 wave > square
}

# The shortest and longest cycles that are followed, and ones just beyond them.
for half in 5 6 16384 16385; do
  square "$half"
  round_trip square
done

head -c 7000000 /dev/zero > silence
round_trip silence

# Packed bytes stand in for noise.
"$PROGRAM" demo --bits 32 --seconds 45 - | "$PROGRAM" pack --bits 32 - noise
round_trip noise
