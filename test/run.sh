#!/bin/sh
# Runs the built program, $PROGRAM, on recordings of several blocks, through files and pipes.
set -eu

size() { wc -c < "$1"; }

# The limits are a little above what the demo's noise alone takes, in hundredths of its size.
for case in 16:22 24:39 32:55; do
  bits=${case%:*}
  "$PROGRAM" demo --force --bits "$bits" --seconds 45 recording
  "$PROGRAM" pack --force --bits "$bits" recording packed 2> warnings
  [ ! -s warnings ] || { cat warnings; exit 1; }
  "$PROGRAM" unpack packed - | cmp - recording
  [ $((100 * $(size packed))) -le $((${case#*:} * $(size recording))) ] ||
    { echo "$bits bits: $(size recording) bytes only packed to $(size packed)"; exit 1; }
done

# The file doesn't depend on how the input arrives, or on the number of cores.
cat recording | STET_CORES=1 "$PROGRAM" pack --bits 32 - - | cmp - packed

# Each kind of output gets the same bytes: a new file, a link, a named pipe and a standard stream.
"$PROGRAM" unpack packed restored
cmp restored recording
ln -s target link
"$PROGRAM" unpack packed link
[ -L link ]
cmp target recording
mkfifo pipe
cmp pipe recording &
"$PROGRAM" unpack packed pipe
wait $!
ln -s /dev/stdout printer
for output in /dev/stdout printer; do
  printf 'kept' > log
  "$PROGRAM" unpack --force packed "$output" >> log
  { printf 'kept'; cat recording; } | cmp - log
done

rm restored link target pipe printer log

# A file that has lost its end is refused, but its two whole blocks still reach standard output.
head -c $(($(size packed) - 100)) packed > short
code=0
"$PROGRAM" unpack short - > saved 2> err || code=$?
[ "$code" = 1 ]
grep -q 'cut short' err
head -c $((2 * 262144 * 24)) recording | cmp - saved

# Unpacking is at least 20 times as fast as recording, even on one busy core.
"$PROGRAM" demo --seconds 200 - | "$PROGRAM" pack --force - packed
STET_CORES=1 timeout 10 "$PROGRAM" unpack packed /dev/null
