#!/bin/sh
# Checks what the built program, $PROGRAM, leaves under a new name when `pack` fails, for each kind
# of input.
set -eu

"$PROGRAM" demo recording
"$PROGRAM" pack recording whole
mkfifo recorder
ln -s target link

# Runs a command that has to fail with 3. It may write one block, and part of the next.
fails() {
  rm -f day target
  code=0
  (ulimit -f 2000; eval "$1") 2> err || code=$?
  [ "$code" = 3 ] || { echo "$1: exit code $code"; exit 1; }
}

keeps() {
  [ -f "$1" ] || { echo "there's no $1 after: $(cat err)"; exit 1; }
  code=0
  "$PROGRAM" unpack "$1" - > kept 2> err || code=$?
  [ "$code" = 1 ]
  grep -q 'cut short' err
  head -c "$2" recording | cmp - kept
}

pack() { "$PROGRAM" pack "$@"; }

for command in 'cat recording | pack - day' 'cat recording | pack /dev/stdin day' \
    'cat recording > recorder & pack recorder day'; do
  fails "$command"
  keeps day $((262144 * 12))
done

fails 'cat recording | pack - link'
keeps target $((262144 * 12))
[ -L link ]

# A folder can be opened, but not read.
fails 'pack - day < .'
keeps day 0

# A regular file isn't live, however it's given. Nor is a name taken for an input that's missing.
for command in 'pack recording day' 'pack - day < recording' 'pack /dev/stdin day < recording' \
    'pack - day <> recording' '{ head -c 12 > /dev/null; pack - day; } < recording' \
    'pack missing day'; do
  fails "$command"
  [ ! -e day ] || { echo "$command left a file"; exit 1; }
done

cat recording | pack - day
cmp day whole
