#!/bin/sh
# Checks what the built program, $PROGRAM, removes under `pack --remove`, for each kind of file.
set -eu

"$PROGRAM" demo original
"$PROGRAM" pack original whole

# Runs `pack --remove` with a new copy of the recording at hand, and expects the exit code.
expect() {
  rm -f day
  cp original recording
  code=0
  eval "\"\$PROGRAM\" pack --remove $2" 2> err || code=$?
  [ "$code" = "$1" ] || { echo "$2: exit code $code, and: $(cat err)"; exit 1; }
  if [ "$code" = 0 ]; then [ ! -s err ]; else [ -s err ] && cmp recording original; fi
}

expect 0 'recording day'
[ ! -e recording ]
cmp day whole
[ "$(stat -c %a day)" = "$(stat -c %a whole)" ]

# Only the name that's given goes, and a packed file is written through a link.
ln -s recording soft
ln original hard
ln -s day link
for name in soft hard; do
  expect 0 "$name link"
  [ ! -L "$name" ]
  [ ! -e "$name" ]
  [ -L link ]
  cmp recording original
  cmp day whole
done

# These have no name of their own, or keep nothing. None is opened, so the pipe needs no other end.
mkfifo pipe
ln -s /dev/stdout printer
for arguments in '- day < recording' '/dev/fd/0 day < recording' 'pipe day' 'recording pipe' \
    'recording - > out' 'recording /dev/stdout > out' 'recording printer > out' \
    'recording /dev/fd/3 3> out' 'recording /dev/null'; do
  expect 2 "--force $arguments"
  grep -q -e --remove err
  [ ! -e day ]
  [ ! -s out ]
  [ -p pipe ]
done

# A recorder that's idle may write more, so nothing is packed until it has finished.
ln -s recording soft
for name in recording soft; do
  expect 2 "$name day 4>> recording"
  grep -q 'open for writing' err
  [ ! -e day ]
done

"$PROGRAM" pack --remove recording day
cmp day whole

# The packed file doesn't fit.
rm day
cp original recording
(ulimit -f 2000; code=0; "$PROGRAM" pack --remove recording day 2> err || code=$?; [ "$code" = 3 ])
cmp recording original
[ ! -e day ]
