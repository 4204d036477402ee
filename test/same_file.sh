#!/bin/sh
# Checks that the built program, $PROGRAM, never writes to the file that it's reading, however it
# gets to either.
set -eu

"$PROGRAM" demo --seconds 1 recording
"$PROGRAM" pack recording packed
ln -s file soft

# Runs a command on a copy of a file, and expects the exit code and that the copy is unchanged.
expect() {
  cat "$2" > file
  rm -f hard && ln file hard
  code=0
  eval "\"\$PROGRAM\" --force $3" 2> err || code=$?
  if [ "$code" != "$1" ] || ! cmp -s file "$2"; then
    echo "$3: exit code $code, and $(wc -c < "$2") bytes became $(wc -c < file)"
    has_failed=true
  fi
}

has_failed=false
for input in file hard soft '- < file' '/dev/stdin < file'; do
  for output in file hard soft '- >> file' '- 1<> hard' '/dev/stdout >> file'; do
    expect 2 recording "pack $input $output"
    expect 2 packed "unpack $input $output"
    expect 2 packed "cut $input $output"
  done

  expect 2 packed "check $input >> file"

  # Any other file will do.
  for output in other '- > other' '/dev/stdout > other'; do
    expect 0 recording "pack $input $output"
    cmp other packed
    expect 0 packed "unpack $input $output"
    cmp other recording
  done
done

# A device isn't a file that can be ruined, and the demo reads nothing.
"$PROGRAM" pack - - < /dev/null > /dev/null
expect 0 recording 'demo --seconds 1 file < file'
! $has_failed
