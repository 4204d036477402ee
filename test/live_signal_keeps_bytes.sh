#!/bin/sh
# Stops the built program, $PROGRAM, by a signal while it packs a live recording.
set -eu

"$PROGRAM" demo recording
mkfifo recorder pipe

# A script's background jobs would otherwise ignore SIGINT.
start() { exec env --default-signal "$PROGRAM" pack "$@" 2> err; }

# Waits until the run has read this many bytes, and then a little longer for its own few files.
has_read() {
  timeout 60 sh -c "until [ \$(sed -n 's/^rchar: //p' /proc/$run/io) -ge $1 ]; do sleep 0.1; done"
  sleep 1
}

# Expects the run to end with this code, and unpacks what it left, which is as long as it said.
ends_with() {
  code=0
  wait "$run" || code=$?
  wait
  [ "$code" = "$1" ] || { echo "exit code $code, and not $1"; exit 1; }
  code=0
  "$PROGRAM" unpack day - > kept 2> refusal || code=$?
  [ "$code" = 1 ]
  grep -q 'cut short' refusal
  [ "$(tr -d , < err)" = "mwp: stopped and kept $(wc -c < kept) bytes of the recording" ] ||
    { echo "$(wc -c < kept) bytes were kept, and it said: $(cat err)"; exit 1; }
  rm day
}

for case in 'INT 130 - day' 'TERM 143 recorder day' 'HUP 129 - - > day' \
    'INT 130 -f - /dev/stdout > day' 'TERM 143 - pipe'; do
  set -- $case
  signal=$1 expected=$2
  shift 2

  # This reader is slower than the usual five seconds of grace.
  if [ "$2" = pipe ]; then { sleep 8; cat; } < pipe > day & fi
  eval "start $*" < recorder &
  run=$!
  exec 3> recorder
  if [ "$2" = pipe ]; then size=3000000; else size=9216000; fi
  head -c "$size" recording >&3
  has_read "$size"
  kill -"$signal" "$run"
  ends_with "$expected"
  exec 3>&-
  head -c "$size" recording | cmp - kept
done

# Ctrl-C ends the recorder too. Here the signal and the end of the input arrive together.
for _ in 1 2 3 4 5 6 7 8 9 10; do
  start - day < recorder &
  run=$!
  exec 3> recorder
  until [ -s day ]; do sleep 0.05; done
  kill -STOP "$run"
  kill -INT "$run"
  exec 3>&-
  kill -CONT "$run"
  ends_with 130
done

# Stopped in full flow, it has kept exactly the bytes that it took from the pipe.
for _ in $(seq 20); do cat recording; done > long
for pause in 0 0.01 0.05 0.1; do
  (cat long > recorder &)
  exec 3< recorder 4> recorder
  start - day <&3 &
  run=$!
  until [ -s day ]; do sleep 0.01; done
  sleep "$pause"
  kill -HUP "$run"
  ends_with 129
  exec 4>&-
  cat kept - <&3 | cmp - long
  exec 3<&-
done

# An input that never keeps it waiting doesn't put off the signal.
for cores in 1 4; do
  STET_CORES=$cores start /dev/zero day &
  run=$!
  until [ -s day ]; do sleep 0.05; done
  kill -TERM "$run"
  ends_with 143
done
