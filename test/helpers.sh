# What the scripts beside this file share. It has no #! line, so it isn't run as a test itself.

expect_checksum() {
  [ "$(cksum < "$1")" = "$2" ] || { echo "$1 has the wrong checksum"; exit 1; }
}

# Sends a signal to a run, and waits for it to end with this exit code.
expect_end_by_signal() {
  process=$1 signal=$2 expected_code=$3
  kill "-$signal" "$process"
  code=0
  wait "$process" || code=$?
  [ "$code" = "$expected_code" ] || { echo "$signal gave exit code $code"; exit 1; }
}

# Resumes a checkpoint, with any further options, until it has saved some new progress, and then
# sends it a signal. Its end has to be out of reach, so that the signal always finds it running.
stop_with() {
  signal=$1 expected_code=$2 file=$3
  shift 3
  before=$("$PROGRAM" show "$file" 2>&1)
  "$PROGRAM" resume "$file" --save-every 1ms "$@" > printed &
  process=$!
  while [ "$("$PROGRAM" show "$file" 2>&1)" = "$before" ] && kill -0 "$process"; do :; done
  expect_end_by_signal "$process" "$signal" "$expected_code"
  [ ! -s printed ]
}
