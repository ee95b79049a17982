#!/bin/sh
# Names a folder on a drive that isn't there. The built program, $PROGRAM, may read all that's below
# its working folder, so the drive is outside that.
set -eu

top=$PWD
mkdir media work
cd work

# Expects the stop, and nothing on standard error.
expect_stop() {
  status=0
  "$PROGRAM" "$@" > out 2> errors || status=$?
  [ $status = 3 ] && [ ! -s errors ] && grep -q "^Stopped: .* can't be fully read" out \
    || { echo "$*: expected just a stop, but got exit code $status, and:"; cat out errors; exit 1; }
}

expect_stop --state state start "$top/media/usb/forms" --as clinic
