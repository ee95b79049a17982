#!/bin/sh
# Names a folder on a drive that isn't there. The built program, $PROGRAM, may read all that's below
# its working folder, so the drive is outside that.
set -eu
. "$(dirname "$0")/helpers.sh"

top=$PWD
mkdir media work
ln -s media/usb drive
ln -s home alias
export HOME="$top/home"
unset XDG_STATE_HOME
cd work

# Expects the stop, and nothing on standard error.
expect_stop() {
  run 3 "$@"
  [ ! -s errors ] && grep -q "^Stopped: .* can't be fully read" out || fail "expected just a stop"
}

afresh() { rm -rf "$HOME" state; mkdir "$HOME"; }

# However it's named, even with a name from the state file's path, on first use and afterward.
for folder in "$top/media/usb/forms" ../media/usb ../media/usb/a/b/forms/ ../media/usb/./forms \
    ../media/usb/forms/. ../media/usb/../other/forms ../drive ../drive/forms ../media/usb/state \
    ../media/usb/foldertext "$top/media/home/usb" "$HOME/.local/share/forms"; do
  for state in "" "--state state"; do
    afresh
    expect_stop $state start "$folder" --as clinic
    expect_stop $state show "$folder"
    expect_stop $state start "$folder" --as clinic
    afresh
    expect_stop $state reply "$folder" 4G384 ABQ03 EQNBP NAG00 6E9ES
  done
done

# A missing folder still isn't made, to keep the exchange in.
for home in "$HOME" ../alias; do
  for below in .local .local/state/ .local/./state .local/state/foldertext; do
    afresh
    run 2 start "$home/$below" --as clinic
    grep -q "^foldertext: the exchange can't be kept inside the folder" errors
    [ "$(wc -l < errors)" = 1 ]
    [ ! -e "$HOME/.local" ]
  done
done
