#!/bin/sh
# Saves the courier's list on a real disk, where the limits of the built program, $PROGRAM, apply.
set -eu
. "$(dirname "$0")/helpers.sh"

mkdir work usb clinic district
echo 2026 > clinic/intake
echo 2027 > district/intake
awkward=$(printf 'a\\b\377')
echo new > "district/$awkward"
printf '%s\n' "$awkward" intake > expected
cd work
ln -s ../clinic ../district .

exchange

runner="timeout 20" state=district.state folder=district

# save EXIT_CODE FILE
save() { run "$1" --state $state show $folder --save "$2"; }

expect_saved() {
  save 0 "$1"
  [ ! -s errors ] && cmp ../expected "$1" \
    && [ "$(tail -n 1 out)" = "Saved 2 paths to ${2:-$1}." ] || fail "expected the list"
}

expect_refused() {
  save 2 "$1"
  expect_error "can't be saved to \"$1\": $2"
  [ ! -s out ] || fail "expected just a refusal"
}

listing ../district > before

expect_saved ../usb/list
expect_saved "$awkward" 'a\\b\xff'
ln -s ../usb/other link
expect_saved link
[ -L link ]

# A huge file isn't read through, to tell that it's no state file.
truncate -s 100G huge
expect_saved huge

ln -s district/list inward
for name in district/list ../district/intake inward; do
  expect_refused $name "it's inside the folder"
done
expect_refused "$PWD/district.state" "that file keeps the exchange"
cp clinic.state ../usb/clinic.state
ln -s ../usb/clinic.state other
for name in clinic.state other; do expect_refused $name "it's another exchange's state file"; done
cmp clinic.state other
expect_refused ../unplugged/usb/list "no such file or folder"

# What can't be replaced whole isn't written, or waited for.
mkfifo pipe
echo old > held
for name in pipe /dev/stdout /dev/fd/3; do expect_refused $name "it's a pipe" 3>> held; done
[ "$(cat held)" = old ]

# Naming a folder doesn't cost the result, even if FOLDER or the state file is a link out of it.
for name in ../usb ../usb/ .. .; do expect_refused $name "it's a folder"; done
mv district.state ..
ln -s ../district.state .
folder=../district
expect_refused . "it's a folder"
listing ../district | cmp before

# A compared file keeps its contents, though another name for it is replaced. Stet says so on
# standard error.
ln district/intake hard
save 0 hard
cmp ../expected hard || fail "expected the list"
[ "$(cat district/intake)" = 2027 ]

# A folder that's named by a link inside it doesn't cost the result either.
cd ..
top=$PWD
mkdir -p home/docs home/Desktop
cp -R district home/docs/forms
cd home/Desktop
ln -s .. Home
ln -s ../docs/forms forms
state=$top/home.state
"$PROGRAM" --state $state start forms --as district | code_in \
  | "$PROGRAM" --state "$top/far.state" reply "$top/clinic" | code_in \
  | "$PROGRAM" --state $state reply forms > result
grep -q "^For the courier" result

for folder in forms Home/docs/forms; do expect_refused Home "it's a folder"; done
"$PROGRAM" --state $state show forms | cmp result

# Nor does any other name for a folder, of up to three steps, wherever the state file is linked from.
ln -s . Here
ln -s Home Again
ln -s "$top/home" Absolute
ln -s ../Desktop/Home ../docs/Back
ln -s ../Desktop ../docs/Desk
ln -s $state linked.state
cp $state kept
steps=". .. Home Here Again Absolute forms docs Desktop Desk Back"
state=linked.state folder=forms
for first in $steps; do for second in "" $steps; do for third in "" $steps; do
  name=$first${second:+/$second}${third:+/$third}
  [ -d $name ] || continue
  expect_refused $name "it's a folder"
  cmp kept $state
done; done; done
