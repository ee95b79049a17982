#!/bin/sh
# Compares two folders of 20,000 files and a 300 MB video, and checks the list against diff's.
set -eu

mkdir -p clinic/forms
(cd clinic/forms; seq 1 20000 | split -l 1 -a 5 -d)
cp -R clinic district
truncate -s 300M clinic/video district/video
echo new >> district/video
for n in 00007 01234 19999; do echo new > district/forms/x$n; done
rm clinic/forms/x0500* district/forms/x07777
mkdir district/guides
(cd district/guides; seq 1 2000 | split -l 1 -a 4 -d)

"$PROGRAM" --state clinic.state start clinic --as clinic > clinic.out
from=clinic to=district messages=0
while code=$(grep -E '^[0-9A-Z]{5}( [0-9A-Z]{5})+$' $from.out); do
  [ ${#code} -le 160 ] || { echo "too long: $code"; exit 1; }
  messages=$((messages + 1))
  "$PROGRAM" --state $to.state reply $to "$code" > $to.out
  was=$from from=$to to=$was
done

mkdir clinic/guides
LC_ALL=C diff -rq clinic district \
  | sed -n -e 's|^Only in district/\(.*\): |\1/|p' -e 's|^Files clinic/\(.*\) and .*|\1|p' \
  | sort > expected
sed -n 's/^  //p' district.out | sort > listed
[ "$(wc -l < expected)" -eq 2014 ]
cmp expected listed
"$PROGRAM" --state district.state show district --save saved > district.out
grep -qxF 'Saved 2,014 paths to saved.' district.out
LC_ALL=C sort expected | cmp - saved
grep -qx '  forms/x07777' clinic.out
[ $messages -le 14 ] || { echo "it took $messages messages"; exit 1; }
