#!/bin/sh
# Compares two folders of 20,000 files and a 300 MB video, and checks the list against diff's.
set -eu
. "$(dirname "$0")/helpers.sh"

mkdir -p clinic/forms
(cd clinic/forms; seq 1 20000 | split -l 1 -a 5 -d)
cp -R clinic district
truncate -s 300M clinic/video district/video
echo new >> district/video
for n in 00007 01234 19999; do echo new > district/forms/x$n; done
rm clinic/forms/x0500* district/forms/x07777
mkdir district/guides
(cd district/guides; seq 1 2000 | split -l 1 -a 4 -d)

exchange
expect_messages_within 14

mkdir clinic/guides
LC_ALL=C diff -rq clinic district \
  | sed -n -e 's|^Only in district/\(.*\): |\1/|p' -e 's|^Files clinic/\(.*\) and .*|\1|p' \
  | sort > expected
sed -n 's/^  //p' district.out | sort > listed
[ "$(wc -l < expected)" -eq 2014 ]
cmp expected listed
at district 0 show --save saved
expect_line district "Saved 2,014 paths to saved."
LC_ALL=C sort expected | cmp - saved
expect_line clinic "  forms/x07777"
