#!/bin/sh
# Has the built program, $PROGRAM, leave things out of real folders, while they're being written.
set -eu
. "$(dirname "$0")/helpers.sh"

# Plays a first exchange with the patterns that are given.
exchange_without() {
  rm -f clinic.state district.state
  for end in clinic district; do at $end 0 skip "$@"; done
  exchange
}

# 600 shared files with 5 edits take 5 messages. One more is deeper than a walk keeps open.
mkdir -p clinic/forms
(cd clinic/forms; seq 1 600 | split -l 1 -a 3 -d)
cp -R clinic district
long=$(printf '%0100d' 0)
for end in clinic district; do
  (cd $end/forms; for _ in $(seq 1 100); do mkdir $long; cd -P $long; done; echo x > deep)
done
for n in 007 123 300 456 599; do echo new > district/forms/x$n; done
exchange_without filled '*.tmp'
expect_messages_within 5
cp transcript quiet
grep -qxF "The folders differ, with 596 files alike at both ends." quiet
grep -qxF "For the courier, different at the clinic (5 files):" quiet

# Forms, a pipe and a link that are left out change nothing, and nor do drafts that come and go.
mkdir clinic/forms/filled district/filled
(cd clinic/forms/filled; seq 1 200 | split -l 1 -a 3 -d)
mkfifo clinic/pipe.tmp clinic/forms/filled/pipe
ln -s forms district/link.tmp
timeout 60 sh -c 'while :; do
  for draft in clinic/forms/draft.tmp district/forms/draft.tmp clinic/forms/filled/new; do
    : > $draft; rm $draft
  done
done' &
writer=$!
trap 'kill $writer' EXIT
for _ in 1 2 3 4 5; do
  exchange_without filled '*.tmp'
  cmp quiet transcript
done

# An empty subfolder is named, a link to one has no slash, and a pattern needn't be UTF-8. A pipe
# that isn't left out can be listed.
: > "district/$(printf 'a\377\\b')"
mkfifo district/pipe
at district 0 skip filled 'link*' "$(printf '*\377*')"
cmp - district.out <<'END'
Left out (3 patterns):
  *\xff*
  filled
  link*

Matching here (3 paths):
  a\xff\\b
  filled/
  link.tmp
END
