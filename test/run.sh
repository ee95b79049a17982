#!/bin/sh
# Runs the built program, $PROGRAM, on real folders, for what a simulated disk can't show.
set -eu
. "$(dirname "$0")/helpers.sh"

# The same files, made in opposite orders, with other times and modes, give the same code.
mkdir clinic district
for n in $(seq 1 200); do echo "$n" > "clinic/form $n"; done
for n in $(seq 200 -1 1); do echo "$n" > "district/form $n"; done
touch -t 199901010000 district/*
chmod 700 district/*
for side in clinic district; do
  run 0 --state "$side.trial" start $side --as clinic
  cp out $side.out
done
cmp clinic.out district.out

# Nothing in either folder is written, even by way of a link to a state file that isn't there yet.
listing clinic district > before
exchange
expect_line district "The folders match (200 files). There's nothing for the courier."
run 3 --state clinic.trial cancel
ln -s clinic/state linked.state
run 2 --state linked.state start clinic --as clinic
expect_error "inside the folder"
listing clinic district | cmp before

# Awkward names, links, a path that's too long to open by name, and contents that keep their size
# and time.
echo x > "district/$(printf 'two\nlines\377')"
ln -s /nowhere district/link
ln -s .. clinic/link
long=$(printf '%0200d' 0)
(cd district; for _ in $(seq 1 25); do mkdir $long; cd -P $long; done; echo x > deep)
echo 8 > "district/form 7"
touch -r "clinic/form 7" "district/form 7"
exchange
expect_line district "For the courier, missing at the clinic (2 files):"
expect_line district '  two\x0alines\xff'
expect_line district "For the courier, different at the clinic (2 files):"
expect_line district "  form 7"
expect_line clinic "  link"

# Touching a file between rounds is no change, but a pipe can't be read, and isn't waited for.
at clinic 0 start --as clinic
at district 0 reply $(code_from clinic)
touch clinic/form*
at clinic 0 show
mkfifo clinic/pipe
runner="timeout 20"
at clinic 3 reply $(code_from district)
at district 3 reply $(code_from clinic)
expect_line district "Stopped: the clinic's folder can't be fully read."
mv clinic/pipe pipe.state
run 2 --state pipe.state cancel
expect_error "it's a pipe"

# A folder that has gone, as on a drive that was pulled out, isn't taken for an empty one.
at clinic 0 start --as clinic
at district 0 reply $(code_from clinic)
mv clinic elsewhere
at clinic 3 reply $(code_from district)
at district 3 reply $(code_from clinic)
expect_line district "Stopped: the clinic's folder can't be fully read."

# A copy with the same name, in another working folder, doesn't hide a change to the real one.
mv elsewhere clinic
mkdir backup
cp -RP clinic backup
at clinic 0 start --as clinic
at district 0 reply $(code_from clinic)
echo edited > "clinic/form 1"
answer=$(code_from district)
(cd backup; run 1 --state ../clinic.state reply clinic $answer; expect_error "is about the folder")
at clinic 3 reply $answer

# Links that are alike match, whatever is behind them, so the result names them.
rm -r clinic district clinic.state district.state
for side in clinic district; do
  mkdir -p $side.disk/forms $side.disk/guides
  echo $side > $side.disk/guides/malaria
  ln -s ../guides $side.disk/forms/guides
  ln -s $side.disk/forms $side
done
exchange
at district 0 show
cmp - district.out <<END
The folders match (1 file). There's nothing for the courier.

Links here, whose targets weren't read (1 link):
  guides
END
expect_line clinic "  guides"

# Naming them changes no code. An earlier build printed this one.
run 0 --state links.state start clinic --as clinic
[ "$(code_in out)" = "4G384 6QE02 JCER0 C9VW0" ] || fail "expected the earlier code"
