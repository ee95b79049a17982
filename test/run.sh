#!/bin/sh
# Runs the built program, $PROGRAM, on real folders, for what a simulated disk can't show.
set -eu

at() {
  side=$1 command=$2
  shift 2
  "$PROGRAM" --state "$side.state" "$command" "$side" "$@" > "$side.out"
}

code_from() { grep -E '^[0-9A-Z]{5}( [0-9A-Z]{5})+$' "$1.out"; }

expect_line() {
  grep -qxF -- "$2" "$1.out" || { echo "expected '$2' from the $1, but got:"; cat "$1.out"; exit 1; }
}

expect_stop() {
  status=0
  at "$@" || status=$?
  [ "$status" = 3 ] || { echo "$*: expected exit code 3, but got $status"; exit 1; }
}

# Passes codes back and forth until there's none to send.
exchange() {
  at clinic start --as clinic
  from=clinic to=district
  while code=$(code_from $from); do
    at $to reply $code
    was=$from from=$to to=$was
  done
}

# The same files, made in opposite orders, with other times and modes, give the same code.
mkdir clinic district
for n in $(seq 1 200); do echo "$n" > "clinic/form $n"; done
for n in $(seq 200 -1 1); do echo "$n" > "district/form $n"; done
touch -t 199901010000 district/*
chmod 700 district/*
for side in clinic district; do
  "$PROGRAM" --state "$side.trial" start $side --as clinic > $side.out
done
cmp clinic.out district.out

# Nothing in either folder is written, even by way of a link to a state file that isn't there yet.
listing() { find clinic district -printf '%p %y %m %s %T@ %C@\n' | sort; }
listing > before
exchange
expect_line district "The folders match (200 files). There's nothing for the courier."
"$PROGRAM" --state clinic.trial cancel > clinic.out || [ $? = 3 ]
ln -s clinic/state linked.state
"$PROGRAM" --state linked.state start clinic --as clinic 2>&1 | grep -q "inside the folder"
listing | cmp before

# Awkward names, links, a path that's too long to open by name, and contents that keep their size
# and time.
echo x > "district/$(printf 'two\nlines\377')"
ln -s /nowhere district/link
ln -s .. clinic/link
long=$(printf '%0200d' 0)
(cd district; for _ in $(seq 1 25); do mkdir $long; cd -P $long; done; echo x > deep)
echo 8 > "district/form 7"
touch -r "clinic/form 7" "district/form 7"
exchange
expect_line district "For the courier, missing at the clinic (2 files):"
expect_line district '  two\x0alines\xff'
expect_line district "For the courier, different at the clinic (2 files):"
expect_line district "  form 7"
expect_line clinic "  link"

# Touching a file between rounds is no change, but a pipe can't be read, and isn't waited for.
at clinic start --as clinic
at district reply $(code_from clinic)
touch clinic/form*
at clinic show
mkfifo clinic/pipe
expect_stop clinic reply $(code_from district)
expect_stop district reply $(code_from clinic)
expect_line district "Stopped: the clinic's folder can't be fully read."
mv clinic/pipe pipe.state
timeout 20 "$PROGRAM" --state pipe.state cancel 2>&1 | grep -q "it's a pipe"

# A folder that has gone, as on a drive that was pulled out, isn't taken for an empty one.
at clinic start --as clinic
at district reply $(code_from clinic)
mv clinic elsewhere
expect_stop clinic reply $(code_from district)
expect_stop district reply $(code_from clinic)
expect_line district "Stopped: the clinic's folder can't be fully read."

# A copy with the same name, in another working folder, doesn't hide a change to the real one.
mv elsewhere clinic
mkdir backup
cp -RP clinic backup
at clinic start --as clinic
at district reply $(code_from clinic)
echo edited > "clinic/form 1"
answer=$(code_from district)
(cd backup; "$PROGRAM" --state ../clinic.state reply clinic $answer) > clinic.out 2>&1 || true
grep -q "is about the folder" clinic.out || { echo "the copy was taken:"; cat clinic.out; exit 1; }
expect_stop clinic reply $answer

# Links that are alike match, whatever is behind them, so the result names them.
rm -r clinic district clinic.state district.state
for side in clinic district; do
  mkdir -p $side.disk/forms $side.disk/guides
  echo $side > $side.disk/guides/malaria
  ln -s ../guides $side.disk/forms/guides
  ln -s $side.disk/forms $side
done
exchange
at district show
cmp - district.out <<END
The folders match (1 file). There's nothing for the courier.

Links here, whose targets weren't read (1 link):
  guides
END
expect_line clinic "  guides"

# Naming them changes no code. An earlier build printed this one.
"$PROGRAM" --state links.state start clinic --as clinic > clinic.out
expect_line clinic "4G384 6QE02 JCER0 C9VW0"
