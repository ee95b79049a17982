#!/bin/sh
# Denies the built program, $PROGRAM, a file or a folder on a real disk, and sees that both sides
# are told.
set -eu

# Root reads a file whatever its mode, unless it gives up these two capabilities.
bound_by_modes() {
  overrides=-dac_override,-dac_read_search
  if [ "$(id -u)" = 0 ]; then
    setpriv --bounding-set $overrides --inh-caps $overrides "$@"
  else
    "$@"
  fi
}

touch probe
chmod 000 probe
if ! bound_by_modes sh -c '! cat probe' 2> /dev/null; then
  echo "a file's mode can't be made to deny reading here" > "$SKIP_FILE"
  exit 0
fi

fail() { echo "with mode $mode on $path: $1, but got:"; cat "$side.out"; exit 1; }

# Runs a command at one end, and expects that exit code.
at() {
  side=$1 expected=$2 command=$3
  shift 3
  status=0
  bound_by_modes "$PROGRAM" --state "$side.state" "$command" "$side/forms" "$@" > "$side.out" \
    || status=$?
  [ $status = "$expected" ] || fail "expected exit code $expected and not $status from the $side"
}

code_from() { grep -E '^[0-9A-Z]{5}( [0-9A-Z]{5})+$' "$1.out"; }

expect_line() { grep -qxF -- "$1" "$side.out" || fail "expected '$1' from the $side"; }

stopped="Stopped: the district's folder can't be fully read."
matched="The folders match (2 files). There's nothing for the courier."

# Runs the district's command while the path is denied, and passes its stop on to the clinic.
expect_both_told() {
  chmod "$mode" "$path"
  at district 3 "$@"
  chmod 700 "$path"
  expect_line "$stopped"
  expect_line "  \"$named\": access is denied"
  at clinic 3 reply $(code_from district)
  expect_line "$stopped"

  # The stop is kept, though all can be read again.
  for end in clinic district; do
    at $end 3 show
    expect_line "$stopped"
  done
}

deny() {
  mode=$1 path=$2 named=$3

  # Before the district's first survey.
  at clinic 0 start --as clinic
  expect_both_told reply $(code_from clinic)

  # When the clinic already has its result.
  at clinic 0 start --as clinic
  at district 0 reply $(code_from clinic)
  at clinic 0 reply $(code_from district)
  expect_line "$matched"
  expect_both_told reply $(code_from clinic)
}

mkdir -p clinic/forms/guides clinic/forms/empty
echo 2027 > clinic/forms/intake
echo new > clinic/forms/guides/malaria
cp -R clinic district
trap 'chmod -R u+rwx district' EXIT

deny 000 district/forms/intake intake
deny 000 district/forms/guides/malaria guides/malaria
deny 000 district/forms/guides guides
deny 100 district/forms/guides guides          # It can be entered, but not listed.
deny 400 district/forms/guides guides/malaria  # It can be listed, but not entered.
deny 000 district/forms/empty empty            # Nobody can tell that it's empty.
deny 000 district/forms district/forms
deny 000 district district/forms

# What's left out may be denied, but `skip` has to be able to list the rest.
for mode in 000 100 400; do
  path=district/forms/guides
  mkdir -p $path/old
  chmod $mode $path
  at district 1 skip intake 2> refusal
  for end in clinic district; do at $end 0 skip guides; done
  expect_line "  guides/"
  at clinic 0 start --as clinic
  at district 0 reply $(code_from clinic)
  at clinic 0 reply $(code_from district)
  at district 0 reply $(code_from clinic)
  expect_line "The folders match (1 file). There's nothing for the courier."
  chmod 700 $path
done

# A FILE that could be written, but can't be read to tell what it is, isn't replaced.
mode=200 path=unknown
cp clinic.state $path
chmod $mode $path
at district 2 show --save $path 2> refusal
grep -qF "\"$path\": access is denied" refusal && [ ! -s district.out ] || fail "expected a refusal"
chmod 600 $path
cmp clinic.state $path
at district 0 show

# One that's in a denied folder isn't itself called a folder.
mode=000 path=locked
mkdir -m $mode $path
at district 2 show --save $path/list 2> refusal
grep -qF "\"$path/list\": access is denied" refusal || fail "expected a refusal"
rmdir $path
at district 0 show
