#!/bin/sh
# Denies the built program, $PROGRAM, a file or a folder on a real disk, and sees that both sides
# are told.
set -eu
. "$(dirname "$0")/helpers.sh"

# Root reads a file whatever its mode, unless it gives up these two capabilities.
bound_by_modes() {
  overrides=-dac_override,-dac_read_search
  if [ "$(id -u)" = 0 ]; then
    setpriv --bounding-set $overrides --inh-caps $overrides "$@"
  else
    "$@"
  fi
}

touch probe
chmod 000 probe
if ! bound_by_modes sh -c '! cat probe' 2> /dev/null; then
  echo "a file's mode can't be made to deny reading here" > "$SKIP_FILE"
  exit 0
fi

runner=bound_by_modes subfolder=forms

stopped="Stopped: the district's folder can't be fully read."
matched="The folders match (2 files). There's nothing for the courier."

# Runs the district's command while the path is denied, and passes its stop on to the clinic.
expect_both_told() {
  chmod "$mode" "$path"
  at district 3 "$@"
  chmod 700 "$path"
  expect_line district "$stopped"
  expect_line district "  \"$named\": access is denied"
  at clinic 3 reply $(code_from district)
  expect_line clinic "$stopped"

  # The stop is kept, though all can be read again.
  for end in clinic district; do
    at $end 3 show
    expect_line $end "$stopped"
  done
}

deny() {
  mode=$1 path=$2 named=$3
  context="with mode $mode on $path"

  # Before the district's first survey.
  at clinic 0 start --as clinic
  expect_both_told reply $(code_from clinic)

  # When the clinic already has its result.
  at clinic 0 start --as clinic
  at district 0 reply $(code_from clinic)
  at clinic 0 reply $(code_from district)
  expect_line clinic "$matched"
  expect_both_told reply $(code_from clinic)
}

mkdir -p clinic/forms/guides clinic/forms/empty
echo 2027 > clinic/forms/intake
echo new > clinic/forms/guides/malaria
cp -R clinic district
trap 'chmod -R u+rwx district' EXIT

deny 000 district/forms/intake intake
deny 000 district/forms/guides/malaria guides/malaria
deny 000 district/forms/guides guides
deny 100 district/forms/guides guides          # It can be entered, but not listed.
deny 400 district/forms/guides guides/malaria  # It can be listed, but not entered.
deny 000 district/forms/empty empty            # Nobody can tell that it's empty.
deny 000 district/forms district/forms
deny 000 district district/forms

# What's left out may be denied, but `skip` has to be able to list the rest.
for mode in 000 100 400; do
  path=district/forms/guides
  context="with mode $mode on $path"
  mkdir -p $path/old
  chmod $mode $path
  at district 1 skip intake
  for end in clinic district; do at $end 0 skip guides; done
  expect_line district "  guides/"
  at clinic 0 start --as clinic
  at district 0 reply $(code_from clinic)
  at clinic 0 reply $(code_from district)
  at district 0 reply $(code_from clinic)
  expect_line district "The folders match (1 file). There's nothing for the courier."
  chmod 700 $path
done

# A FILE that could be written, but can't be read to tell what it is, isn't replaced.
mode=200 path=unknown context=
cp clinic.state $path
chmod $mode $path
at district 2 show --save $path
expect_error "\"$path\": access is denied"
[ ! -s out ] || fail "expected just a refusal"
chmod 600 $path
cmp clinic.state $path
at district 0 show

# One that's in a denied folder isn't itself called a folder.
mode=000 path=locked
mkdir -m $mode $path
at district 2 show --save $path/list
expect_error "\"$path/list\": access is denied"
rmdir $path
at district 0 show
