# What the scripts here share. It has no #! line, so it isn't run as one of them.

# A script may set these after it has read this file.
runner=     # a command that runs the program, such as `timeout 20`
subfolder=  # where each end's folder is, below the one that's named after it
context=    # what's being tried, for a failure's message

# Ends the script, and shows what the latest run printed.
fail() {
  echo "${context:+$context: }$1. The latest run was '$latest', which printed:"
  cat out errors
  exit 1
}

# run EXIT_CODE ARGUMENT...
# Runs the built program, and expects that exit code. What it prints goes to `out` and `errors`.
run() {
  wanted=$1
  shift
  latest=$* status=0
  $runner "$PROGRAM" "$@" > out 2> errors || status=$?
  [ $status = "$wanted" ] || fail "expected exit code $wanted, and not $status"
}

# at SIDE EXIT_CODE COMMAND ARGUMENT...
# Runs a command at one end, with its folder and its state file, and keeps the output in SIDE.out.
at() {
  side=$1 wanted=$2 command=$3
  shift 3
  run "$wanted" --state "$side.state" "$command" "$side${subfolder:+/$subfolder}" "$@"
  cp out "$side.out"
}

# Prints the code that's in a file, or on standard input, and fails if there's none.
code_in() { grep -E '^[0-9A-Z]{5}( [0-9A-Z]{5})+$' "$@"; }

code_from() { code_in "$1.out"; }

# expect_line SIDE LINE
expect_line() { grep -qxF -- "$2" "$1.out" || fail "expected '$2' from the $1, in: $(cat "$1.out")"; }

expect_error() { grep -qF -- "$1" errors || fail "expected the error '$1'"; }

# Plays an exchange that the clinic begins, and keeps all that's printed in `transcript`.
exchange() {
  at clinic 0 start --as clinic
  cp out transcript
  from=clinic to=district
  while code=$(code_from $from); do
    [ ${#code} -le 160 ] || fail "the code is too long"
    at $to 0 reply "$code"
    cat out >> transcript
    was=$from from=$to to=$was
  done
}

expect_messages_within() {
  messages=$(code_in transcript | wc -l)
  [ "$messages" -le "$1" ] || fail "the exchange took $messages messages"
}

# All that writing in those folders would change.
listing() { find "$@" -printf '%p %y %m %s %T@ %C@\n' | sort; }
