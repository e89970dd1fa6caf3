# What the scripts share. Each one runs in an empty folder, with the built program in $PROGRAM.

fail() { echo "$1"; exit 1; }

# expect_exit CODE COMMAND...
# Runs a command, saves what it prints in the files out and err, and checks its exit code.
expect_exit() {
  expected_code=$1
  shift
  code=0
  "$@" > out 2> err || code=$?
  [ "$code" = "$expected_code" ] ||
    fail "$*: expected exit code $expected_code, but got $code: $(cat err)"
}

# expect_text FILE TEXT
expect_text() {
  grep -qF -- "$2" "$1" || fail "expected '$2' in $1, but got: $(cat "$1")"
}

# expect_refusal CODE TEXT ARGUMENT...
# Runs the program, which has to exit with this code and have this text in its message.
expect_refusal() {
  refusal_code=$1
  refusal_text=$2
  shift 2
  expect_exit "$refusal_code" "$PROGRAM" "$@"
  grep -qF -- "$refusal_text" err || fail "$*: expected '$refusal_text', but got: $(cat err)"
}

# wait_until PROCESS CONDITION
# Waits for a condition that a process in the background should bring about. Put it in single quotes.
wait_until() {
  until eval "$2"; do
    kill -0 "$1" 2> /dev/null || fail "the process ended before $2"
    sleep 0.01
  done
}

# kill_and_wait PROCESS
kill_and_wait() {
  kill -KILL "$1"
  wait "$1" 2> /dev/null || true
}
