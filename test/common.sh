# What the scripts share. Each starts in an empty folder, with the built program in $PROGRAM.
set -eu
export LC_ALL=C

# No search here takes more than a few seconds, unless it has lost one of its shortcuts.
most_seconds=60

# Where the program's standard output goes. Its standard error goes to the file err.
output=out

# Says what went wrong with the latest command, and ends the script.
fail() {
  echo "geartrain $arguments: $1"
  exit 1
}

# start ARGUMENT...: starts the program in the background, as the process $search.
start() {
  arguments=$*
  timeout $most_seconds "$PROGRAM" "$@" > "$output" 2> err &
  search=$!
}

# expect_exit CODE ARGUMENT...: runs the program to its end.
expect_exit() {
  expected_code=$1
  shift
  start "$@"
  code=0
  wait $search || code=$?
  [ $code != 124 ] || fail "expected it to end within $most_seconds seconds"
  [ $code = "$expected_code" ] || fail "expected exit code $expected_code, but got $code: $(cat err)"
}

# expect_trains COUNT ARGUMENT...: runs a search that has to end with this count, such as '2 trains'.
expect_trains() {
  expected_count=$1
  shift
  expect_exit 0 "$@"
  expect_equal 'the count' "$expected_count" "$(cat err)"
}

# expect_equal WHAT EXPECTED ACTUAL
expect_equal() {
  [ "$3" = "$2" ] || fail "expected $1 to be '$2', but got '$3'"
}

# expect_text FILE TEXT: the text has to be somewhere in the file.
expect_text() {
  grep -qF -- "$2" "$1" || fail "expected '$2' in $1, but got: $(cat "$1")"
}

# expect_lines FILE: the file has to be exactly what's on standard input.
expect_lines() {
  diff - "$1" > differences || fail "expected the lines with < in $1: $(head -n 20 differences)"
}

# expect_different_rows COUNT: the file out has to have that many different rows below its heading.
expect_different_rows() {
  expect_equal 'the number of different rows' "$1" $(($(sed 1d out | sort -u | wc -l)))
}
