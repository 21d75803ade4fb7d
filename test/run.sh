#!/bin/sh
# Tests the output and exit codes of the built program, $PROGRAM. It runs in an empty folder.
set -eu

# Runs a command, saves what it prints in the files out and err, and checks its exit code.
expect_exit() {
  expected_code=$1
  shift
  code=0
  "$@" > out 2> err || code=$?
  if [ "$code" != "$expected_code" ]; then
    echo "$*: expected exit code $expected_code, but got $code: $(cat err)"
    exit 1
  fi
}

expect_text() {
  grep -qF -- "$2" "$1" || { echo "expected '$2' in $1, but got: $(cat "$1")"; exit 1; }
}

printf 'sections: flute, oboe\npic = piccolo\n' > house

cat > expected <<'END'
flute: 3 players
  1. flute
  2. flute
  3. flute, doubling piccolo
oboe: 0 players

3 players in all
END
expect_exit 0 "$PROGRAM" expand -c house '3[1.2.3/piccolo] 0'
diff expected out

expect_exit 0 "$PROGRAM" collapse -c house expected
test "$(cat out)" = '3[1.2.3/pic] 0'

expect_exit 1 "$PROGRAM" expand -c house '4[1.2.3/piccolo] 0'
expect_text err 'flute: the headcount is 4, but 3 chairs are listed'
test ! -s out

printf 'Symphony: 3[1.2.3/pic] 0\n' > programme
expect_exit 0 "$PROGRAM" concert -c house programme
printf '# Symphony: 3 players\n\n' | cat - expected | diff - out

expect_exit 2 "$PROGRAM" expand -c missing '2 2'
expect_text err 'no such file or folder'

if [ -w /dev/full ]; then
  expect_exit 3 sh -c '"$PROGRAM" expand -c house "2 2" > /dev/full'
  expect_text err 'the output is incomplete'
  expect_exit 3 sh -c '"$PROGRAM" collapse -c house expected > /dev/full'
  expect_text err 'the output is incomplete'
  expect_exit 3 sh -c '"$PROGRAM" concert -c house programme > /dev/full'
  expect_text err 'the output is incomplete'
fi

expect_exit 0 "$PROGRAM" --help
expect_text out usage
