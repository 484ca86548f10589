#!/bin/sh
# Tests the output and exit codes of the built program, $PROGRAM.
set -eu

scratch=$(mktemp -d)
trap 'rm -rf "$scratch"' EXIT
cd "$scratch"

# Runs a command, saves what it prints in the files out and err, and checks its exit code.
expect_exit() {
  expected_code=$1
  shift
  code=0
  "$@" > out 2> err || code=$?
  if [ "$code" != "$expected_code" ]; then
    echo "$*: expected exit code $expected_code, but got $code: $(cat err)"
    exit 1
  fi
}

expect_text() {
  grep -qF -- "$2" "$1" || { echo "expected '$2' in $1, but got: $(cat "$1")"; exit 1; }
}

cat > scenario.json <<'END'
{"qualities": [{"name": "sd", "kbps": 10}, {"name": "hd", "kbps": 30}],
 "plans": [{"name": "basic", "weight": 1}],
 "links": [{"name": "core", "capacity_kbps": 55}],
 "groups": [{"name": "town", "viewers": 3, "links": ["core"], "plan": "basic"}]}
END

expect_exit 0 "$PROGRAM" scenario.json
expect_text out '2 at sd, 1 at hd'

expect_exit 0 "$PROGRAM" --json < scenario.json
expect_text out '{"name":"core","used_kbps":50,"spare_kbps":5}'

expect_exit 0 "$PROGRAM" --needs --json scenario.json
expect_text out '{"name":"core","admit_kbps":30,"needed_kbps":30,"short_kbps":0,"set_by":"town"}'

echo '{' > cut.json
expect_exit 1 "$PROGRAM" cut.json
expect_text err 'ends too soon'

expect_exit 2 "$PROGRAM" missing
expect_text err 'no such file or folder'

if [ -w /dev/full ]; then
  expect_exit 3 sh -c '"$PROGRAM" scenario.json > /dev/full'
  expect_text err 'the output is incomplete'
fi
