#!/bin/sh
# Tests the output and exit codes of the built program, $PROGRAM. It runs in an empty folder.
set -eu

# Runs a command, saves what it prints in the files out and err, and checks its exit code.
expect_exit() {
  expected_code=$1
  shift
  code=0
  "$@" > out 2> err || code=$?
  if [ "$code" != "$expected_code" ]; then
    echo "$*: expected exit code $expected_code, but got $code: $(cat err)"
    exit 1
  fi
}

expect_text() {
  grep -qF -- "$2" "$1" || { echo "expected '$2' in $1, but got: $(cat "$1")"; exit 1; }
}

cat > rules.json <<'END'
{"key": ["id"], "columns": [{"name": "id", "kind": "decimal"}, {"name": "name", "kind": "text"}]}
END
printf 'id,name\n1,Ann\n2,Bob\n' > source.csv
printf 'name,id\nBob,2.0\nAnn,1\n' > same.csv
printf 'id,name\n1,Ann\n' > short.csv

expect_exit 0 "$PROGRAM" source.csv same.csv --rules rules.json
expect_text out 'The copies agree.'

expect_exit 1 "$PROGRAM" source.csv short.csv --rules rules.json
expect_text out 'id=2: source line 3'

# An export can come through a pipe, as it does from a decompressor.
mkfifo pipe
timeout 20 sh -c 'cat same.csv > pipe' &
expect_exit 0 "$PROGRAM" source.csv pipe --rules rules.json
wait

# One program may write to both pipes in turn, even on a machine with one core.
mkfifo other_pipe
{ echo id,name; seq -f '%.0f,Ann' 100000; } > long.csv
timeout 20 sh -c 'tee pipe < long.csv > other_pipe' &
expect_exit 0 env STET_CORES=1 timeout 15 "$PROGRAM" pipe other_pipe --rules rules.json
wait

expect_exit 2 "$PROGRAM" source.csv absent.csv --rules rules.json
expect_text err 'no such file or folder'

expect_exit 0 "$PROGRAM" --help
expect_text out usage
