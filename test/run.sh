#!/bin/sh
# Tests the output and exit codes of the built program, $PROGRAM. It runs in an empty folder.
set -eu

# Runs a command, saves what it prints in the files out and err, and checks its exit code.
expect_exit() {
  expected_code=$1
  shift
  code=0
  "$@" > out 2> err || code=$?
  if [ "$code" != "$expected_code" ]; then
    echo "$*: expected exit code $expected_code, but got $code: $(cat err)"
    exit 1
  fi
}

expect_text() {
  grep -qF -- "$2" "$1" || { echo "expected '$2' in $1, but got: $(cat "$1")"; exit 1; }
}

cat > rules.json <<'END'
{"key": ["id"], "columns": [{"name": "id", "kind": "decimal"}, {"name": "name", "kind": "text"}]}
END
printf 'id,name\n1,Ann\n2,Bob\n' > source.csv
printf 'name,id\nBob,2.0\nAnn,1\n' > same.csv
printf 'id,name\n1,Ann\n' > short.csv

expect_exit 0 "$PROGRAM" source.csv same.csv --rules rules.json
expect_text out 'The copies agree.'

expect_exit 1 "$PROGRAM" source.csv short.csv --rules rules.json
expect_text out 'id=2: source line 3'

# An export can come through a pipe, as it does from a decompressor.
mkfifo pipe
timeout 20 sh -c 'cat same.csv > pipe' &
expect_exit 0 "$PROGRAM" source.csv pipe --rules rules.json
wait

# One program may write to both pipes in turn, even on a machine with one core.
mkfifo other_pipe
{ echo id,name; seq -f '%.0f,Ann' 100000; } > long.csv
timeout 20 sh -c 'tee pipe < long.csv > other_pipe' &
expect_exit 0 env STET_CORES=1 timeout 15 "$PROGRAM" pipe other_pipe --rules rules.json
wait

expect_exit 2 "$PROGRAM" source.csv absent.csv --rules rules.json
expect_text err 'no such file or folder'

# A repair is saved through a link, which stays a link, and nothing else is left in the folder.
printf 'repair_action,id,name\ninsert,2,Bob\n' > wanted.csv
mkdir repairs
echo old > repairs/fix.csv
ln -s repairs/fix.csv link.csv
expect_exit 1 "$PROGRAM" source.csv short.csv --rules rules.json --repair link.csv
cmp wanted.csv repairs/fix.csv
[ -L link.csv ]
[ "$(ls -A repairs)" = fix.csv ]

# It can go to a pipe, but not to one that an export comes through.
timeout 20 sh -c 'cat pipe > piped.csv' &
expect_exit 1 "$PROGRAM" source.csv short.csv --rules rules.json --repair pipe
wait
cmp wanted.csv piped.csv
expect_exit 2 timeout 15 "$PROGRAM" source.csv pipe --rules rules.json --repair ./pipe
expect_text err 'would overwrite'

# An incomplete export gets no repair, whether it's a pipe or a file that's read in pieces.
head -c -2 long.csv > cut.csv
timeout 20 sh -c 'cat cut.csv > pipe' &
for name in pipe cut.csv; do
  expect_exit 2 "$PROGRAM" $name long.csv --rules rules.json --repair piped.csv
  expect_text out '1 altered'
  expect_text err "the source export $name may be incomplete"
  cmp wanted.csv piped.csv
done
wait

ln short.csv hard.csv
expect_exit 2 "$PROGRAM" source.csv short.csv --rules rules.json --repair hard.csv
expect_text err 'would overwrite'

# A file that can't be written still gets the report, and one line that says why.
ln -s loop loop
for name in repairs absent/fix.csv absent/../short.csv loop /dev/full; do
  expect_exit 2 "$PROGRAM" source.csv short.csv --rules rules.json --repair $name
  expect_text out 'id=2: source line 3'
  expect_text err "the repair can't be written"
  [ "$(wc -l < err)" -eq 1 ]
done

# If standard output is full, the run fails and the file is left alone.
echo old > fix.csv
for name in fix.csv -; do
  expect_exit 2 sh -c '"$0" source.csv same.csv --rules rules.json --repair "$1" > /dev/full' "$PROGRAM" $name
done
[ "$(cat fix.csv)" = old ]

expect_exit 0 "$PROGRAM" --help
expect_text out usage
