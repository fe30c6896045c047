#!/bin/sh
# Reconciles two million rows with the built program, which takes the vector code and all the cores.
set -eu

cat > rules.json <<'END'
{
  "key": ["id"],
  "cutoff_column": "at",
  "columns": [
    {"name": "id", "kind": "decimal"},
    {"name": "name", "kind": "text", "trim": true, "fold_case": true},
    {"name": "total", "kind": "decimal", "places": 2},
    {"name": "at", "kind": "time"}
  ]
}
END

# Writes 100,000 rows for each of 20 days. The style is "source", "respelled" or "damaged". The
# respelled copy is shuffled, and its numbers have exponents, which only the plain version reads.
export_table() {
  awk -v style="$1" 'BEGIN {
    print "id,name,total,at"
    for (n = 0; n < 2000000; n++) {
      id = style == "source" ? n : (n * 1234567) % 2000000
      day = 1 + int(id / 100000)
      name = id % 100000 == 7 ? "Wolfeschlegelsteinhausenbergerdorff, Senior" : "Customer " id % 977
      cents = (id * 37) % 100000 - 500
      total = id % 5 == 0 ? "" : sprintf("%.2f", cents / 100)
      if (style == "respelled") {
        name = " " toupper(name) (id % 2 ? "" : "\n")
        if (total != "") total = cents "e-2"
      }
      if (style == "damaged") {
        if (day == 5 || id == 1234) continue
        name = substr(name, 1, 20)
        if (id == 10 || id == 1500000) total = "0"
        if (day == 20) { total = "1"; day = 19 }
      }
      row = sprintf("%d,\"%s\",%s,2027-01-%02d 12:00:00", id, name, total, day)
      print row
      if (style == "damaged" && id == 999999) print row
    }
  }' > "$1.csv"
}

for style in source respelled damaged; do export_table $style; done

"$PROGRAM" source.csv respelled.csv --rules rules.json > agreed
grep -qx 'The source: 2,000,000 rows compared' agreed
[ "$(grep checksum agreed | uniq | wc -l)" -eq 1 ]

code=0
"$PROGRAM" source.csv damaged.csv --rules rules.json --cutoff 2027-01-20T00:00:00Z > report || code=$?
[ "$code" -eq 1 ]

cat > expected <<'END'
The copies differ: 100,001 missing, 1 doubled, 20 altered, 0 extra.

The source: 1,900,000 rows compared
  100,000 rows set aside, whose key changed after the cutoff
The warehouse: 1,800,000 rows compared
  100,000 rows set aside, whose key changed after the cutoff

Patterns
  2027-01-05 is absent: the warehouse has none of its 100,000 rows
  name is truncated to 20 characters, in 18 of the 18 rows where it differs
  total is zero instead of missing, in 2 of the 2 rows where it differs

Missing
  id=1234: source line 1236
  id=400000: source line 400002
END
grep -v checksum report | head -n 15 | diff expected -
[ "$(grep -c '^  id=' report)" -eq 100022 ]
grep -q '^  id=999999: source line 1000001, warehouse line' report

# With --repair the report is the same, and once the repair is applied the copies agree.
repair() {
  "$PROGRAM" source.csv damaged.csv --rules rules.json --cutoff 2027-01-20T00:00:00Z --repair "$@"
}
repair fix.csv --max-repairs 100022 | cmp - report
repair - | cmp - fix.csv
apply_repair() {
  awk -F, '
    NR == FNR { if ($1 == "delete") deletes[$2]++; next }
    deletes[$1]-- <= 0
  ' fix.csv damaged.csv > mended.csv
  sed -n 's/^insert,//p' fix.csv >> mended.csv
}
apply_repair
"$PROGRAM" source.csv mended.csv --rules rules.json --cutoff 2027-01-20T00:00:00Z > mended
grep -qx 'The copies agree up to the cutoff.' mended

code=0
repair - --max-repairs 100021 > refused 2> err || code=$?
[ "$code" -eq 2 ]
[ ! -s refused ]
grep -q '100,022 keys' err

# A cutoff in the wrong year sets every row aside, which is no pass.
code=0
"$PROGRAM" source.csv damaged.csv --rules rules.json --cutoff 2026-01-20T00:00:00Z > blind 2> err || code=$?
[ "$code" -eq 2 ]
grep -q '^  2,000,000 rows set aside' blind
[ "$(cat err)" = 'reconcile: nothing was compared, so check --cutoff' ]

# Every day was loaded twice but the 5th, where one row's double is another version.
{ cat source.csv; sed '1d; s/^400000,"/&Old /' source.csv; } > twice.csv
cat > expected <<'END'
  2027-01-01 to 2027-01-04 was loaded twice: each of its 400,000 rows is doubled
  2027-01-06 to 2027-01-20 was loaded twice: each of its 1,500,000 rows is doubled
END
"$PROGRAM" source.csv twice.csv --rules rules.json --max-rows 0 | grep 'loaded twice' | diff expected -

# Its repair deletes both copies of each row, and inserts one.
"$PROGRAM" source.csv twice.csv --rules rules.json --repair - | cut -d, -f1,2 |
  awk -F, 'NR > 1 && $0 != (NR % 3 == 1 ? "insert," : "delete,") int((NR - 2) / 3) { exit 1 }
    END { if (NR != 6000001) exit 1 }'

# The report is the same on one core.
STET_CORES=1 "$PROGRAM" source.csv damaged.csv --rules rules.json --cutoff 2027-01-20T00:00:00Z | cmp - report

# So it is if an export comes through a pipe, and is held in memory.
mkfifo pipe
timeout 60 sh -c 'cat damaged.csv > pipe' &
"$PROGRAM" source.csv pipe --rules rules.json --cutoff 2027-01-20T00:00:00Z | cmp - report
wait

# A key that isn't a whole number is ranked by a hash, and the same rows are found.
sed 's/"id", "kind": "decimal"/"id", "kind": "text"/' rules.json > text.json
"$PROGRAM" source.csv damaged.csv --rules text.json --cutoff 2027-01-20T00:00:00Z |
  sed 's/^  id="\([0-9]*\)"/  id=\1/' | grep -v checksum | sort > by_text
grep -v checksum report | sort | cmp - by_text

# With --since, only the last day is checked. The warehouse has old versions of all its rows.
recent() { "$PROGRAM" source.csv "$@" --since 2027-01-20T00:00:00Z; }
cat > expected <<'END'
The copies differ: 0 missing, 0 doubled, 100,000 altered, 0 extra.

The source: 100,000 rows compared
  1,900,000 rows left out, older than --since
The warehouse: 100,000 rows compared
  1,800,000 rows left out, older than --since
END
for rules in text.json rules.json; do
  code=0
  recent damaged.csv --rules $rules --repair fix.csv > lately || code=$?
  [ "$code" -eq 1 ]
  grep -v checksum lately | head -n 6 | diff expected -
done

# Its repair mends that day, and leaves each older difference as it was.
apply_repair
recent mended.csv --rules rules.json > mended
grep -qx 'The recent rows agree.' mended
[ "$("$PROGRAM" source.csv mended.csv --rules rules.json --max-rows 0 | head -n 1)" = "$(head -n 1 report)" ]

# A load left in the old version of one in ten of that day's rows.
{ cat source.csv; sed -n 's/^\(19....0,.*\)2027-01-20/\12026-06-01/p' source.csv; } > left_in.csv
for rules in text.json rules.json; do
  recent left_in.csv --rules $rules --max-rows 0 |
    grep -qx 'The copies differ: 0 missing, 10,000 doubled, 0 altered, 0 extra.'
done
