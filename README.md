# reconcile

`reconcile` is a command that checks whether a data warehouse's copy of a table matches its source.
An analytics team can run it after each nightly load. You give it a CSV export of each copy, whose rows
may be in any order, and a file of rules that says how to compare the columns.

It lists the rows that are missing, doubled, altered or extra in the warehouse. It also points out
likely causes: a day that's absent or was loaded twice, a truncated field, missing values that were
filled in, values that were lost, and times in the wrong zone. If you ask, it writes a repair that makes
the warehouse match.

## Running it
In this folder, build the program and compare the two small exports in example/:

    stet build -o tmp/reconcile
    tmp/reconcile example/source.csv example/warehouse.csv \
      --rules example/rules.json --cutoff 2027-01-06T02:00:00Z

It prints this report, and exits with 1.

    The copies differ: 2 missing, 1 doubled, 3 altered, 0 extra.

    The source: 7 rows compared
      checksum 0000000262f1d99d-000000051178541a-0000000362914050-00000002e2b9ef6a
      1 row set aside, whose key changed after the cutoff
    The warehouse: 6 rows compared
      checksum 000000026d010c40-00000003a7e19fbc-000000034b2a9870-00000002875c1245
      1 row set aside, whose key changed after the cutoff

    Patterns
      2027-01-04 is absent: the warehouse has none of its 2 rows
      customer is truncated to 12 characters, in 2 of the 2 rows where it differs

    Missing
      order_id=3: source line 4
      order_id=4: source line 5

    Doubled
      order_id=7: source line 8, warehouse line 8

    Altered
      order_id=2: source line 3, warehouse line 6
        customer: "Priya Natarajan" -> "PRIYA NATARA"
      order_id=5: source line 6, warehouse line 7
        customer: "Maria Garcia Lopez" -> "MARIA GARCIA"
      order_id=6: source line 7, warehouse line 4
        discount: (missing) -> 0

Rows are matched by their key, which here is `order_id`. A checksum sums up an export's compared rows,
whatever their order and spelling, so two copies that agree have the same one.

The cutoff is the time up to which the warehouse should have caught up. If a key has a newer row in
either export, as order 8 does here, all its rows are *set aside*: they're counted, but not compared.
Without `--cutoff`, no row is set aside. `--max-rows N` shortens each list to N rows, and an export
may be a pipe.

| Exit code | Meaning |
|-|-|
| 0 | Rows were compared and no difference was found, or both exports have only their headers |
| 1 | A difference was found |
| 2 | It couldn't tell, because of an error, or because rows were set aside or left out, and none was compared. Or a repair was refused, or couldn't be written |

Any other code, such as 101 for a panic, is no verdict either. A run that set aside every row still
prints its report, and says `reconcile: nothing was compared, so check --cutoff` on standard error.
If rows were left out and none was compared, it says `check --since` instead.

## The rules file
Two databases seldom write the same value in the same way, so the rules file says what counts as equal.
It's JSON, and only `key` and `columns` are required. These are the example's rules:

```json
{
  "key": ["order_id"],
  "cutoff_column": "updated_at",
  "columns": [
    {"name": "order_id", "kind": "decimal"},
    {"name": "customer", "kind": "text", "trim": true, "fold_case": true},
    {"name": "total", "kind": "decimal", "places": 2, "warehouse_name": "total_usd"},
    {"name": "discount", "kind": "decimal"},
    {"name": "updated_at", "kind": "time"}
  ],
  "warehouse": {"separator": "|", "missing": ["NULL"], "ignore": ["loaded_at"]}
}
```

| Field | Meaning |
|-|-|
| `key` | The names of the columns that identify a row |
| `columns` | Each column's `name` and `kind`, and its `warehouse_name` if that's different |
| `cutoff_column` | The time at which a row last changed, which `--cutoff` and `--since` need |
| `day_column` | The time that says which day a row belongs to, in UTC. By default it's `cutoff_column` |
| `source`, `warehouse` | How that export is written: its `separator` (`","`), the unquoted cells that mean a value is `missing` (`[""]`), and the columns to `ignore` |

| Kind | Compared | Options |
|-|-|-|
| `text` | Byte for byte | `trim` ASCII whitespace, `fold_case` as Unicode does, and `nfc`, for accents that are encoded in two ways |
| `decimal` | Exactly, at any length, so 1.50 is 15e-1. Use it for integers too | `places`, with a `rounding` of `half_up` (the default), `half_even` or `down` |
| `time` | As an instant. Write `2027-01-06` or `2027-01-06 14:30:00.25+01:00`, with a space or a T. No offset means UTC | |

A quoted cell is never missing, so by default `""` is empty text and an empty cell is a missing value.

## Checking only what changed lately
With `--since TIME`, a row is old if its `cutoff_column` is before TIME. A key's rows are left out if
all of them, in both exports, are old. Adding `--since 2027-01-05T00:00:00Z` to the first command leaves
out orders 1 to 4, and the report begins

    The copies differ: 0 missing, 1 doubled, 2 altered, 0 extra.

    The source: 3 rows compared
      checksum 00000000d0cf180d-000000026b5e8ab5-000000012f1cf6ef-00000000cbc731b0
      1 row set aside, whose key changed after the cutoff
      4 rows left out, older than --since
    The warehouse: 4 rows compared
      checksum 000000022edaedb3-0000000296586ad1-00000001f241bb09-0000000130f61ef5
      1 row set aside, whose key changed after the cutoff
      2 rows left out, older than --since

If rows were left out and the rest agree, it begins `The recent rows agree`, and the exit code is 0.

- TIME is written as the cutoff is, and can't be later than it. It works with or without `--cutoff`
  and `--repair`.
- A row at exactly TIME isn't old, nor is one whose time is missing. A bare date is old only if its
  whole day is. A time that can't be read is an error.
- Unless it's set aside, a key that has any recent row is compared, counted, summed and repaired whole.
  So a row that changed this week is altered if the warehouse has only its old version, and doubled if
  it has both.

## Repairs
A repair is a CSV file of the rows to delete from the warehouse and the rows to insert. Adding
`--repair fix.csv` to the first command prints the same report, and writes

    repair_action|updated_at|order_id|customer|total_usd|discount
    delete|2027-01-03T17:40:00Z|2|PRIYA NATARA|250|0.1
    insert|2027-01-03 17:40:00|2|Priya Natarajan|250|0.1
    insert|2027-01-04 08:05:00|3|Chen Wei|8.25|NULL
    ...
    delete|2027-01-05T19:45:00Z|7|OLU ADEYEMI|41|0.050
    delete|2027-01-05T19:45:00Z|7|OLU ADEYEMI|41|0.050
    insert|2027-01-05 19:45:00|7|Olu Adeyemi|41.00|0.05

Each key that has a difference gets a `delete` line for every warehouse row that has it, and then an
`insert` line for every source row, even those that matched. The headings, the separator and the
marker for a missing value are the warehouse's, and each value is spelled as its own export has it.
`--max-rows` doesn't shorten a repair, and `--repair -` prints it instead of the report.

To apply it, load it into a staging table, delete by key, and then insert. With PostgreSQL's psql:

```sql
BEGIN;
SET LOCAL TIME ZONE 'UTC';  -- as reconcile reads a time that has no offset
CREATE TEMP TABLE repair (
  repair_action text, updated_at timestamptz, order_id bigint,
  customer text, total_usd numeric, discount numeric
);
\copy repair FROM 'fix.csv' WITH (FORMAT csv, HEADER, DELIMITER '|', NULL 'NULL')
DELETE FROM orders WHERE EXISTS (
  SELECT 1 FROM repair WHERE repair_action = 'delete' AND repair.order_id = orders.order_id
);
INSERT INTO orders (updated_at, order_id, customer, total_usd, discount)
  SELECT updated_at, order_id, customer, total_usd, discount
  FROM repair WHERE repair_action = 'insert';
COMMIT;
```

- Compare every column of the key, with `IS NOT DISTINCT FROM` in place of `=` if it can be missing.
  The database mustn't take keys for equal that your rules tell apart, as some collations would.
- Apply a repair once, and before the warehouse's next load.
- Only apply it if the exit code was 0 or 1. Otherwise the file may be an earlier night's.

A source that stopped halfway would get half the warehouse deleted, so in a nightly job, give
`--max-repairs N`. It refuses a repair that covers more than N keys. In each of these cases the run
exits with 2, says why, and leaves the file as it was. With `-`, it prints nothing.

| Refused | Because |
|-|-|
| Before comparing | The file is an export or the rules, a declared column's heading in the warehouse is `repair_action`, or `--max-repairs` is given without `--repair` |
| After the report | Nothing was compared, an export is incomplete (it doesn't end with a line feed) and the repair covers any key, it covers too many keys, it has a missing value and the warehouse has no marker, or the file can't be written |

A regular file is replaced whole or not at all. If the disk fails just after it's replaced, the
repair counts as written, with a warning that a power cut could undo it. If the run can't even see
which repair the file then has, it says so and exits with 2.

## Limits
### What a comparison can miss, or get wrong
- Equal checksums are taken to mean equal rows. They're sums of a 128-bit hash that's made to catch
  accidents, and not forgery. A crafted cell can hide a difference in the columns before it, and needs
  no search to find.
- An export agrees with itself, even under two names. Nothing warns you if both lead to the same file.
- A wrong time in the warehouse that's after the cutoff hides that key's differences. The key is set
  aside, and only shows in the report's count of such rows.
- Rows whose key is missing share one key, so one newer row sets them all aside.
- A row that was deleted from the source after the cutoff shows as extra, since nothing in the exports
  says when it went.
- `--since` can't see a failed delete of an old row, or a dropped row that has an old time, unless
  that key also has a recent row. So run without `--since` regularly too.
- An export that stops early, as when a pipe's writer dies, gives differences and not an error, so
  long as its last row has all its cells.
- An export has to stay as it is during a run, since some rows are read twice. If a file's size or time
  changes while it's still needed, that's an error. If neither does, it's taken to be unchanged.
- A cut within a character's bytes gets no pattern if the load also changed the case of letters beyond
  ASCII before it. The rows are still listed as altered.

### Repairs
- If an export stops within a line, its repair is refused. For one that stops just after a line feed,
  `--max-repairs` is the only guard.
- An exporter that never writes a last line feed gets every repair refused, unless it's empty.
- A repair loses what the replaced rows had in ignored columns. Those columns get their defaults.
- A repair passes on a repeated header as data. It does the same with a marker for a missing value, such
  as `\N`, that the rules don't declare.
- Applied twice, a repair doubles the rows that were missing.
- A run that's stopped as it saves can leave a hidden file beside the repair.

### Memory
- A pipe can't be read twice, so it's held in memory.
- So are all the rows of a key that differs, which takes about 2 GB if two million rows of each export
  share one key.
- A repair is held in memory until it's known not to be refused, so it adds about its own size.

## Speed and memory
`bench/nights.py` writes two exports of ten million orders, about 1.15 GB each, for four kinds of
night. These are the times on four cores with AVX-512, with the files in the system's cache, the whole
report written, and the repair synced to the disk. Without AVX-512, add about half a second.

| Night | Without `--repair` | With it | The repair |
|-|-|-|-|
| The copies agree | 0.8 s, 155 MB | 0.8 s, 155 MB | The header |
| 1,000 scattered differences | 0.9 s, 170 MB | 0.9 s, 170 MB | 240 KB |
| A day of 27,000 rows is absent | 0.9 s, 155 MB | 0.9 s, 155 MB | 3 MB |
| A name is truncated in 670,000 rows | 1.6 s, 245 MB | 2.0 s, 430 MB | 170 MB |
| The source stops halfway | 2.1 s, 1.1 GB | 3.1 s, 1.7 GB | 615 MB |
| The whole table was loaded twice | 17 s, 4.3 GB | 22 s, 7.9 GB | 3.6 GB |

The last two are the first night, with the source cut to five million rows, and with the warehouse's
rows added to it again.

`--since` still reads every row, so it saves no time. Checking the last week of the first night takes
1.0 s and 160 MB, and checking half of its rows takes 1.2 s and 220 MB. A key that has both old and
recent rows has them read again, even if it agrees. If all ten million keys are stale in the warehouse,
a run takes 11 s and 2.5 GB, or 12 s and 3.3 GB to list them all.

## What's proved, and what's only tested
A run has four steps, which the rest of this section refers to.

1. It reads each export on all the cores, and *normalizes* each cell, which means that it rewrites the
   cell in one standard spelling under your rules. It hashes each row, and adds up the hashes to get the
   checksum. Only about seven bytes are kept for a row, or a few more if its key isn't a whole number.
2. If the checksums differ, it *searches* for the rows that may differ, by splitting up only those
   ranges of keys whose sums disagree.
3. It reads those rows again, and *judges* them key by key, by their values and never by their hashes.
4. It writes the report, and any repair.

Much of step 1 is *vector code*, which handles many values with one instruction. It's checked against
*plain* versions, which are slower and simpler.

### What's proved
Stet's compiler proves these statements for every input. Each is about one part of a run. It takes that
part's input as given, and says nothing if the run panics, which is how it stops on a bug. That each
part gets the right input, and that its answer is rightly used, are only tested. So it isn't proved that
every difference is found. Reading the CSV, its numbers and its times, sorting rows by key, and the text
of the report and the repair are also only tested.

- **Checksums.** Adding the rows' hashes with vector code gives the same sums as adding them plainly,
  in any order, and however they're split into blocks. Making the hashes is only tested.
- **Missing values.** Once normalized, a missing value differs from zero, empty text and every other
  value. A cell is missing only if it's written as one of its export's markers, and an unquoted marker
  always is.
- **A key's differences.** Among one key's rows, each row that has no equal left in the other export is
  reported once, and no other row is. Such rows are paired as altered while both exports have one. The
  rest are missing if they're the source's, extra if the source lacks the key, and otherwise doubled.
  Which source row a double is shown beside is only tested.
- **The verdict.** Once the rows that may differ are sorted, they're judged in groups, which skip no row
  and split no key. Each group counts its differences by kind, and the copies are said to differ exactly
  when one of those counts isn't 0.
- **The exit code.** A comparison exits with 0 only if no difference was found, and either some row was
  counted as compared or no row was counted at all. If there's no error, the code is always 0 in that
  case, 1 if a difference was found, and otherwise 2. That an error gives 2, as a refused or failed
  repair should, is only tested.
- **Counting rows.** Each row that's read adds one to the total of rows compared, set aside and left
  out, and moving rows between those counts keeps the total. That each row is read once, and goes in
  the right count, is only tested.
- **`--cutoff` and `--since`.** A time is newer exactly when it's after the cutoff, and old exactly when
  it's before `--since`, to the nanosecond. A bare date is newer if any of it is, and old if all of it
  is. Picking out the rows that have such times is only tested.
- **Rows that aren't compared.** A row that's picked out as newer or old is marked as not compared, and
  the search never returns a row that has that mark. The set of keys that have newer rows never loses
  one. It's only tested that those keys' older rows are set aside too, that no other row is, and that a
  key's old rows are compared after all if it has a recent one.
- **Telling keys apart.** The search files each key under a number. A key that's one `decimal` column,
  with a whole value from 0 to under 10^18, is filed under that value, and no other key is. Keeping
  other keys apart when they share a number is only tested.
- **A repair's rows.** For each key that has a difference, the repair's plan has one delete for each
  warehouse row and one insert for each source row. It has nothing for any other key. A cell is written
  as one of the warehouse's markers exactly when its value is missing. Fetching each line's values, and
  putting the deletes first, are only tested.
- **Refusing a repair.** A check refuses a repair exactly when it's given any key and told of an export
  that's incomplete, is given more keys than its limit, or is told of a missing value that has no marker.
  That it's given `--max-repairs`, the right count and each such value is only tested.
- **Incomplete exports.** If either export was found to lack its last line feed, no repair is
  written but an empty one. Finding that is proved for bytes that are held in memory, as a pipe's are,
  and only tested for a large file.
- **Saving a repair.** No file is changed unless `--repair` was given, the verdict is that the copies
  agree or differ, and the repair passed that check and the one against overwriting an input. Such a run
  ends in an error unless the code that saves the repair reports success, and no error comes after that.
  It's only tested that success means the repair was saved, that a failure leaves the file as it was,
  and that the right files are checked for overwriting.
- **Files that change.** Each time rows are read from an export, it's checked for changes before they're
  used. That the check notices a change is only tested.
- **Patterns.** Two times count as shifted exactly when they're whole quarters of an hour apart, and
  under a day. A value counts as lost exactly when the warehouse's is missing, and as filled in only if
  the source's was. A column's pattern has the numbers that were counted, and at least two rows. A range
  of days has only days that were each found to be absent, or loaded twice. Finding those days, the
  counting and truncation are only tested.

### What's checked on every run
Before a row is reported, the plain code reads and normalizes it a second time, to confirm what the
difference rests on: the key, each cell that differs, and every cell if either export repeats the key.
It also reads the row's time, if there's a cutoff. The run stops with a panic if it disagrees with the
vector code, or if the row is newer than the cutoff or was filed under another key. A repair's rows are
among those that were checked in this way, but their other cells aren't checked again.

The rows that were read again have to account for the whole difference between the two checksums. If
they don't, the search missed something, and every row is judged instead. It's proved that this only
happens after the search was tried.

Before the vector code normalizes a column, the room that each row has for the result is checked. The
proof about missing values relies on that.

### What's only tested
- Generated tables, in random orders and spellings, are compared with a plain checksum, with simple
  models of the differences, the cutoff and the patterns, and with the report of a plain version of the
  whole comparison (src/plain.tests). That judges rows in its own way, but shares the hash, and the plain
  code that reads CSV, normalizes cells and says whether a time is newer or old.
- Keys that are set aside are tested to leave no trace in the report's summaries and patterns but their
  count, and the days that they keep from being absent. What's said of a day that's absent or was loaded
  twice is compared with all its rows, under `--cutoff` and `--since` too. Texts are cut at every width,
  before and after they're respelled, and so are texts that aren't UTF-8.
- Repairs of generated tables are compared with a plain version's, and applied, after which no
  difference may be found. None may touch a key that agrees or was set aside. A simulation kills the
  run, cuts the power and fails the disk as a repair is saved. Exports are also stopped at any byte.
- With `--since`, generated tables are compared with the model's differences and counts, and the plain
  version's report and repair. Each key that has a recent row has to be reported and repaired as in a run
  without it, and no other key may be. A TIME that's before every row has to change nothing.
- The search is tested to find each key that differs, and to leave only a few rows to be read again.
- The vector code that reads CSV and normalizes cells is compared with a plain version, and so is the
  sharing of a file among the cores. The plain code for CSV, rounding and times is compared with the
  standard library's.
- Other tests use two keys that are filed under the same number, and rows whose hashes are partly equal.
  They also plant a disagreement between the vector code and the plain code, and rewrite an export before
  each file operation of a run.
- Messages and the rules file are tested by examples, and test/large.sh runs two million rows.

## Where things are in src/
| Job | Files |
|-|-|
| The command and its rules | main, rules, periods |
| Reading CSV | inputs, exports, runs, sheets, and the plain cells |
| Normalizing | batches, stretches, the three `_forms` files, form_writer, and the plain values, decimals and times |
| What's kept of each row | readers, digests, checksum, ranks, packed, standings, whole_keys, day_counts |
| Searching and judging | comparison, narrowing, rereading, verdicts, witnesses |
| The report | report, listings, patterns, symptoms, truncation |
| The repair | repairs, outputs |

A module's tests are beside it, and those of the whole command are in src/command/. `stet prove` proves
the claims, and `stet test --scripts` runs the tests. NOTES.md has the rules that must always hold, and
the details that this page leaves out.
