# Notes

## Open questions about the spec
- **Which rows does the cutoff protect?** A row that was updated after the cutoff still has its old
  version in the warehouse, and that version isn't newer than the cutoff. So a key is set aside in
  both exports if any of its rows, in either export, is newer. The price is that a wrong time in the
  warehouse can hide a difference, so the report counts the rows that it set aside.
- **Is a row with a missing time newer than the cutoff?** It's taken not to be, and is compared.
- **What about a row that was deleted from the source after the cutoff?** Nothing in the exports
  says when it went, so it's reported as an extra row of the warehouse.
- **The spec names missing, doubled and altered rows.** A warehouse row whose key the source lacks is
  none of those, and is reported as a fourth kind, "extra".
- **Should a run that compared nothing pass?** If every key is set aside, as with a cutoff in the wrong
  year, the verdict says so but the exit code is 0. It could be 2, for a job that only reads the code.
- **Can an export be trusted to be whole?** One that stops early, as when a pipe's writer dies, looks
  finished if its last row has all its cells, and the rows that it lost are reported as differences.
  Telling would take a row count or a trailer in the exports.
- **Can an export be rewritten during a run, keeping its size and time?** It's assumed not. A write
  through a memory mapping does that, and a mix of two versions may then be said to agree. Only reading
  each export twice, or copying it first, would guard against it.
- **Which fields can be "truncated"?** Only text outside the key gets that pattern. A decimal or a time
  that lost digits is just altered, and a key that was cut gives missing and extra rows.
- **Was a day "loaded twice" if its doubles are older versions?** It's reported so, though the cause may
  be a load that appends where it should replace. The pattern could ask for exact copies.
- **How should the rows of a repeated key be paired?** Those that have no equal are paired in the order
  of their values, and not by likeness, so more columns may be shown as altered than really were.

## Rules that must always hold
1. The checksums are the ones that the plain version gives, whatever order the rows are in.
2. A missing value is never taken for zero or for empty text.
3. Every difference that's reported is really there in the rows of the two exports.
4. A row that's newer than the cutoff is never blamed, and nor is its older version.
5. No difference is passed over: we're told that the copies agree only if they do, under our rules.
6. An export that can't be read in full gives an error, and never a verdict.

## Other rules
- A heading that the rules neither declare nor ignore is an error, and so is a rule that would do
  nothing, such as `places` on text. But an ignored column needn't be there.
- CSV has to follow RFC 4180, with LF or CR LF. A byte-order mark is skipped. So is a blank line after
  the header, unless the export has one column, where it's a row.
- An export has to stay as it is during a run, since its suspect rows are read twice. If a file's size
  or time changes while it's still needed, that's an error.
- A decimal or a time that can't be read, such as `n/a` or ` 5`, equals only the same bytes, and the
  report counts such cells in the rows that it compared. But with `--cutoff`, one in the cutoff's
  column is an error.
- A decimal's exponent has to fit in 32 bits. A time has at most nine digits after its point, and no
  leap second.
- `trim` removes spaces, tabs, line feeds, carriage returns and form feeds, but not vertical tabs.
- Text that isn't UTF-8 is compared by its bytes, and only its ASCII letters are folded.
- A bare date equals its midnight. For the cutoff it counts as its last moment, since the row may be
  that new. `--cutoff` itself needs a time of day, and a row at exactly that time is compared.
- The checksums cover the rows that were compared, and not those that were set aside.
- A key may have missing values, and the source may repeat one. Equal rows are matched first, the
  rest are paired as altered, and those left over are missing, doubled or extra. So a stale version
  that's beside the right one is "doubled", and is shown with the columns that differ. If the
  source repeats a whole row, its doubles are shown beside each of those source rows in turn.
- Each kind of difference is listed in the order of the keys, with values as the exports spell them.
- A pattern needs at least two rows, and is only about the rows that were compared. A day is absent if
  the warehouse has no row from it, and at least one of its source rows is missing. The others may be
  there with another date or none, as older versions would be, and then the report says so. A day was
  loaded twice if each of its source rows is doubled.
- Text is truncated if, under its rules, the warehouse's value is a start of the source's, and isn't
  empty. The width may be counted in either export's spelling.
- A missing value that became all spaces counts toward "empty instead of missing".
- A column gets at most one width of truncation and one shift, the ones that explain the most rows. A
  shift is whole quarters of an hour, under a day, and explains at least half of that column's
  differences.
