# Notes

## Open questions about the spec
None.

## Rules that must always hold
1. The checksums are the ones that the plain version gives, whatever order the rows are in.
2. A missing value is never taken for zero or for empty text.
3. Every difference that's reported is really there in the rows of the two exports.
4. A row that's newer than the cutoff is never blamed, and nor is its older version.
5. No difference is passed over: we're told that the copies agree only if they do, under our rules.
   With `--since`, that holds for each key that has any recent row, which is blamed and repaired just
   as without it. So a `--since` that's before every row changes nothing in the report or the repair.
6. An export that can't be read in full gives an error, and never a verdict.
7. A comparison exits with 0 only if no difference was found, and either a row was compared or neither
   export has any.
8. Each row of an export is counted once: as compared, set aside or left out.
9. What's said of a day is true of its rows, and of each day in a run of days.
   - A day is absent if the warehouse has no row from it, not even one that's set aside or left out,
     and at least one of its source rows is missing. The others may be there with another date or
     none, as older versions would be, and then the report says so.
   - A day was loaded twice only if each of its compared source rows is listed as doubled by a spare,
     exact copy: a warehouse row that equals it in every declared column, under the rules. A row that
     has both an exact copy and other versions counts, once. Neither export may have a row from that
     day that's left out, but rows that are set aside don't matter.
10. If a repair's `delete` rows are removed from the warehouse and its `insert` rows are added, a run
    with the same source, rules, cutoff and `--since` finds no difference.
11. A repair never touches a key that agrees or was set aside.
12. No repair changes a row if either export is incomplete, which means that it lacks its last line
    feed, even if that line is the header or ends with CR.
13. A repair that's refused, or can't be finished, leaves its file as it was. With `--repair`, a run
    exits with 0 or 1 only if the repair was written. It counts as written once it has replaced the
    file, even if the disk then fails as the folder is synced, and a line on standard error then says
    that a power cut could undo it. If the disk fails again, so that the run can't see which repair the
    file has, it says that and exits with 2.

## Other rules
### Reading the exports
- A heading that the rules neither declare nor ignore is an error, and so is a rule that would do
  nothing, such as `places` on text. But an ignored column needn't be there.
- CSV has to follow RFC 4180, with LF or CR LF. A byte-order mark is skipped. So is a blank line after
  the header, unless the export has one column, where it's a row.
- A decimal or a time that can't be read, such as `n/a` or ` 5`, equals only the same bytes, and the
  report counts such cells in the rows that it compared. But with `--cutoff` or `--since`, one in the
  cutoff's column is an error.
- A decimal's exponent has to fit in 32 bits. A time has at most nine digits after its point, and no
  leap second.
- `trim` removes spaces, tabs, line feeds, carriage returns and form feeds, but not vertical tabs.
- Text that isn't UTF-8 is compared by its bytes, and only its ASCII letters are folded.

### `--cutoff` and `--since`
- A row whose time is missing isn't newer than the cutoff, and so is compared unless its key is set aside.
- A bare date equals its midnight. For the cutoff it counts as its last moment, since the row may be
  that new. `--cutoff` itself needs a time of day, and a row at exactly that time is compared.
- An old row whose key is set aside counts as set aside, and not as left out.
- If neither option can be used, the error names `--since`.
- The checksums cover the rows that were compared, and not those that were set aside or left out.

### Differences
- A key may have missing values, and the source may repeat one. Equal rows are matched first, the
  rest are paired as altered, and those left over are missing, doubled or extra. So a stale version
  that's beside the right one is "doubled", and is shown with the columns that differ. If the
  source repeats a whole row, its doubles are shown beside each of those source rows in turn.
- The unmatched rows of a repeated key are paired in the order of their values, and not by likeness.
- Each kind of difference is listed in the order of the keys, with values as the exports spell them.

### Patterns
- A pattern needs at least two rows, and its numbers count the rows that were compared.
- Text outside the key is truncated if, under its rules, the warehouse's value is a start of the
  source's, and isn't empty. A decimal or a time that lost digits is just altered, and a key that was
  cut gives missing and extra rows.
- The width may be counted in either export's spelling. If the source's value isn't UTF-8, each byte of
  either value is one character.
- With `fold_case`, a cut inside a letter that folds to several, such as ß, counts at the warehouse's
  width. Any other letter that only lost its joined accent, as é does in becoming e, wasn't cut.
- A width in bytes fits if the next character would have overflowed it. With `nfc`, it also fits if that
  character would have once Unicode's NFC had joined its accents to it.
- A missing value that became all spaces counts toward "empty instead of missing".
- A column gets at most one width of truncation and one shift, the ones that explain the most rows. A
  shift is whole quarters of an hour, under a day, and explains at least half of that column's
  differences.

### Repairs
- A repair has `repair_action` and then the declared columns, in the warehouse's order. Its lines end
  with LF, and it has no byte-order mark.
- A repair's keys are in order, and a key's lines of one action are in their export's order.
- A missing value is written as the warehouse's first marker. Any other cell, even a heading or an
  action, is quoted just if it's empty, equals one of the warehouse's markers, or holds the separator,
  a quote, CR or LF.
- The first missing value that has no marker is the first that the repair would have written. Its
  column is named as in the rules, and also by its heading in the warehouse if that's different.
- The report is printed before the repair is saved, so a report that can't be printed leaves the file
  as it was.
