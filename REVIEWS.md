# Reviews

## 2027-01-08, of 050076f
One small bug, in a pattern's width. No wrong verdict, list of differences or repair was found, and
no panic.

### What was tried
- About 3,800 generated pairs of exports, against a separate model written in Python. They mixed odd
  decimals, times and text, repeated and missing keys, separators, markers, blank lines, CSV inside
  cells, and rows a nanosecond from `--cutoff` and `--since`. Exit codes, counts, line numbers and the
  repairs' rows all matched, and each day that a pattern named fitted the compared rows.
- README.md's four nights, a 4.9 GB export against a pipe, three million differing rows under six kinds
  of key, 1,600 columns, and 50 MB cells. The slowest took 22 s.
- Exports that were cut, added to, rewritten, replaced or removed during a run, pipes that stalled for
  five minutes, and a repair piped back in. Repairs through a link, past a limit on file size, from two
  runs at once, and from runs that were killed.
- Not tried: README.md's SQL on a real database, and a processor without AVX-512.

### Bugs
1. **A truncated field's width is wrong for some Latin-1 text.** `\243` is Latin-1's pound sign.

       echo '{"key":["k"],"columns":[{"name":"k","kind":"decimal"},{"name":"v","kind":"text"}]}' > r.json
       printf 'k,v\n1,\243100 voucher\n2,\243250 voucher\n' > s.csv
       printf 'k,v\n1,\243100 vou\n2,\243250 vou\n' > w.csv
       tmp/main s.csv w.csv --rules r.json

   The width is 8, since `£100 vou` has 8 characters and 8 bytes, and NOTES.md allows text that isn't
   UTF-8. The program says `v is truncated to 7 characters, in 2 of the 2 rows where it differs`. With
   `\351` (é) in place of `\243`, it says 8. The verdict and the listed rows are right.

### For the owner to decide
Each of these was seen, and follows the rules as they're written, but could hurt. The worst is first.

1. **A source that's cut off gets a repair that destroys good rows.** The warehouse has Ann, Bobby and
   Cy, and the source stops at `2,2027-01-06,Bo`, with no line feed. The run exits with 1, and its repair
   changes Bobby to Bo and deletes Cy. `--max-repairs` doesn't catch a cut near the end. Without it, a
   source that has only its header gets every row deleted. Should a repair need a last line feed, or an
   expected count of rows?
2. **`--since` misses a delete that this week's load failed to make.** The source has just key 1, and
   the warehouse also has key 2, last changed on 2026-03-01. With `--since 2027-01-05T00:00:00Z`, the run
   says `The recent rows agree.` and exits with 0, even if key 2 was deleted yesterday. Neither README.md's
   limits nor NOTES.md mentions this.
3. **`--since` misses an old version that's left beside the new one.** Both have `1,2027-01-06,b`, and
   the warehouse also has `1,2026-03-01,a`. The run exits with 0. It's NOTES.md's second question.
4. **One newer row can hide a key's differences, with exit code 0.** The warehouse's `2,9999-12-31,WRONG`
   is set aside every night. And rows whose key is missing all share one key, so if one of them is newer
   than the cutoff, the warehouse can lack all the others. Only the count of rows set aside shows it.
5. **A day can be called absent though the warehouse has rows from it.** With `--since` at noon, the
   morning's row loaded and the afternoon's two missing, the report says `2027-01-05 is absent: the
   warehouse has none of its 2 rows`. Loading that day again would double the morning's row. The same
   happens with just `--cutoff`, if the warehouse's row is set aside, which README.md's limits don't say.
6. **A row that was deleted after the cutoff is called extra,** so a good load can fail the job.

A run that's stopped by SIGTERM as it saves can also leave a hidden `.NAME.….saving~` file beside the
repair. The old repair was intact, and the hidden file was gone after later runs had saved theirs.

## 2027-01-08, of 70121b2
A second review of the same code, which looked where the first didn't. One more small bug, again in
the truncation pattern. No panic was found, and no wrong verdict, list of differences or repair, except
through the gaps that are listed below.

### What was tried
- The normalizers, against Python's: every character of Unicode 14 under each mix of text rules, some
  135,000 spellings of decimals under 16 precisions, every date to the year 9999, and damaged times.
  A sample gave the same reports and checksums under valgrind, whose processor lacks AVX-512.
- About 1,600 exports with a quoted line break, blank lines, a flaw or the file's end at each byte
  around the edges of the blocks that are read. Each verdict and line number was right.
- 40 pairs of up to 700,000 rows, with repeated keys, `--cutoff` and `--since`, on 1 to 16 threads. Each
  repair matched a model's byte for byte, and `--max-rows` and `--max-repairs` were right at their edges.
- README.md's DELETE and INSERT in SQLite, on its example and on 1,000 generated tables. No difference
  was left. Also 6,000 loads that cut text at a known width, and every shift of a time.
- Failed reads, writes, syncs and renames, too few descriptors or too little memory, output that
  wasn't read for two minutes, and odd options, file names and rules files.
- Ten million keys that were all set aside or all stale, rows of 600 KB, and 600,000 accents on one
  letter. The slowest took 9 s, and the largest 2.9 GB.
- Not tried: PostgreSQL itself, and so README.md's `\copy` line.

### Bugs
1. **A truncation is missed, or gets the wrong width, if the cut falls in a letter that the exports
   spell differently.**

       echo '{"key":["k"],"columns":[{"name":"k","kind":"decimal"},{"name":"v","kind":"text","fold_case":true,"nfc":true}]}' > r.json
       printf 'k,v\n1,Hauptstraße 5\n2,Schulstraße 9\n' > s.csv
       printf 'k,v\n1,HAUPTSTRAS\n2,SCHULSTRAS\n' > w.csv
       tmp/main s.csv w.csv --rules r.json

   It should say `v is truncated to 10 characters, in 2 of the 2 rows where it differs`. NOTES.md calls
   text truncated if, under its rules, it's a start of the source's, and `hauptstras` is a start of
   `hauptstrasse 5`. The program names no pattern. It does if the source has `ss`, which it takes to
   equal `ß`.

       printf 'k,v\n1,Rene\314\201e\n2,Jose\314\201 Luis\n3,Mari\314\201a\n4,Bobby\n5,Carla\n' > s.csv
       printf 'k,v\n1,Ren\n2,Jos\n3,Mar\n4,Bobb\n5,Carl\n' > w.csv
       tmp/main s.csv w.csv --rules r.json

   Here the warehouse joined each accent to its letter, and kept the letters that fit in 4 bytes. The
   program says `truncated to 3 characters, in 3 of the 5 rows`. If the source's accents are joined
   too, it rightly says `truncated to 4 bytes, in 5 of the 5 rows`. In both cases the verdict and the
   listed rows are right.

### For the owner to decide
Each of these was seen, and follows the rules as they're written, but could hurt. The worst is first.

1. **A repair erases the ignored columns of every row that it replaces.** Applied to the example, it
   lost `loaded_at` in orders 2, 5, 6 and 7, and the repair has no copy of it. README.md only says
   "Ignored columns get their defaults". Should a run warn of that, for data that only the warehouse has?
2. **`--since` misses a late row that this week's load dropped.** The source gains `2,2026-12-30,late`,
   and the warehouse lacks it. With `--since 2027-01-01T00:00:00Z`, the run says `The recent rows agree.`
   A load that picks rows by the same column would drop just such rows.
3. **An export agrees with itself.** If both names lead to one file, as through a wrong link, the run
   says `The copies agree.` and exits with 0, without having seen the warehouse. Should that be refused?
4. **A repair passes on what isn't data.** A source that's joined from two files, each with the header
   `k,t,v`, gets the line `insert,k,t,v`, unless `--cutoff` or `--since` refuses that time. And if the
   rules don't list the source's `\N` as a marker, the repair replaces good missing values with that text.
5. **Applying a repair twice doubles the rows that were missing,** as it did orders 3 and 4. README.md
   says to apply it once, but a job that's retried wouldn't. Its SQL could delete the inserted keys too.
6. **One fixed string in a text cell hides any difference in the columns before it,** even in the key.
   README.md warns of crafted collisions, but this one needs no search, and no knowledge of the other
   cells. With a decimal key, a decimal and a text, `1,100,NOTE` and `1,9000000,NOTE` give `The copies
   agree.` and exit code 0. NOTE isn't UTF-8, and in printf's spelling it's
   `abcdefg\323\010\243\205\210\152\077\044\153\052\355\212\142\121\341\267`.
7. **An export that's rewritten during a run can pass, if its size is the same and its time is put back.**
   A row of the source was changed after it had been read, and the run exited with 0. NOTES.md has that rule.
