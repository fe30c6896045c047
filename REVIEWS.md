# Reviews

## 2027-01-08, of 050076f
One small bug, in a pattern's width. No wrong verdict, list of differences or repair was found, and
no panic.

### What was tried
- About 3,800 generated pairs of exports, against a separate model written in Python. They mixed odd
  decimals, times and text, repeated and missing keys, separators, markers, blank lines, CSV inside
  cells, and rows a nanosecond from `--cutoff` and `--since`. Exit codes, counts, line numbers and the
  repairs' rows all matched, and each day that a pattern named fitted the compared rows.
- README.md's four nights, a 4.9 GB export against a pipe, three million differing rows under six kinds
  of key, 1,600 columns, and 50 MB cells. The slowest took 22 s.
- Exports that were cut, added to, rewritten, replaced or removed during a run, pipes that stalled for
  five minutes, and a repair piped back in. Repairs through a link, past a limit on file size, from two
  runs at once, and from runs that were killed.
- Not tried: README.md's SQL on a real database, and a processor without AVX-512.

### Bugs
1. **A truncated field's width is wrong for some Latin-1 text.** `\243` is Latin-1's pound sign.

       echo '{"key":["k"],"columns":[{"name":"k","kind":"decimal"},{"name":"v","kind":"text"}]}' > r.json
       printf 'k,v\n1,\243100 voucher\n2,\243250 voucher\n' > s.csv
       printf 'k,v\n1,\243100 vou\n2,\243250 vou\n' > w.csv
       tmp/main s.csv w.csv --rules r.json

   The width is 8, since `£100 vou` has 8 characters and 8 bytes, and NOTES.md allows text that isn't
   UTF-8. The program says `v is truncated to 7 characters, in 2 of the 2 rows where it differs`. With
   `\351` (é) in place of `\243`, it says 8. The verdict and the listed rows are right.

### For the owner to decide
Each of these was seen, and follows the rules as they're written, but could hurt. The worst is first.

1. **A source that's cut off gets a repair that destroys good rows.** The warehouse has Ann, Bobby and
   Cy, and the source stops at `2,2027-01-06,Bo`, with no line feed. The run exits with 1, and its repair
   changes Bobby to Bo and deletes Cy. `--max-repairs` doesn't catch a cut near the end. Without it, a
   source that has only its header gets every row deleted. Should a repair need a last line feed, or an
   expected count of rows?
2. **`--since` misses a delete that this week's load failed to make.** The source has just key 1, and
   the warehouse also has key 2, last changed on 2026-03-01. With `--since 2027-01-05T00:00:00Z`, the run
   says `The recent rows agree.` and exits with 0, even if key 2 was deleted yesterday. Neither README.md's
   limits nor NOTES.md mentions this.
3. **`--since` misses an old version that's left beside the new one.** Both have `1,2027-01-06,b`, and
   the warehouse also has `1,2026-03-01,a`. The run exits with 0. It's NOTES.md's second question.
4. **One newer row can hide a key's differences, with exit code 0.** The warehouse's `2,9999-12-31,WRONG`
   is set aside every night. And rows whose key is missing all share one key, so if one of them is newer
   than the cutoff, the warehouse can lack all the others. Only the count of rows set aside shows it.
5. **A day can be called absent though the warehouse has rows from it.** With `--since` at noon, the
   morning's row loaded and the afternoon's two missing, the report says `2027-01-05 is absent: the
   warehouse has none of its 2 rows`. Loading that day again would double the morning's row. The same
   happens with just `--cutoff`, if the warehouse's row is set aside, which README.md's limits don't say.
6. **A row that was deleted after the cutoff is called extra,** so a good load can fail the job.

A run that's stopped by SIGTERM as it saves can also leave a hidden `.NAME.….saving~` file beside the
repair. The old repair was intact, and the hidden file was gone after later runs had saved theirs.
