# Notes

## Open questions about the spec
- **Which rows does the cutoff protect?** A row that was updated after the cutoff still has its old
  version in the warehouse, and that version isn't newer than the cutoff. So a key is set aside in
  both exports if any of its rows, in either export, is newer. The price is that a wrong time in the
  warehouse can hide a difference, so the report counts the rows that it set aside.
- **Is a row with a missing time newer than the cutoff?** It's taken not to be, and is compared.
- **What about a row that was deleted from the source after the cutoff?** Nothing in the exports
  says when it went, so it's reported as an extra row of the warehouse.
- **The spec names missing, doubled and altered rows.** A warehouse row whose key the source lacks is
  none of those, and is reported as a fourth kind, "extra".

## Rules that must always hold
1. The checksums are the ones that the plain version gives, whatever order the rows are in.
2. A missing value is never taken for zero or for empty text.
3. Every difference that's reported is really there in the rows of the two exports.
4. A row that's newer than the cutoff is never blamed, and nor is its older version.
5. No difference is passed over: we're told that the copies agree only if they do, under our rules.
6. An export that can't be read in full gives an error, and never a verdict.
