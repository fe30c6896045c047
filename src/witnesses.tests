import ./comparison { Task }
import ./samples

// This plants a slip. No rules file may have a marker in quotes, and the vector code overlooks one
// where the plain code doesn't, so the two disagree about the cell "slip".
fn count_differences(ours: Str, theirs: Str) -> Int {
  var declared = samples.order_rules()
  declared.source.missing.push(`"slip"`)
  source = samples.export_of(ours.words().map(row => "{row}"), declared)
  warehouse = samples.export_of(theirs.words().map(row => "{row}"), declared)
  Task { source, warehouse, rules: declared }.compare(page => page.differences.size).pages.sum()
}

test "a difference that rests on a slip of the vector code is never reported" {
  (faulty, other) = each(
    (`"slip",1,1,,`, `,1,1,,`),                    // The key seems to be on one side only.
    (`a,1,1,"slip",`, `a,1,1,,`),                  // A column seems to be altered.
    (`a,1,1,"slip",`, `a,1,2,,`),                  // So does one after a column that really is.
    (`a,1,1,"slip", a,1,1,slip,`, `a,1,1,slip,`),  // The wrong row of a key seems to be left over.
  )

  (ours, theirs) = each((faulty, other), (other, faulty))
  expect count_differences(ours.replace(`"`, ""), theirs.replace(`"`, "")) > 0
  samples.expect_panic("different forms", () => { _ = count_differences(ours, theirs) })
}
