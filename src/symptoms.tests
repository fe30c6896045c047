const exact = Kind.text(values.TextRules {})
const loose = Kind.text(values.TextRules { trim: true, fold_case: true })

fn changed(source: [u8], warehouse: [u8], kind: Kind) -> List<Symptom> {
  explain(source, warehouse, kind)
}

test "a cut fits each width that would give the warehouse's value" {
  expect changed("Annabel", "Anna", exact) == [:cut(:characters, 4), :cut(:bytes, 4)]
  expect changed("Zoë Lee", "ZOË", Kind.text(values.TextRules { fold_case: true }))
    == [:cut(:characters, 3), :cut(:bytes, 4)]
  expect changed("Zoë", "Zo", exact) == [:cut(:characters, 2), :cut(:bytes, 2), :cut(:bytes, 3)]
  expect changed("Zoë", ['Z', 'o', 0xc3], exact) == [:cut(:bytes, 3)]
  expect changed("Ann Lee", "ann", loose).has(:cut(:characters, 4))
  expect not changed("Ann Lee", "Ann", exact).has(:cut(:characters, 4))
}

test "a cut is found even if the load also respelled the value, as its rules allow" {
  kind = Kind.text(values.TextRules { trim: true, fold_case: true, nfc: true })
  (original, loaded) = each(
    (" Annabel", "Anna"),
    ("Annabel", "Anna    "),
    ("Zoe\u{308}lle", "Zoël"),
    ("Maßstab", "MASS"),
  )

  expect changed(original, loaded, kind).has(:cut(:characters, 4))
}

test "a text that's emptied, misspelled, recased or lengthened wasn't cut" {
  expect changed("Annabel", each("", "Anne", "anna", "Annabelle"), exact).is_empty()
}

test "a letter is only cut in two, or joined to its accent, as the rules allow" {
  folded = Kind.text(values.TextRules { fold_case: true })
  joined = Kind.text(values.TextRules { nfc: true })
  expect changed("Süß", "SÜS", folded) == [:cut(:characters, 3), :cut(:bytes, 4)]
  expect changed("Süß", "Süs", joined).is_empty()
  expect changed("Rene\u{301}e", "Ren", joined).has(:cut(:bytes, 4))
  expect not changed("Rene\u{301}e", "Ren", folded).has(:cut(:bytes, 4))
  expect changed("José", "Jose", Kind.text(values.TextRules { fold_case: true, nfc: true }))
    .is_empty()
}

test "an accent is joined to the rest of a letter that was cut in two" {
  kind = Kind.text(values.TextRules { fold_case: true, nfc: true })
  expect changed("aß\u{301}", "AS", kind)
    == [:cut(:characters, 2), :cut(:bytes, 2), :cut(:bytes, 3)]
}

test "missing values that were filled in are noticed, and so are values that were dropped" {
  expect explain(none, "0.00".bytes, :decimal(none)) == [:missing_became_zero]
  expect explain(none, "".bytes, exact) == [:missing_became_empty]
  expect explain("".bytes, none, exact) == [:became_missing]
  expect explain(none, "1".bytes, :decimal(none)).is_empty()
}

test "only a shift that a time zone could cause counts" {
  noon = "2027-01-06 12:00:00"
  expect changed(noon, "2027-01-06 06:30:00", :time) == [:shifted(-19_800)]
  expect changed(noon, each("2027-01-06 12:01:00", "2027-01-07 12:00:00", "never"), :time)
    .is_empty()
}
