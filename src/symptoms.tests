import random
import unicode

const exact = Kind.text(values.TextRules {})
const loose = Kind.text(values.TextRules { trim: true, fold_case: true })

fn changed(source: [u8], warehouse: [u8], kind: Kind) -> List<Symptom> {
  explain(source, warehouse, kind)
}

test "a cut fits each width that would give the warehouse's value" {
  expect changed("Annabel", "Anna", exact) == [:cut(:characters, 4), :cut(:bytes, 4)]
  expect changed("Zoë Lee", "ZOË", Kind.text(values.TextRules { fold_case: true }))
    == [:cut(:characters, 3), :cut(:bytes, 4)]
  expect changed("Zoë", "Zo", exact) == [:cut(:characters, 2), :cut(:bytes, 2), :cut(:bytes, 3)]
  expect changed("Zoë", ['Z', 'o', 0xc3], exact) == [:cut(:bytes, 3)]
  expect changed("Ann Lee", "ann", loose).has(:cut(:characters, 4))
  expect not changed("Ann Lee", "Ann", exact).has(:cut(:characters, 4))
}

test "a cut is found even if the load also respelled the value, as its rules allow" {
  kind = Kind.text(values.TextRules { trim: true, fold_case: true, nfc: true })
  (original, loaded) = each(
    (" Annabel", "Anna"),
    ("Annabel", "Anna    "),
    ("Zoe\u{308}lle", "Zoël"),
    ("Maßstab", "MASS"),
  )

  expect changed(original, loaded, kind).has(:cut(:characters, 4))
}

test "a text that's emptied, misspelled, recased or lengthened wasn't cut" {
  expect changed("Annabel", each("", "Anne", "anna", "Annabelle"), exact).is_empty()
}

test "a letter is only cut in two, or joined to its accent, as the rules allow" {
  folded = Kind.text(values.TextRules { fold_case: true })
  joined = Kind.text(values.TextRules { nfc: true })
  expect changed("Süß", "SÜS", folded) == [:cut(:characters, 3), :cut(:bytes, 4)]
  expect changed("Süß", "Süs", joined).is_empty()
  expect changed("Rene\u{301}e", "Ren", joined).has(:cut(:bytes, 4))
  expect not changed("Rene\u{301}e", "Ren", folded).has(:cut(:bytes, 4))
  expect changed("José", "Jose", Kind.text(values.TextRules { fold_case: true, nfc: true }))
    .is_empty()
}

test "an accent is joined to the rest of a letter that was cut in two" {
  kind = Kind.text(values.TextRules { fold_case: true, nfc: true })
  expect changed("aß\u{301}", "AS", kind)
    == [:cut(:characters, 2), :cut(:bytes, 2), :cut(:bytes, 3)]
}

test "missing values that were filled in are noticed, and so are values that were dropped" {
  expect explain(none, "0.00".bytes, :decimal(none)) == [:missing_became_zero]
  expect explain(none, "".bytes, exact) == [:missing_became_empty]
  expect explain("".bytes, none, exact) == [:became_missing]
  expect explain(none, "1".bytes, :decimal(none)).is_empty()
}

test "only a shift that a time zone could cause counts" {
  noon = "2027-01-06 12:00:00"
  expect changed(noon, "2027-01-06 06:30:00", :time) == [:shifted(-19_800)]
  expect changed(noon, each("2027-01-06 12:01:00", "2027-01-07 12:00:00", "never"), :time)
    .is_empty()
}

// What a field of that width may keep. One of bytes may drop a character that doesn't fit whole.
fn cut_to(text: Str, unit: Unit, width: Size) -> List<List<u8>> {
  if unit is :bytes {
    return [text.bytes.first_items(width), text.first_bytes(width).bytes]
  }

  [text.char_list().first_items(width).map(char => "{char}").join("").into_bytes()]
}

// Ways to write a text that are the same under the rules.
fn spellings(text: Str, rules: values.TextRules) -> List<Text> {
  var all: List<Text> = [text]
  if rules.trim {
    all += ["{text.trim()}", " {text}", "{text}{" ".repeat(20)}"]
  }

  if rules.fold_case { all += all.map(one => unicode.upper(one)) }
  if rules.nfc {
    all += all.flat_map(one => [unicode.nfc(one), unicode.nfd(one)])
  }

  all
}

fn any_text(edit rng: random.Rng) -> Text {
  pieces = ["a", "B", " ", " ", "\t", "\u{0}", "é", "ß", "\u{212a}", "\u{301}"]
  kinds = 1 + rng.below(pieces.size)
  var text = ""
  for _ in 0..rng.below(12) { text.add(pieces[rng.below(kinds)]) }
  text
}

test "a cut at any width is found, however the rest is spelled" (
  seed: Int,
  rules: values.TextRules,
  unit: Unit,
) {
  var rng = random.new(seed)
  original = any_text(edit rng)
  whole = values.normalize(original.bytes, :text(rules))
  for width in 1..original.size {
    for kept in cut_to(original, unit, width) {
      if kept.trim().is_empty() or values.normalize(kept[..], :text(rules)) == whole { continue }

      expect cuts(original, kept, rules).has(:cut(unit, width))
      for loaded in spellings(kept.utf8() else continue, rules) {
        expect cuts(original, loaded, rules).has(:cut(unit, width))
      }
    }
  }
}

test "a cut at any width is found if the load respelled the text before it cut it" (
  seed: Int,
  rules: values.TextRules,
  unit: Unit,
) {
  letters = ["a", " ", "ß", "ﬃ", "և", "é", "e\u{301}", "e\u{323}\u{302}", "q\u{301}"]
  var rng = random.new(seed), original = ""
  for _ in 0..1 + rng.below(8) { original.add(letters[rng.below(letters.size)]) }

  var respelled: List<Text> = [original]
  if rules.fold_case {
    respelled += [unicode.upper(original), unicode.fold_full(original)]
  }

  if rules.nfc { respelled += respelled.map(text => unicode.nfc(text)) }
  whole = values.normalize(original.bytes, :text(rules))
  for text in respelled {
    for width in 1..text.size {
      // Text that isn't UTF-8 is compared by its bytes, so these cuts keep characters whole.
      loaded = cut_to(text, unit, width).pop() else panic("there's always a way to cut")
      if loaded.trim().is_empty() or values.normalize(loaded[..], :text(rules)) == whole {
        continue
      }

      expect cuts(original, loaded, rules).has(:cut(unit, width))
    }
  }
}

// The sizes of the starts of `text` that have this normal form.
fn ends_with_form(text: Str, form: [u8], kind: Kind) -> List<Int> {
  List
    .filled_by(text.size + 1, end => end)
    .filter(end => values.normalize(text.bytes[..end], kind) == form)
}

// Tries every width, on the source's value as it is and with its start as the warehouse spells it.
// If it has no such start until it's folded, there's only the warehouse's spelling.
fn plain_cuts(original: Str, loaded: [u8], rules: values.TextRules) -> Set<Symptom> {
  kind = Kind.text(rules)
  form = values.normalize(loaded, kind)
  must_fold = rules.fold_case
    and loaded.utf8() is not none
    and ends_with_form(original, form, kind).is_empty()
  whole: Text = if must_fold { unicode.fold_full(original) } else { original }
  ends = ends_with_form(whole, form, kind)
  var found = Set<Symptom>()
  if ends.is_empty() or ends.has(0) or ends.has(whole.size) { return found }

  unpadded = if rules.trim { loaded.trim_end() } else { loaded }
  (ending, lost) = (loaded[unpadded.size..], whole.bytes[ends[0]..])
  for start in [if must_fold { unpadded } else { whole.bytes[..ends[0]] }, unpadded] {
    shortest = start.size + if lost.starts_with(ending) { ending.size } else { 0 }
    var ways = Unit.all.map(unit => (unit, concat([start, lost]).utf8_lossy()))
    if rules.nfc and lost.utf8() is some(rest) {
      ways.push((:bytes, concat([start, unicode.nfc(rest)]).utf8_lossy()))
    }

    for (unit, text) in ways {
      for width in 1..text.size {
        does_fit = cut_to(text, unit, width)
          .any(kept => kept.size >= shortest and values.normalize(kept[..], kind) == form)
        if does_fit { found.add(:cut(unit, width)) }
      }
    }
  }

  found
}

test "cuts are those of the plain version, which tries every width" (
  seed: Int,
  rules: values.TextRules,
) {
  var rng = random.new(seed)
  original = any_text(edit rng)
  for size in 0..=original.size {
    cut = original.bytes[..size]
    var versions: List<List<u8>> = [
      cut,
      cut.upper_ascii(),
      cut.trim(),
      concat([cut, " "]),
      concat([cut, "k"]),
      concat([cut, "S"]),
    ]
    if cut.utf8() is some(text) {
      versions += spellings(text, rules).map(one => copy one.bytes)
    }

    for loaded in versions {
      (found, expected) = (cuts(original, loaded, rules), plain_cuts(original, loaded, rules))
      expect Set.of(found) == expected and found.size == expected.size
    }
  }
}

fn as_ascii(text: [u8]) -> List<u8> {
  text.map(byte => if byte < 0x80 { byte } else { u8('x') })
}

test "text that isn't UTF-8 is cut at the same widths as ASCII of its size" (
  seed: Int,
  rules: values.TextRules,
) {
  // Some runs of these would be UTF-8 by themselves.
  bytes: List<u8> = ['a', 'B', ' ', 0xa3, 0xa9, 0xc3, 0xe9]
  var rng = random.new(seed), original = List<u8>()
  while original.size < 8 or original.utf8() is not none {
    original.push(bytes[rng.below(bytes.size)])
  }

  for width in 0..=original.size {
    kept = original[..width]
    for loaded in [copy kept, kept.upper_ascii(), concat([kept, " "])] {
      expect cuts(original, loaded, rules) == cuts(as_ascii(original), as_ascii(loaded), rules)
    }
  }
}
