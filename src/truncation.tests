// These tests generate their texts. symptoms.tests has examples.
import random

fn widths(original: [u8], loaded: [u8], rules: TextRules) -> List<(Unit, Size)> {
  var found = List<(Unit, Size)>()
  each_width(original, loaded, rules, (unit, width) => found.push((unit, width)))
  found
}

// What a field of that width may keep. One of bytes may drop a character that doesn't fit whole.
fn cut_to(text: Str, unit: Unit, width: Size) -> List<List<u8>> {
  if unit is :bytes {
    return [text.bytes.first_items(width), text.first_bytes(width).bytes]
  }

  [text.char_list().first_items(width).map(char => "{char}").join("").into_bytes()]
}

// Ways to write a text that are the same under the rules.
fn spellings(text: Str, rules: TextRules) -> List<Text> {
  var all: List<Text> = [text]
  if rules.trim {
    all += ["{text.trim()}", " {text}", "{text}{" ".repeat(20)}"]
  }

  if rules.fold_case { all += all.map(one => unicode.upper(one)) }
  if rules.nfc {
    all += all.flat_map(one => [unicode.nfc(one), unicode.nfd(one)])
  }

  all
}

fn any_text(edit rng: random.Rng) -> Text {
  pieces = ["a", "B", " ", " ", "\t", "\u{0}", "é", "ß", "\u{212a}", "\u{301}"]
  kinds = 1 + rng.below(pieces.size)
  var text = ""
  for _ in 0..rng.below(12) { text.add(pieces[rng.below(kinds)]) }
  text
}

test "a cut at any width is found, however the rest is spelled" (
  seed: Int,
  rules: TextRules,
  unit: Unit,
) {
  var rng = random.new(seed)
  original = any_text(edit rng)
  whole = values.normalize(original.bytes, :text(rules))
  for width in 1..original.size {
    for kept in cut_to(original, unit, width) {
      if kept.trim().is_empty() or values.normalize(kept[..], :text(rules)) == whole { continue }

      expect widths(original, kept, rules).has((unit, width))
      for loaded in spellings(kept.utf8() else continue, rules) {
        expect widths(original, loaded, rules).has((unit, width))
      }
    }
  }
}

test "a cut at any width is found if the load respelled the text before it cut it" (
  seed: Int,
  rules: TextRules,
  unit: Unit,
) {
  letters = ["a", " ", "ß", "ﬃ", "և", "é", "e\u{301}", "e\u{323}\u{302}", "q\u{301}"]
  var rng = random.new(seed), original = ""
  for _ in 0..1 + rng.below(8) { original.add(letters[rng.below(letters.size)]) }

  var respelled: List<Text> = [original]
  if rules.fold_case {
    respelled += [unicode.upper(original), unicode.fold_full(original)]
  }

  if rules.nfc { respelled += respelled.map(text => unicode.nfc(text)) }
  whole = values.normalize(original.bytes, :text(rules))
  for text in respelled {
    for width in 1..text.size {
      // Text that isn't UTF-8 is compared by its bytes, so these cuts keep characters whole.
      loaded = cut_to(text, unit, width).pop() else panic("there's always a way to cut")
      if loaded.trim().is_empty() or values.normalize(loaded[..], :text(rules)) == whole {
        continue
      }

      expect widths(original, loaded, rules).has((unit, width))
    }
  }
}

// The sizes of the starts of `text` that have this normal form.
fn ends_with_form(text: Str, form: [u8], kind: Kind) -> List<Int> {
  List
    .filled_by(text.size + 1, end => end)
    .filter(end => values.normalize(text.bytes[..end], kind) == form)
}

// Tries every width, on the source's value as it is and with its start as the warehouse spells it.
// If it has no such start until it's folded, there's only the warehouse's spelling.
fn plain_widths(original: Str, loaded: [u8], rules: TextRules) -> Set<(Unit, Size)> {
  kind = Kind.text(rules)
  form = values.normalize(loaded, kind)
  must_fold = rules.fold_case
    and loaded.utf8() is not none
    and ends_with_form(original, form, kind).is_empty()
  whole: Text = if must_fold { unicode.fold_full(original) } else { original }
  ends = ends_with_form(whole, form, kind)
  var found = Set<(Unit, Size)>()
  if ends.is_empty() or ends.has(0) or ends.has(whole.size) { return found }

  unpadded = if rules.trim { loaded.trim_end() } else { loaded }
  (ending, lost) = (loaded[unpadded.size..], whole.bytes[ends[0]..])
  for start in [if must_fold { unpadded } else { whole.bytes[..ends[0]] }, unpadded] {
    shortest = start.size + if lost.starts_with(ending) { ending.size } else { 0 }
    var ways = Unit.all.map(unit => (unit, concat([start, lost]).utf8_lossy()))
    if rules.nfc and lost.utf8() is some(rest) {
      ways.push((:bytes, concat([start, unicode.nfc(rest)]).utf8_lossy()))
    }

    for (unit, text) in ways {
      for width in 1..text.size {
        does_fit = cut_to(text, unit, width)
          .any(kept => kept.size >= shortest and values.normalize(kept[..], kind) == form)
        if does_fit { found.add((unit, width)) }
      }
    }
  }

  found
}

test "the widths are those of the plain version, which tries every width" (
  seed: Int,
  rules: TextRules,
) {
  var rng = random.new(seed)
  original = any_text(edit rng)
  for size in 0..=original.size {
    cut = original.bytes[..size]
    var versions: List<List<u8>> = [
      cut,
      cut.upper_ascii(),
      cut.trim(),
      concat([cut, " "]),
      concat([cut, "k"]),
      concat([cut, "S"]),
    ]
    if cut.utf8() is some(text) {
      versions += spellings(text, rules).map(one => copy one.bytes)
    }

    for loaded in versions {
      (found, expected) = (widths(original, loaded, rules), plain_widths(original, loaded, rules))
      expect Set.of(found) == expected and found.size == expected.size
    }
  }
}

fn as_ascii(text: [u8]) -> List<u8> {
  text.map(byte => if byte < 0x80 { byte } else { u8('x') })
}

test "text that isn't UTF-8 is cut at the same widths as ASCII of its size" (
  seed: Int,
  rules: TextRules,
) {
  // Some runs of these would be UTF-8 by themselves.
  bytes: List<u8> = ['a', 'B', ' ', 0xa3, 0xa9, 0xc3, 0xe9]
  var rng = random.new(seed), original = List<u8>()
  while original.size < 8 or original.utf8() is not none {
    original.push(bytes[rng.below(bytes.size)])
  }

  for width in 0..=original.size {
    kept = original[..width]
    for loaded in [copy kept, kept.upper_ascii(), concat([kept, " "])] {
      expect widths(original, loaded, rules) == widths(as_ascii(original), as_ascii(loaded), rules)
    }
  }
}
