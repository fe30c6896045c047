// Ways in which a load commonly damages a value.
import unicode
import ./times { seconds_per_day }
import ./values { Kind, Tag }

pub type Unit = characters | bytes

pub type Symptom =
  | cut(Unit, width: Size)
  | missing_became_zero
  | missing_became_empty
  | became_missing
  | shifted(seconds: Int)

// Time zones are whole quarters of an hour apart, and less than a day.
const zone_step = 900

// Returns every explanation that fits two values that differ.
pub fn explain(source: [u8]?, warehouse: [u8]?, kind: Kind) -> List<Symptom> {
  // A value is said to be lost just if it's missing, and to be filled in only if it was missing.
  claim result.has(:became_missing) == (warehouse is none)
  claim if result.has(:missing_became_zero) or result.has(:missing_became_empty) {
    source is none and warehouse is not none
  }

  loaded = warehouse else return [:became_missing]
  original = source else {
    if values.normalize(loaded, kind) == [Tag.zero.byte] { return [:missing_became_zero] }
    return if loaded.trim().is_empty() { [:missing_became_empty] } else { [] }
  }

  match kind {
    :text(rules) => cuts(original, loaded, rules)
    :time => if shift(original, loaded) is some(seconds) { [:shifted(seconds)] } else { [] }
    :decimal(_) => []
  }
}

fn shift(original: [u8], loaded: [u8]) -> Int? {
  // A shift is whole quarters of an hour, under a day, and is all that's between the two times.
  claim if times.parse(original) is some(ours) and times.parse(loaded) is some(theirs) {
    apart = theirs.start.seconds - ours.start.seconds
    if ours.start.nanos == theirs.start.nanos
        and apart % (15 * 60) == 0
        and -86_400 < apart < 86_400 {
      result is some(found) and found == apart
    } else {
      result is none
    }
  }

  (before, after) = ((try times.parse(original)).start, (try times.parse(loaded)).start)
  seconds = after.seconds - before.seconds
  is_zone =
    before.nanos == after.nanos and seconds % zone_step == 0 and seconds.abs() < seconds_per_day
  if is_zone { seconds } else { none }
}

fn starts_character(byte: u8) -> Bool { (byte & 0xc0) != 0x80 }

fn width_of(text: [u8], unit: Unit) -> Size {
  if unit is :bytes { text.size } else { text.count(starts_character) }
}

fn without_padding(loaded: [u8], rules: values.TextRules) -> [u8] {
  if rules.trim { loaded.trim_end() } else { loaded }
}

// The source's value, on each side of a cut. Unless it's UTF-8, each byte of it is a character, and
// so is each byte of the warehouse's.
data Cut { kept: [u8], lost: [u8], is_utf8: Bool }

fn cuts(original: [u8], loaded: [u8], rules: values.TextRules) -> List<Symptom> {
  claim every symptom in result { symptom is :cut(_, _) }

  if end_of_cut(original, loaded, rules) is some(end) {
    cut = Cut { kept: original[..end], lost: original[end..], is_utf8: original.utf8() is not none }
    return cut.widths(loaded, rules)
  }

  // The source has no spelling for part of a letter, so only the warehouse's is measured.
  lost = lost_from_inside_letter(original, loaded, rules) else return []
  Cut { kept: without_padding(loaded, rules), lost: lost.bytes, is_utf8: true }.widths(
    loaded, rules,
  )
}

// A value can be shorter than its field: a cut may back up to the start of a character, and spaces
// before it may have been trimmed. It may also have been respelled before the cut, or after it. So
// several widths can fit.
fn Cut.widths(self, loaded: [u8], rules: values.TextRules) -> List<Symptom> {
  claim every symptom in result { symptom is :cut(_, _) }

  unpadded = without_padding(loaded, rules)
  blanks = if rules.trim { @lost.size - @lost.trim_start().size } else { 0 }

  // The field had room for the spaces that end the value, unless they're only padding.
  ending = loaded[unpadded.size..]
  least = if @lost.starts_with(ending) { ending.size } else { 0 }

  var found = List<Symptom>()
  for unit in Unit.all {
    counted = if @is_utf8 { unit } else { Unit.bytes }
    if counted is :characters and not starts_character(@lost[0]) { continue }

    var most = blanks
    if unit is :bytes and @is_utf8 and size_of_first_letter(@lost[blanks..], rules) is some(size) {
      most += size - 1
    }

    (ours, theirs) = (width_of(@kept, counted), width_of(unpadded, counted))
    for slack in least..=most {
      found.push(:cut(unit, ours + slack))
      if not (least <= theirs + slack - ours <= most) { found.push(:cut(unit, theirs + slack)) }
    }
  }

  found
}

// If the rules let a load join the letter's accents to it, this is the larger of its two sizes.
fn size_of_first_letter(text: [u8], rules: values.TextRules) -> Size? {
  (_, size) = try text.decode_char(0)
  if not rules.nfc or text.is_ascii() { return size }

  joined = unicode.nfc(unicode.first_graphemes(try text.utf8(), 1))
  (_, joined_size) = try joined.bytes.decode_char(0)
  max(size, joined_size)
}

// Returns the size of the shortest start of `original` that's the same as `loaded` under the rules.
// It's none unless something was kept and something was lost.
fn end_of_cut(original: [u8], loaded: [u8], rules: values.TextRules) -> Size? {
  (whole, kept) = if rules.trim { (original.trim(), loaded.trim()) } else { (original, loaded) }
  if kept.is_empty() { return none }

  start = if rules.trim { original.size - original.trim_start().size } else { 0 }
  if kept.size < whole.size and are_same(whole[..kept.size], kept, rules) {
    return start + kept.size
  }

  // Beyond ASCII, two spellings can have different sizes.
  if not (rules.fold_case or rules.nfc) or (whole.is_ascii() and kept.is_ascii()) { return none }
  size = try size_of_parts(try whole.utf8(), count_parts(try kept.utf8()))
  if are_same(whole[..size], kept, rules) { start + size } else { none }
}

// If `loaded` stops inside a letter that folds to several, as ß does, returns the rest of those
// and the text after them.
fn lost_from_inside_letter(original: [u8], loaded: [u8], rules: values.TextRules) -> Text? {
  if not rules.fold_case or original.is_ascii() { return none }

  (source, warehouse) = (try original.utf8(), try loaded.utf8())
  (whole, kept) = if rules.trim { (source.trim(), warehouse.trim()) } else { (source, warehouse) }
  if unicode.fold_full(whole).char_count() == whole.char_count() { return none }

  end = size_of_parts(whole, count_parts(kept)) else whole.size
  start = try whole[..end].bytes.find_last_where(starts_character)
  letter = unicode.fold_full(whole[start..end])
  for (at, _) in unicode.char_indices(letter) {
    if at > 0 and are_same(whole[..start] + letter[..at], kept, rules) {
      return letter[at..] + whole[end..]
    }
  }

  none
}

// Counts the characters once they're folded and taken apart, so that every spelling has as many.
fn count_parts(text: Str) -> Size {
  if text.is_ascii() { text.size } else { unicode.nfd(unicode.fold_full(text)).char_count() }
}

// Returns the size of the first `count` parts, or none if no character comes after them.
fn size_of_parts(text: Str, count: Size) -> Size? {
  var seen = 0
  for (at, char) in unicode.char_indices(text) {
    if seen >= count { return at }
    seen += count_parts(text[at..at + char.utf8_size()])
  }

  none
}

// Compares two texts that have been trimmed already, if they're to be.
fn are_same(a: [u8], b: [u8], rules: values.TextRules) -> Bool {
  if not a.is_ascii() or not b.is_ascii() {
    kind = Kind.text(values.TextRules { ..rules, trim: false })
    return values.normalize(a, kind) == values.normalize(b, kind)
  }

  if rules.fold_case { a.equals_no_case_ascii(b) } else { a == b }
}
