// Ways in which a load commonly damages a value.
import ./times
import ./values { Kind, Tag }

pub type Unit = characters | bytes

pub type Symptom =
  | cut(Unit, width: Size)
  | missing_became_zero
  | missing_became_empty
  | became_missing
  | shifted(seconds: Int)

// Time zones are whole quarters of an hour apart, and less than a day.
const zone_step = 900
const seconds_per_day = 86_400

// Returns every explanation that fits two values that differ.
pub fn explain(source: [u8]?, warehouse: [u8]?, kind: Kind) -> List<Symptom> {
  // A value is said to be lost just if it's missing, and to be filled in only if it was missing.
  claim result.has(:became_missing) == (warehouse is none)
  claim if result.has(:missing_became_zero) or result.has(:missing_became_empty) {
    source is none and warehouse is not none
  }

  loaded = warehouse else return [:became_missing]
  original = source else {
    if values.normalize(loaded, kind) == [Tag.zero.byte] { return [:missing_became_zero] }
    return if loaded.trim().is_empty() { [:missing_became_empty] } else { [] }
  }

  match kind {
    :text(rules) => cuts(original, loaded, rules)
    :time => if shift(original, loaded) is some(seconds) { [:shifted(seconds)] } else { [] }
    :decimal(_) => []
  }
}

fn shift(original: [u8], loaded: [u8]) -> Int? {
  // A shift is whole quarters of an hour, under a day, and is all that's between the two times.
  claim if times.parse(original) is some(ours) and times.parse(loaded) is some(theirs) {
    apart = theirs.start.seconds - ours.start.seconds
    if ours.start.nanos == theirs.start.nanos
        and apart % (15 * 60) == 0
        and -86_400 < apart < 86_400 {
      result is some(found) and found == apart
    } else {
      result is none
    }
  }

  (before, after) = ((try times.parse(original)).start, (try times.parse(loaded)).start)
  seconds = after.seconds - before.seconds
  is_zone =
    before.nanos == after.nanos and seconds % zone_step == 0 and seconds.abs() < seconds_per_day
  if is_zone { seconds } else { none }
}

fn starts_character(byte: u8) -> Bool { (byte & 0xc0) != 0x80 }

// Returns the size of the first `count` characters.
fn size_of_characters(text: [u8], count: Size) -> Size {
  var seen = 0
  for at, byte in text {
    if not starts_character(byte) { continue }
    if seen == count { return at }
    seen += 1
  }

  text.size
}

// A value can be shorter than its field: a cut may back up to the start of a character, and spaces
// before it may have been trimmed. So several widths can fit.
fn cuts(original: [u8], loaded: [u8], rules: values.TextRules) -> List<Symptom> {
  claim every symptom in result { symptom is :cut(_, _) }

  var found = List<Symptom>()
  if loaded.is_empty() { return found }

  is_ascii = original.is_ascii() and loaded.is_ascii()
  var tried: Size? = none, does_fit = false
  for unit in Unit.all {
    is_bytes = is_ascii or unit is :bytes
    width = if is_bytes { loaded.size } else { loaded.count(starts_character) }
    end = if is_bytes { width } else { size_of_characters(original, width) }
    if end >= original.size { continue }

    if tried != end {
      (tried, does_fit) = (end, are_same(original[..end], loaded, rules))
    }

    if not does_fit { continue }

    var slack = if rules.trim { original.skip(end, " ") - end } else { 0 }
    if unit is :bytes and original.decode_char(end + slack) is some((_, size)) { slack += size - 1 }
    for wider in width..=width + slack { found.push(:cut(unit, wider)) }
  }

  found
}

fn are_same(a: [u8], b: [u8], rules: values.TextRules) -> Bool {
  if not a.is_ascii() or not b.is_ascii() {
    return values.normalize(a, :text(rules)) == values.normalize(b, :text(rules))
  }

  (left, right) = if rules.trim { (a.trim(), b.trim()) } else { (a, b) }
  if rules.fold_case { left.equals_no_case_ascii(right) } else { left == right }
}
