// Ways in which a load commonly damages a value.
import ./times { seconds_per_day }
import ./truncation { Unit }
import ./values { Kind, Tag }

pub type Symptom =
  | cut(Unit, width: Size)
  | missing_became_zero
  | missing_became_empty
  | became_missing
  | shifted(seconds: Int)

// Time zones are whole quarters of an hour apart, and less than a day.
const zone_step = 900

// Returns every explanation that fits two values that differ.
pub fn explain(source: [u8]?, warehouse: [u8]?, kind: Kind) -> List<Symptom> {
  // A value is said to be lost just if it's missing, and to be filled in only if it was missing.
  claim result.has(:became_missing) == (warehouse is none)
  claim if result.has(:missing_became_zero) or result.has(:missing_became_empty) {
    source is none and warehouse is not none
  }

  loaded = warehouse else return [:became_missing]
  original = source else {
    if values.normalize(loaded, kind) == [Tag.zero.byte] { return [:missing_became_zero] }
    return if loaded.trim().is_empty() { [:missing_became_empty] } else { [] }
  }

  match kind {
    :text(rules) => cuts(original, loaded, rules)
    :time => if shift(original, loaded) is some(seconds) { [:shifted(seconds)] } else { [] }
    :decimal(_) => []
  }
}

fn cuts(original: [u8], loaded: [u8], rules: values.TextRules) -> List<Symptom> {
  claim every symptom in result { symptom is :cut(_, _) }

  var found = List<Symptom>()
  truncation.each_width(original, loaded, rules, (unit, width) => found.push(:cut(unit, width)))
  found
}

fn shift(original: [u8], loaded: [u8]) -> Int? {
  // A shift is whole quarters of an hour, under a day, and is all that's between the two times.
  claim if times.parse(original) is some(ours) and times.parse(loaded) is some(theirs) {
    apart = theirs.start.seconds - ours.start.seconds
    if ours.start.nanos == theirs.start.nanos
        and apart % (15 * 60) == 0
        and -86_400 < apart < 86_400 {
      result is some(found) and found == apart
    } else {
      result is none
    }
  }

  (before, after) = ((try times.parse(original)).start, (try times.parse(loaded)).start)
  seconds = after.seconds - before.seconds
  is_zone =
    before.nanos == after.nanos and seconds % zone_step == 0 and seconds.abs() < seconds_per_day
  if is_zone { seconds } else { none }
}
