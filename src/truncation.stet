// Works out how wide a field was, from the text that a load put in it and the text that it kept.
import unicode
import ./values { Kind, TextRules }

pub type Unit = characters | bytes

// Visits each width of a field that would have cut `original` down to `loaded`, once.
//
// A value can be shorter than its field: a cut may back up to the start of a character, and spaces
// before it may have been trimmed. It may also have been respelled before the cut, or after it. So
// several widths can fit.
pub inline fn each_width(original: [u8], loaded: [u8], rules: TextRules, visit: fn(Unit, Size)) {
  (source, warehouse) = (Value.of(original, rules), Value.of(loaded, rules))
  if warehouse.text.is_empty() { return }

  cut = cut_between_letters(source, warehouse, rules)
    else cut_inside_letter(source, warehouse, rules)
    else return

  // Unless the source's value is UTF-8, each byte of either value is a character.
  is_utf8 = source.text.utf8() is not none
  for unit in Unit.all {
    counted = if is_utf8 { unit } else { Unit.bytes }
    if counted is :characters and cut.splits_character { continue }

    // The field had room for what was kept, in either spelling. It may have had some to spare, but
    // not enough for the next letter.
    (ours, theirs) = (cut.kept.width(counted), warehouse.width(counted))
    next_letter = if unit is :bytes and is_utf8 { cut.next_letter_size } else { 1 }
    (least_spare, most_spare) = (cut.spaces_kept, cut.spaces_after + next_letter - 1)
    for width in ours + least_spare..=ours + most_spare { visit(unit, width) }
    for width in theirs + least_spare..=theirs + most_spare {
      is_listed = ours + least_spare <= width <= ours + most_spare
      if not is_listed { visit(unit, width) }
    }
  }
}

// A cell's text, apart from the whitespace around it that the rules trim, if they do.
data Value { indent: Size = 0, text: [u8], padding: [u8] = [] }

fn Value.of(cell: [u8], rules: TextRules) -> Value {
  if not rules.trim { return Value { text: cell } }

  rest = cell.trim_start()
  text = rest.trim_end()
  Value { indent: cell.size - rest.size, text, padding: rest[text.size..] }
}

// The indent took up room in the field, but the padding may have been added afterwards.
fn Value.width(self, unit: Unit) -> Size {
  @indent + if unit is :bytes { @text.size } else { @text.count(starts_character) }
}

fn starts_character(byte: u8) -> Bool { (byte & 0xc0) != 0x80 }

// Where the source's value was cut. Something was kept, and something was lost.
data Cut {
  kept: Value,
  splits_character: Bool,
  spaces_after: Size,      // just after the cut, which the field may have held until a trim
  spaces_kept: Size,       // those of them that the warehouse's value still ends with
  next_letter_size: Size,  // in bytes, of the letter after those spaces
}

fn Cut.new(kept: Value, lost: [u8], warehouse: Value, rules: TextRules) -> Cut {
  from kept

  rest = if rules.trim { lost.trim_start() } else { lost }
  Cut {
    kept,
    splits_character: not starts_character(lost[0]),
    spaces_after: lost.size - rest.size,
    spaces_kept: if lost.starts_with(warehouse.padding) { warehouse.padding.size } else { 0 },
    next_letter_size: size_of_first_letter(rest, rules) else 1,  // A stray byte stands by itself.
  }
}

// If the rules let a load join the letter's accents to it, this is the larger of its two sizes.
fn size_of_first_letter(text: [u8], rules: TextRules) -> Size? {
  (_, size) = try text.decode_char(0)
  if not rules.nfc or text.is_ascii() { return size }

  joined = unicode.nfc(unicode.first_graphemes(try text.utf8(), 1))
  (_, joined_size) = try joined.bytes.decode_char(0)
  max(size, joined_size)
}

// Finds the shortest start of the source's text that equals the warehouse's, under the rules.
fn cut_between_letters(source: Value, warehouse: Value, rules: TextRules) -> Cut? {
  (whole, kept) = (source.text, warehouse.text)
  var end = kept.size
  if end >= whole.size or not are_same(whole[..end], kept, rules) {
    // Beyond ASCII, two spellings can have different sizes.
    if not (rules.fold_case or rules.nfc) or (whole.is_ascii() and kept.is_ascii()) { return none }

    end = try size_of_parts(try whole.utf8(), count_parts(try kept.utf8()))
    if not are_same(whole[..end], kept, rules) { return none }
  }

  Cut(Value { indent: source.indent, text: whole[..end] }, whole[end..], warehouse, rules)
}

// Finds a cut inside a letter that folds to several, as ß does. The source has no spelling for part
// of a letter, so what was kept is spelled as the warehouse has it.
fn cut_inside_letter(source: Value, warehouse: Value, rules: TextRules) -> Cut? {
  if not rules.fold_case or source.text.is_ascii() { return none }

  (whole, kept) = (try source.text.utf8(), try warehouse.text.utf8())
  if unicode.fold_full(whole).char_count() == whole.char_count() { return none }

  end = size_of_parts(whole, count_parts(kept)) else whole.size
  start = try whole[..end].bytes.find_last_where(starts_character)
  letter = unicode.fold_full(whole[start..end])
  for (at, _) in unicode.char_indices(letter) {
    if at > 0 and are_same(whole[..start] + letter[..at], kept, rules) {
      return Cut(warehouse, letter[at..] + whole[end..], warehouse, rules)
    }
  }

  none
}

// Counts the characters once they're folded and taken apart, so that every spelling has as many.
fn count_parts(text: Str) -> Size {
  if text.is_ascii() { text.size } else { unicode.nfd(unicode.fold_full(text)).char_count() }
}

// Returns the size of the first `count` parts, or none if no character comes after them.
fn size_of_parts(text: Str, count: Size) -> Size? {
  var seen = 0
  for (at, char) in unicode.char_indices(text) {
    if seen >= count { return at }
    seen += count_parts(text[at..at + char.utf8_size()])
  }

  none
}

// Compares two texts that have been trimmed already, if they're to be.
fn are_same(a: [u8], b: [u8], rules: TextRules) -> Bool {
  if not a.is_ascii() or not b.is_ascii() {
    kind = Kind.text(TextRules { ..rules, trim: false })
    return values.normalize(a, kind) == values.normalize(b, kind)
  }

  if rules.fold_case { a.equals_no_case_ascii(b) } else { a == b }
}
