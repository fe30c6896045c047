// Decides what's wrong with one key, from the rows that each export really has for it.

// A row's normal form, and a number that says which row it is.
pub data Row { number: Size, form: [u8] }

// Each case holds the numbers of its rows.
pub type Difference =
  | missing(source: Size)
  | doubled(source: Size, warehouse: Size)  // the warehouse has more rows with this key
  | altered(source: Size, warehouse: Size)
  | extra(warehouse: Size)  // the source has no row with this key

pub table Kind | title: Str {
  missing      | "Missing"
  doubled      | "Doubled"
  altered      | "Altered"
  extra        | "Extra"
}

pub fn Difference.kind(self) -> Kind {
  match self {
    :missing(_) => :missing
    :doubled(_, _) => :doubled
    :altered(_, _) => :altered
    :extra(_) => :extra
  }
}

spec fn copies(rows: [Row], form: [u8]) -> Int { rows.count(row => row.form == form) }

// Says that `rows` has a row with that number, and has more copies of it than `others` does.
spec fn is_surplus(number: Size, rows: [Row], others: [Row]) -> Bool {
  any row in rows {
    row.number == number and copies(rows, row.form) > copies(others, row.form)
  }
}

spec fn is_real(difference: Difference, source: [Row], warehouse: [Row]) -> Bool {
  match difference {
    :missing(ours) => is_surplus(ours, source, warehouse)
    :doubled(ours, theirs) => is_surplus(theirs, warehouse, source)
      and any row in source { row.number == ours }
    :altered(ours, theirs) =>
      is_surplus(ours, source, warehouse) and is_surplus(theirs, warehouse, source)
    :extra(theirs) => is_surplus(theirs, warehouse, source) and source.size == 0
  }
}

// The rows that are left once as many as can be are matched with an equal row of `others`.
spec fn surplus(rows: [Row], others: [Row]) -> [Row] {
  claim every form: [u8] {
    copies(result, form) == max(copies(rows, form) - copies(others, form), 0)
  }

  // None is made up, and none is there twice.
  claim every row: Row { result.count_of(row) <= rows.count_of(row) }

  last = rows.last() else return []
  before = rows[..rows.size - 1]
  is_left = copies(before, last.form) >= copies(others, last.form)
  if is_left { surplus(before, others) + [last] } else { surplus(before, others) }
}

// The source row that the warehouse is said to lack.
spec fn Difference.lacking(self) -> Size? {
  if self is :missing(ours) | :altered(ours, _) { ours } else { none }
}

// The warehouse row that's said not to belong there.
spec fn Difference.unwanted(self) -> Size? {
  if self is :doubled(_, theirs) | :altered(_, theirs) | :extra(theirs) { theirs } else { none }
}

// Returns the positions of the rows that are left once each has been matched with an equal row of
// `others`.
fn unmatched(rows: [Row], others: [Row]) -> List<Size> {
  claim every at in result {
    at < rows.size and copies(rows, rows[at].form) > copies(others, rows[at].form)
  }

  claim if result.is_empty() {
    every form: [u8] { copies(rows, form) <= copies(others, form) }
  }

  claim result.size == surplus(rows, others).size
  claim every i, at in result { rows.get(at) == surplus(rows, others).get(i) }

  var spare = Map<List<u8>, Int>(), left = List<Size>()
  for at, other in others {
    invariant every form: [u8] { (spare.get(form) else 0) == copies(others[..at], form) }

    spare.get_or_insert(other.form, 0) += 1
  }

  for at, row in rows {
    invariant every form: [u8] {
      (spare.get(form) else 0) == copies(others, form) - copies(rows[..at], form)
    }

    invariant every i in left {
      i < at and copies(rows, rows[i].form) > copies(others, rows[i].form)
    }

    invariant if left.is_empty() {
      every form: [u8] { copies(rows[..at], form) <= copies(others, form) }
    }

    invariant left.size == surplus(rows[..at], others).size
    invariant every i, found in left { rows.get(found) == surplus(rows[..at], others).get(i) }

    edit count = spare.get_or_insert(row.form, 0)
    count -= 1
    if count < 0 { left.push(at) }
  }

  left
}

// Equal rows are matched first. The rest are paired in order as altered, and any that are still
// left are missing, doubled or extra. Sort both sides by form, so that the files' order doesn't
// matter.
pub fn judge(source: [Row], warehouse: [Row]) -> List<Difference> {
  claim every difference in result { is_real(difference, source, warehouse) }
  claim if result.is_empty() {
    every form: [u8] { copies(source, form) == copies(warehouse, form) }
  }

  // Each surplus row of either side is blamed once, and no other row is. A row is only missing,
  // doubled or extra if no surplus row of the other side is left to pair it with.
  spec lacking = surplus(source, warehouse)
  spec unwanted = surplus(warehouse, source)
  claim result.size == max(lacking.size, unwanted.size)
  claim every at, difference in result {
    difference.lacking() == lacking.get(at)?.number
      and difference.unwanted() == unwanted.get(at)?.number
  }

  // Two sides that have the same rows get no blame.
  claim if every form: [u8] { copies(source, form) == copies(warehouse, form) } {
    result.is_empty()
  }

  // Most keys have at most one row on each side, which needs no counting.
  if source.size <= 1 and warehouse.size <= 1 {
    if source.is_empty() { return warehouse.map(row => Difference.extra(row.number)) }
    if warehouse.is_empty() { return [:missing(source[0].number)] }
    if source[0].form == warehouse[0].form { return [] }
    return [:altered(source[0].number, warehouse[0].number)]
  }

  ours = unmatched(source, warehouse)
  theirs = unmatched(warehouse, source)
  List.filled_by(max(ours.size, theirs.size), at => {
    if at >= theirs.size { return Difference.missing(source[ours[at]].number) }

    row = warehouse[theirs[at]]
    if at < ours.size {
      return Difference.altered(source[ours[at]].number, row.number)
    }

    if source.is_empty() { return Difference.extra(row.number) }

    Difference.doubled(source[original_of(theirs[at], source, warehouse)].number, row.number)
  })
}

// Returns the position of the source row that a surplus row of the warehouse doubles. That's the
// nearest one, or if several are equal to it, each of those in turn and then the last again.
fn original_of(at: Size, source: [Row], warehouse: [Row]) -> Size {
  form = warehouse[at].form
  first = source.partition_point(row => row.form < form)
  count = source[first..].partition_point(row => row.form == form)
  if count == 0 { return min(first, source.size - 1) }

  turn = at - warehouse.partition_point(row => row.form < form) - count
  first + turn.clamp(0, count - 1)
}
