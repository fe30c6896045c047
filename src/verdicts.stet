// Decides what's wrong with one key, from the rows that each export really has for it.

// A row's normal form, and a number that says which row it is.
pub data Row { number: Size, form: [u8] }

// Each case holds the numbers of its rows.
pub type Difference =
  | missing(source: Size)
  | doubled(source: Size, warehouse: Size)  // the warehouse has more rows with this key
  | altered(source: Size, warehouse: Size)
  | extra(warehouse: Size)  // the source has no row with this key

pub table Kind | title: Str {
  missing      | "Missing"
  doubled      | "Doubled"
  altered      | "Altered"
  extra        | "Extra"
}

pub fn Difference.kind(self) -> Kind {
  match self {
    :missing(_) => :missing
    :doubled(_, _) => :doubled
    :altered(_, _) => :altered
    :extra(_) => :extra
  }
}

spec fn copies(rows: [Row], form: [u8]) -> Int { rows.count(row => row.form == form) }

// Says that `rows` has a row with that number, and has more copies of it than `others` does.
spec fn is_surplus(number: Size, rows: [Row], others: [Row]) -> Bool {
  any row in rows {
    row.number == number and copies(rows, row.form) > copies(others, row.form)
  }
}

spec fn is_real(difference: Difference, source: [Row], warehouse: [Row]) -> Bool {
  match difference {
    :missing(ours) => is_surplus(ours, source, warehouse)
    :doubled(_, theirs) => is_surplus(theirs, warehouse, source) and source.size > 0
    :altered(ours, theirs) =>
      is_surplus(ours, source, warehouse) and is_surplus(theirs, warehouse, source)
    :extra(theirs) => is_surplus(theirs, warehouse, source) and source.size == 0
  }
}

// Returns the positions of the rows that are left once each has been matched with an equal row of
// `others`.
fn unmatched(rows: [Row], others: [Row]) -> List<Size> {
  claim every at in result {
    at < rows.size and copies(rows, rows[at].form) > copies(others, rows[at].form)
  }

  claim if result.is_empty() {
    every form: [u8] { copies(rows, form) <= copies(others, form) }
  }

  var spare = Map<List<u8>, Int>(), left = List<Size>()
  for at, other in others {
    invariant every form: [u8] { (spare.get(form) else 0) == copies(others[..at], form) }

    spare.get_or_insert(other.form, 0) += 1
  }

  for at, row in rows {
    invariant every form: [u8] {
      (spare.get(form) else 0) == copies(others, form) - copies(rows[..at], form)
    }

    invariant every i in left {
      i < at and copies(rows, rows[i].form) > copies(others, rows[i].form)
    }

    invariant if left.is_empty() {
      every form: [u8] { copies(rows[..at], form) <= copies(others, form) }
    }

    edit count = spare.get_or_insert(row.form, 0)
    count -= 1
    if count < 0 { left.push(at) }
  }

  left
}

// Equal rows are matched first. The rest are paired in order as altered, and any that are still
// left are missing, doubled or extra. Sort both sides by form, so that the files' order doesn't
// matter.
pub fn judge(source: [Row], warehouse: [Row]) -> List<Difference> {
  claim every difference in result { is_real(difference, source, warehouse) }
  claim if result.is_empty() {
    every form: [u8] { copies(source, form) == copies(warehouse, form) }
  }

  // Most keys have at most one row on each side, which needs no counting.
  if source.size <= 1 and warehouse.size <= 1 {
    if source.is_empty() { return warehouse.map(row => Difference.extra(row.number)) }
    if warehouse.is_empty() { return [:missing(source[0].number)] }
    if source[0].form == warehouse[0].form { return [] }
    return [:altered(source[0].number, warehouse[0].number)]
  }

  ours = unmatched(source, warehouse)
  theirs = unmatched(warehouse, source)
  List.filled_by(max(ours.size, theirs.size), at => {
    if at >= theirs.size { return Difference.missing(source[ours[at]].number) }

    row = warehouse[theirs[at]]
    if at < ours.size {
      return Difference.altered(source[ours[at]].number, row.number)
    }

    if source.is_empty() { return Difference.extra(row.number) }

    nearest = min(source.partition_point(original => original.form < row.form), source.size - 1)
    Difference.doubled(source[nearest].number, row.number)
  })
}
