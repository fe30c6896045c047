// The repair: a CSV file that says which rows to delete from the warehouse, and which to insert.
import ./comparison { Page, Task, is_in_order }
import ./exports { Export, Side }
import ./report { Report }
import ./rereading { Rows, Spot }
import ./rules { Dialect }
import ./verdicts { Difference }

pub const action_heading = "repair_action"

// `columns` has the numbers of the rules' columns, in the warehouse's order. `special` has the
// bytes that get a cell quoted.
type Format { dialect: Dialect, columns: List<Size>, special: AsciiSet }

fn Format.of(warehouse: Export) -> Format {
  separator = warehouse.dialect.separator
  Format {
    dialect: warehouse.dialect,
    columns: List
      .filled_by(warehouse.columns.size, column => Size(column))
      .sorted_by(column => warehouse.positions[column]),
    special: ascii_set_where(byte => byte == separator or byte is '"' | '\r' | '\n'),
  }
}

fn Format.header(self) -> List<u8> {
  var text = List<u8>()
  @add_value(edit text, action_heading)
  for column in @columns {
    text.push(@dialect.separator)
    @add_value(edit text, @dialect.names[column])
  }

  text.push('\n')
  text
}

fn Format.needs_quotes(self, value: [u8]) -> Bool {
  value.is_empty()
    or value.find_in(@special) is not none
    or @dialect.missing.any(marker => marker.bytes == value)
}

fn Format.add_value(self, edit text: List<u8>, value: [u8]) {
  if not @needs_quotes(value) { return text.extend(value) }

  text.push('"')
  for byte in value {
    if byte == '"' { text.push('"') }
    text.push(byte)
  }

  text.push('"')
}

// Adds a value, or a marker if it's missing. Returns false if there's no marker to add.
fn Format.add_cell(self, edit text: List<u8>, cell: [u8]?) -> Bool {
  claim result == (cell is not none or not @dialect.missing.is_empty())

  // What's written is one of the markers just if the value is missing. No marker has a quote.
  claim if result and every marker in @dialect.missing { not marker.bytes.has('"') } {
    (cell is none) == @dialect.missing.any(marker => marker.bytes == text[old text.size..])
  }

  if cell is some(value) {
    @add_value(edit text, value)
  } else {
    text.extend(@dialect.missing.first() else return false)
  }

  true
}

type Action = delete | insert

// `row` is one of a page's rows: the warehouse's for a delete, and the source's for an insert.
data Line { action: Action, row: Size }

// On a page, each key has a rank of its own.
fn rank_of(difference: Difference, source: [Spot], warehouse: [Spot]) -> u64 {
  match difference {
    :missing(row) => source[row].rank
    :doubled(_, row) | :altered(_, row) | :extra(row) => warehouse[row].rank
  }
}

spec fn is_about(difference: Difference, rank: u64, source: [Spot], warehouse: [Spot]) -> Bool {
  if difference is :missing(row) { return source.get(row)?.rank == rank }
  difference is :doubled(_, row) | :altered(_, row) | :extra(row)
    and warehouse.get(row)?.rank == rank
}

fn differing_ranks(differences: [Difference], source: [Spot], warehouse: [Spot]) -> List<u64> {
  claim every rank: u64 {
    result.has(rank)
      == any difference in differences { is_about(difference, rank, source, warehouse) }
  }

  claim every at in 1..result.size { result[at - 1] < result[at] }

  var ranks = differences.map(difference => rank_of(difference, source, warehouse))
  ranks.sort()
  ranks.dedup()
  ranks
}

spec fn times_listed(line: Line, ranks: [u64], source: [Spot], warehouse: [Spot]) -> Int {
  spots = if line.action is :delete { warehouse } else { source }
  if spots.get(line.row) is some(spot) { ranks.count_of(spot.rank) } else { 0 }
}

// For each rank in turn, deletes all its warehouse rows and then inserts all its source rows.
fn lines_for(ranks: [u64], source: [Spot], warehouse: [Spot]) -> List<Line> {
  // A row has a line for each time that its rank is listed, so none if it isn't.
  claim if is_in_order(source) and is_in_order(warehouse) {
    every line: Line {
      result.count_of(line) == times_listed(line, ranks, source, warehouse)
    }
  }

  var lines = List<Line>()
  for rank in ranks {
    add_lines(edit lines, :delete, warehouse, rank)
    add_lines(edit lines, :insert, source, rank)
  }

  lines
}

fn add_lines(edit lines: List<Line>, action: Action, spots: [Spot], rank: u64) {
  claim if is_in_order(spots) {
    every line: Line {
      is_added = line.action == action and spots.get(line.row)?.rank == rank
      lines.count_of(line) == (old lines).count_of(line) + Int(is_added)
    }
  }

  first = spots.partition_point(spot => spot.rank < rank)
  end = spots.partition_point(spot => spot.rank <= rank)
  for row in first..end {
    invariant every line: Line {
      is_added = line.action == action and first <= line.row < row
      lines.count_of(line) == (old lines).count_of(line) + Int(is_added)
    }

    lines.push(Line { action, row })
  }
}

// One page's part of a repair. `unmarked` is the column of its first missing value, if the
// warehouse has no marker to write for it.
type Patch { keys: Size, text: List<u8> = [], unmarked: Size? = none }
  claim @keys > 0 or @text.is_empty()

fn Patch.of(format: Format, page: Page) -> Patch {
  (source, warehouse) = (page.source.spots, page.warehouse.spots)
  ranks = differing_ranks(page.differences, source, warehouse)
  var patch = Patch { keys: ranks.size }
  for line in lines_for(ranks, source, warehouse) {
    patch.add(format, line, if line.action is :delete { page.warehouse } else { page.source })
  }

  patch.text.shrink_to_fit()
  patch
}

fn Patch.add(edit self, format: Format, line: Line, rows: Rows) {
  proved require @keys > 0

  edit text = @text
  var unmarked = @unmarked
  format.add_value(edit text, line.action.name)
  for column in format.columns {
    text.push(format.dialect.separator)
    is_written = rows.with_value(line.row, column, cell => format.add_cell(edit text, cell))
    if not is_written and unmarked is none { unmarked = column }
  }

  text.push('\n')
  @unmarked = unmarked
}

// A repair that may yet be refused. Its patches are in the order of their keys.
pub type Draft {
  format: Format,
  patches: List<Patch>,
  pub readonly incomplete: Side?,  // the first export that lacks its last line feed
}

// Compares the exports once, for both the report and the repair.
pub fn report_and_draft(task: Task, max_rows: Size?) -> (Report, Draft) {
  claim if succeeds {
    (result.1.incomplete is not none)
      == (task.source.input.is_incomplete() or task.warehouse.input.is_incomplete())
  }

  format = Format.of(task.warehouse)
  (outcome, patches) = Report.with_pages(task, max_rows, page => Patch.of(format, page))
  (outcome, Draft { format, patches, incomplete: first_incomplete(task) })
}

fn first_incomplete(task: Task) -> Side? {
  if task.source.input.is_incomplete() { return :source }
  if task.warehouse.input.is_incomplete() { :warehouse } else { none }
}

pub type Refusal = incomplete(Side) | too_many(keys: Int) | no_marker(column: Size)

// A draft that wasn't refused.
pub type Repair { draft: read Draft }

// Says that it has nothing but its header.
pub spec fn Repair.is_empty(self) -> Bool {
  every patch in @draft.patches { patch.text.is_empty() }
}

pub fn Draft.approve(self, max_keys: Size?) -> Repair {
  spec is_unsafe = @incomplete is not none and @patches.any(patch => patch.keys > 0)
  spec is_too_large = max_keys is some(limit) and @patches.sum(patch => patch.keys) > limit
  claim fails == (is_unsafe or is_too_large or @patches.any(patch => patch.unmarked is not none))
  claim if succeeds { @incomplete is none or result.is_empty() }

  keys = @patches.sum(patch => patch.keys)
  if @incomplete is some(side) and keys > 0 { fail Refusal.incomplete(side) }
  if max_keys is some(most) and keys > most { fail Refusal.too_many(keys) }

  for patch in @patches {
    if patch.unmarked is some(column) { fail Refusal.no_marker(column) }
  }

  Repair { draft: self }
}

pub fn Repair.write<E>(self, add: fn([u8]) fails E) {
  add(@draft.format.header())
  for patch in @draft.patches { add(patch.text) }
}
