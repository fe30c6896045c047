// Writes the report: the verdict, the checksums, any patterns, and then each difference.
import time
import ./comparison { Comparison, Page, Task }
import ./digests { Summary }
import ./exports { Side }
import ./listings { Listing, escaped }
import ./patterns { Days, Pattern, Signs }
import ./rules { Rules }
import ./symptoms { Symptom }
import ./verdicts

// What's kept of a page of differences, once its rows are gone.
data Section { signs: Signs, listing: Listing }

fn Section.of(rules: Rules, page: Page, max_rows: Size?) -> Section {
  Section { signs: Signs.of(rules, page), listing: Listing.of(rules, page, max_rows) }
}

pub type Report { rules: read Rules, comparison: Comparison<Section>, max_rows: Size? }

// Every report is made here, which main's claims about the exit code rely on.
fn Report.new(rules: Rules, take comparison: Comparison<Section>, max_rows: Size?) -> Report {
  Report { rules, comparison, max_rows }
}

// Compares the exports. The report will list at most `max_rows` differences of each kind.
pub fn Report.of(task: Task, max_rows: Size?) -> Report {
  Report(task.rules, task.compare(page => Section.of(task.rules, page, max_rows)), max_rows)
}

// Like `Report.of`, but also returns what `inspect` makes of each page, while its rows are at hand.
pub fn Report.with_pages<T: Copy + Owned>(
  task: Task,
  max_rows: Size?,
  inspect: concurrent fn(Page) -> T,
) -> (Report, List<T>) {
  Comparison { source, warehouse, days, pages } =
    take task.compare(page => (Section.of(task.rules, page, max_rows), inspect(page)))

  var comparison = Comparison<Section> { source, warehouse, days }, made = List<T>()
  for (section, other) in take pages {
    comparison.pages.push(section)
    made.push(other)
  }

  (Report(task.rules, comparison, max_rows), made)
}

fn Report.count(self, kind: verdicts.Kind) -> Int {
  @comparison.pages.sum(section => section.listing.count(kind))
}

fn Report.do_agree(self) -> Bool {
  // One difference, of any kind and on any page, is enough to make them differ.
  claim every page in @comparison.pages {
    every any_kind: verdicts.Kind { not result or page.listing.count(any_kind) == 0 }
  }

  // And they never differ without one.
  claim result or @has_difference()

  verdicts.Kind.all.all(kind => @count(kind) == 0)
}

pub spec fn Report.has_difference(self) -> Bool {
  any page in @comparison.pages {
    any any_kind: verdicts.Kind { page.listing.count(any_kind) > 0 }
  }
}

// Says that no difference was found, and either a row was compared or neither export has any.
pub spec fn Report.is_clean(self) -> Bool {
  (ours, theirs) = (@comparison.source, @comparison.warehouse)
  compared = ours.checksum.rows + theirs.checksum.rows
  total = compared
    + ours.rows_set_aside
    + theirs.rows_set_aside
    + ours.rows_left_out
    + theirs.rows_left_out
  not @has_difference() and (compared > 0 or total == 0)
}

// The option that's to be checked if nothing was compared.
pub type Cause = cutoff | since

pub type Verdict = agree | differ | nothing_compared(Cause)

pub fn Report.verdict(self) -> Verdict {
  claim (result is :agree) == @is_clean()
  claim (result is :differ) == not @do_agree()

  if not @do_agree() { return :differ }

  compared = @comparison.source.checksum.rows + @comparison.warehouse.checksum.rows
  if compared > 0 or @rows_set_aside() + @rows_left_out() == 0 { return :agree }

  :nothing_compared(if @rows_left_out() > 0 { :since } else { :cutoff })
}

fn Report.rows_left_out(self) -> Int {
  @comparison.source.rows_left_out + @comparison.warehouse.rows_left_out
}

fn Report.rows_set_aside(self) -> Int {
  @comparison.source.rows_set_aside + @comparison.warehouse.rows_set_aside
}

pub fn Report.write<E>(self, add: fn([u8]) fails E) {
  add(@heading())
  signs = @comparison.pages.map(section => section.signs)
  found = patterns.find(@rules, signs, @comparison.days)
  if not found.is_empty() { add("\nPatterns\n") }
  for pattern in found { add("  {@describe_pattern(pattern)}\n") }

  for kind in verdicts.Kind.all {
    count = @count(kind)
    if count == 0 { continue }

    add("\n{kind.title}\n")
    var listed = 0
    for section in @comparison.pages {
      more = min(section.listing.count(kind), (@max_rows else count) - listed)
      add(section.listing.text(kind, more))
      listed += more
    }

    if listed < count { add("  ({rows(count - listed)} not listed)\n") }
  }
}

fn rows(count: Int) -> Text {
  "{count.with_commas()} {if count == 1 { "row" } else { "rows" }}"
}

fn Report.heading(self) -> Text {
  summaries = @summary(:source, @comparison.source) + @summary(:warehouse, @comparison.warehouse)
  "{@describe_verdict()}\n\n{summaries}"
}

fn Report.describe_verdict(self) -> Text {
  match @verdict() {
    :agree => {
      subject = if @rows_left_out() > 0 { "The recent rows" } else { "The copies" }
      "{subject} agree{if @rows_set_aside() > 0 { " up to the cutoff" } else { "" }}."
    }
    :differ => {
      counts = verdicts.Kind.all.map(kind => "{@count(kind).with_commas()} {kind.name}")
      "The copies differ: {counts.join(", ")}."
    }
    :nothing_compared(:cutoff) => "Nothing was compared, since every key changed after the cutoff."
    :nothing_compared(:since) => "Nothing was compared."
  }
}

fn Report.summary(self, side: Side, summary: Summary) -> Text {
  var text = "The {side.name}: {rows(summary.checksum.rows)} compared\n"
  text.add("  checksum {summary.checksum.hex()}\n")
  if summary.rows_set_aside > 0 {
    text.add("  {rows(summary.rows_set_aside)} set aside, whose key changed after the cutoff\n")
  }

  if summary.rows_left_out > 0 {
    text.add("  {rows(summary.rows_left_out)} left out, older than --since\n")
  }

  for column, count in summary.unreadable {
    if count == 0 { continue }
    text.add("  {@name(column)} can't be read in {rows(count)}, and is taken as it's written\n")
  }

  text
}

fn Report.name(self, column: Size) -> Text { escaped(@rules.columns[column].name) }

fn dates(days: Days) -> Text {
  (first, last) = (time.Date.from_day_number(days.first), time.Date.from_day_number(days.last))
  if first == last { "{first}" } else { "{first} to {last}" }
}

fn Report.describe_pattern(self, pattern: Pattern) -> Text {
  match pattern {
    :absent(days, missing) if missing == days.rows =>
      "{dates(days)} is absent: the warehouse has none of its {rows(days.rows)}"
    :absent(days, missing) => {
      share = "{missing.with_commas()} of its {rows(days.rows)}"
      "{dates(days)} is absent: the warehouse lacks {share}, "
        + "and has the rest with another date or none"
    }
    :loaded_twice(days) =>
      "{dates(days)} was loaded twice: each of its {rows(days.rows)} is doubled"
    :damaged(damage) => {
      share = "{damage.rows.with_commas()} of the {rows(damage.changed_rows)} where it differs"
      "{@name(damage.column)} {describe_symptom(damage.symptom)}, in {share}"
    }
  }
}

fn describe_symptom(symptom: Symptom) -> Text {
  match symptom {
    :cut(:characters, width) => "is truncated to {width.with_noun("character", "characters")}"
    :cut(:bytes, width) => "is truncated to {width.with_noun("byte", "bytes")}"
    :missing_became_zero => "is zero instead of missing"
    :missing_became_empty => "is empty instead of missing"
    :became_missing => "has lost its value"
    :shifted(seconds) => {
      minutes = seconds.abs() / 60
      "is {minutes / 60}:{(minutes % 60).zero_pad(2)} hours {if seconds < 0 { "early" } else { "late" }}"
    }
  }
}
