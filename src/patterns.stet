// Looks for one cause behind many differences. Each pattern is counted from the actual rows.
import time { DayNumber }
import ./comparison { Page }
import ./day_counts { DayCounts }
import ./rules { Rules }
import ./symptoms { Symptom }
import ./verdicts { Difference }

// One row is a difference, and not yet a pattern.
const fewest_rows = 2

pub data Days { first: DayNumber, last: DayNumber, rows: Int }

// `rows` of the `changed_rows` in which the column differs have the symptom.
pub data Damage { column: Size, symptom: Symptom, rows: Int, changed_rows: Int }

// The rows of an absent day that aren't `missing` are in the warehouse with another day, or none.
pub type Pattern = absent(Days, missing: Int) | loaded_twice(Days) | damaged(Damage)

// What can be seen in one difference. A day is the source row's, except in `loaded_on`.
type Sign =
  | missing_on(DayNumber)
  | moved_from(DayNumber)  // the warehouse's version is from another day, or has none
  | copied_on(DayNumber)   // the row is doubled by at least one exact copy
  | loaded_on(DayNumber)
  | changed(column: Size)
  | shows(column: Size, Symptom)

pub type Signs { counts: Map<Sign, Int> = Map() }

fn Signs.count(self, sign: Sign) -> Int { @counts.get(sign) else 0 }

pub fn Signs.of(rules: Rules, page: Page) -> Signs {
  var signs = Signs {}
  for difference in page.differences {
    signs.observe(rules, page, difference)
    if difference is :doubled(_, theirs) | :altered(_, theirs) | :extra(theirs)
        and page.warehouse.day(theirs, rules.day_column) is some(day) {
      signs.counts.increment(:loaded_on(day))
    }
  }

  for row in copied_rows(page) {
    if page.source.day(row, rules.day_column) is some(day) {
      signs.counts.increment(:copied_on(day))
    }
  }

  signs
}

pub fn find(rules: Rules, pages: [Signs], counts: DayCounts) -> List<Pattern> {
  var signs = Signs {}
  for page in pages {
    for sign, count in page.counts { signs.counts.get_or_insert(sign, 0) += count }
  }

  // Copies that agree have no pattern, and adding up the days of a large table takes time.
  if signs.counts.is_empty() { return [] }

  var found = signs.patterns_of_days(counts)
  for column in 0..rules.columns.size {
    for damage in signs.damage_in(column) { found.push(:damaged(damage)) }
  }

  found
}

fn Signs.patterns_of_days(self, counts: DayCounts) -> List<Pattern> {
  compared = counts.rows_by_day(:source_compared)
  source_left_out = counts.rows_by_day(:source_left_out)
  warehouse_set_aside = counts.rows_by_day(:warehouse_set_aside)
  warehouse_left_out = counts.rows_by_day(:warehouse_left_out)

  // If a day's load never ran, its new rows are missing, and the rows that it changed are stale.
  absent = runs_of_days(compared, (day, rows) => {
    missing = @count(:missing_on(day))
    missing > 0
      and missing + @count(:moved_from(day)) == rows
      and @count(:loaded_on(day)) == 0
      and not warehouse_set_aside.has(day)
      and not warehouse_left_out.has(day)
  })

  // Nothing is known about the copies of a row that's left out.
  loaded_twice = runs_of_days(compared, (day, rows) => {
    @count(:copied_on(day)) == rows
      and not source_left_out.has(day)
      and not warehouse_left_out.has(day)
  })

  absent.map(days => Pattern.absent(days, @missing_in(days)))
    + loaded_twice.map(days => Pattern.loaded_twice(days))
}

fn Signs.missing_in(self, days: Days) -> Int {
  var missing = 0
  for day in days.first..=days.last { missing += @count(:missing_on(day)) }
  missing
}

// Of the symptoms in one family, only the likeliest is reported. That's the one in the most rows,
// and after that the lowest in this order.
fn family_and_order(symptom: Symptom) -> (Int, Int, Int) {
  match symptom {
    :cut(unit, width) => (0, Int(unit is :bytes), width)
    :missing_became_zero => (1, 0, 0)
    :missing_became_empty => (2, 0, 0)
    :became_missing => (3, 0, 0)
    :shifted(seconds) => (4, 0, seconds)
  }
}

fn Signs.damage_in(self, column: Size) -> List<Damage> {
  // The numbers that are reported are the ones that were counted.
  claim every damage in result {
    damage.column == column
      and fewest_rows <= damage.rows
      and damage.rows == @count(:shows(column, damage.symptom))
      and damage.changed_rows == @count(:changed(column))
  }

  changed_rows = @count(:changed(column))
  var found = List<Damage>()
  for sign, rows in @counts {
    :shows(shown_in, symptom) = sign else continue
    if shown_in != column { continue }

    // Stale rows are shifted by all sorts of amounts, and some of those coincide.
    is_chance = symptom is :shifted(_) and rows * 2 < changed_rows
    if rows >= fewest_rows and not is_chance {
      found.push(Damage { column, symptom, rows, changed_rows })
    }
  }

  found.sort_by(damage => {
    (family, unit, amount) = family_and_order(damage.symptom)
    (family, -damage.rows, unit, amount)
  })

  found.dedup_by(damage => family_and_order(damage.symptom).0)
  found
}

// Returns the source rows that are doubled by an exact copy. It's a set, since a row that's there
// three times mustn't make up for one that's there once.
fn copied_rows(page: Page) -> Set<Size> {
  Set.of(page.differences.filter_map(difference => {
    :doubled(ours, theirs) = difference else return none
    if page.source.form(ours) == page.warehouse.form(theirs) { ours } else { none }
  }))
}

fn Signs.observe(edit self, rules: Rules, page: Page, difference: Difference) {
  match difference {
    :missing(row) => if page.source.day(row, rules.day_column) is some(day) {
      @counts.increment(:missing_on(day))
    }
    :altered(ours, theirs) => {
      if page.source.day(ours, rules.day_column) is some(day)
          and page.warehouse.day(theirs, rules.day_column) != day {
        @counts.increment(:moved_from(day))
      }

      page.source.each_changed_column(ours, page.warehouse, theirs, column => {
        @counts.increment(:changed(column))
        found = page.source.with_value(ours, column, original => {
          page.warehouse.with_value(
            theirs,
            column,
            loaded => symptoms.explain(original, loaded, rules.columns[column].kind),
          )
        })

        for symptom in found { @counts.increment(:shows(column, symptom)) }
      })
    }
    :doubled(_, _) | :extra(_) => {}
  }
}

// Returns the days that pass the test, with consecutive ones joined.
fn runs_of_days(
  rows_by_day: Map<DayNumber, Int>,
  passes: fn(DayNumber, Int) -> Bool,
) -> List<Days> {
  // A run never takes in a day that has no rows, or doesn't pass.
  claim every found in result {
    every covered in found.first..found.last + 1 {
      rows_by_day.get(covered) is some(count) and passes(covered, count)
    }
  }

  var runs = List<Days>()
  for day in rows_by_day.keys().sorted() {
    rows = rows_by_day.get(day) else panic("the day is one of the keys")
    if not passes(day, rows) { continue }

    if runs.last() is some(run) and run.last + 1 == day {
      runs[runs.size - 1] = Days { first: run.first, last: day, rows: run.rows + rows }
    } else {
      runs.push(Days { first: day, last: day, rows })
    }
  }

  runs.filter(run => run.rows >= fewest_rows)
}
