// reconcile SOURCE WAREHOUSE --rules FILE [--cutoff TIME] [--since TIME]
//   [--repair FILE [--max-repairs N]]
//
// Exits as diff does: with 0 if the copies agree, 1 if they differ, and 2 if it couldn't tell.
import cli
import io
import json
import system
import ./comparison { BadExport, Task }
import ./exports { Export, Side }
import ./inputs { Input }
import ./outputs
import ./periods { Period }
import ./repairs { Draft }
import ./report { Report, Verdict }
import ./rules
import ./times

// Checks whether two CSV exports of a table have the same rows, in any order.
data Options {
  source: cli.File,         // the export that's taken to be right
  warehouse: cli.File,      // the export of the copy
  rules: cli.File,          // declares the key, the columns and how to compare them
  cutoff: Text?,            // leave out rows that changed after this, such as 2027-01-06T02:00:00Z
  since: Text?,             // leave out keys whose rows all last changed before this
  max_rows: Size?,          // list at most N differences of each kind
  repair: cli.FileOrDash?,  // write the rows to delete and insert, or with - print only those
  max_repairs: Size?,       // refuse a repair that covers more than N keys
}

Options is cli.Cli {
  source as "SOURCE"
  warehouse as "WAREHOUSE"
  rules as "-r --rules FILE"
  cutoff as "-c --cutoff TIME"
  since as "--since TIME"
  max_rows as "-n --max-rows N"
  repair as "--repair FILE"
  max_repairs as "--max-repairs N"
}

fn Options.export(self, side: Side) -> cli.File {
  if side is :source { @source } else { @warehouse }
}

type BadTime { message: Text }

// A bare date is refused, since it could mean either end of that day.
fn read_time(name: Str, option: Text?) -> times.Instant? {
  if times.parse(try option) is some(time) and not time.is_whole_day { return time.start }

  fail BadTime { message: "{name} needs a date and a time, such as 2027-01-06T02:00:00Z" }
}

fn read_period(options: Options, declared: rules.Rules) -> Period? {
  if options.since is none and options.cutoff is none { return none }

  name = if options.since is none { "--cutoff" } else { "--since" }
  column = declared.cutoff_column
    else fail BadTime { message: "{name} needs a cutoff_column in the rules" }
  (since, cutoff) = (read_time("--since", options.since), read_time("--cutoff", options.cutoff))
  if since is some(start) and cutoff is some(end) and periods.is_earlier(end, start) {
    fail BadTime { message: "--since can't be later than --cutoff" }
  }

  Period { column, since, cutoff }
}

fn open(side: Side, take input: Input, columns: [rules.Column], dialect: rules.Dialect) -> Export {
  Export.new(input, columns, dialect) catch exports.Unreadable(reason) {
    fail BadExport { side, reason }
  }
}

type NoRepair { message: Text }

fn check_not_an_input(file: cli.File, options: Options) {
  claim if succeeds {
    io.is_same_file.calls.size == 3 and not io.is_same_file returned true
  }

  for input in [options.source, options.warehouse, options.rules] {
    if io.is_same_file(file.path(), input.path()) {
      fail NoRepair { message: "--repair would overwrite {input.text()}" }
    }
  }
}

// Refuses what can be refused before comparing.
fn check_repair(target: cli.FileOrDash, options: Options, declared: rules.Rules) {
  // A file that can't even be looked at still gets its report. It's checked again before it's
  // saved.
  if target.file() is some(file) {
    check_not_an_input(file, options) catch io.Error(_) {}
  }

  if declared.warehouse.names.has(repairs.action_heading) {
    fail NoRepair {
      message: "--repair can't be used if the warehouse has a column called {repairs.action_heading}",
    }
  }
}

fn describe(refusal: repairs.Refusal, options: Options, declared: rules.Rules) -> Text {
  match refusal {
    :incomplete(side) => {
      export = "the {side.name} export {options.export(side).text()}"
      "the repair is refused: {export} may be incomplete, since it doesn't end with a line feed"
    }
    :too_many(keys) => {
      count = "{keys.with_commas()} {if keys == 1 { "key" } else { "keys" }}"
      "the repair covers {count}, which is more than --max-repairs allows"
    }
    :no_marker(column) => {
      (name, heading) = (declared.columns[column].name, declared.warehouse.names[column])
      alias = if heading == name { "" } else { " (the warehouse's {json.quote(heading)})" }
      "the repair has a missing value in {json.quote(name)}{alias}, but the warehouse has no marker for one"
    }
  }
}

fn write_repair(draft: Draft, target: cli.FileOrDash, options: Options, declared: rules.Rules) {
  repair = draft.approve(options.max_repairs) catch repairs.Refusal(refusal) {
    fail NoRepair { message: describe(refusal, options, declared) }
  }

  {
    if target.file() is some(file) { check_not_an_input(file, options) }
    outputs.write(repair, target.path())
  } catch io.Error(e) {
    fail NoRepair { message: "the repair can't be written: {e.unquoted()}" }
  }
}

// Compares the exports, prints the report, and then writes any repair. That comes last, so that no
// other error can follow it.
fn run(options: Options) -> Verdict {
  // The verdict is the report's.
  claim if succeeds {
    every Report.new returned outcome {
      (result is :agree) == outcome.is_clean() and (result is :differ) == outcome.has_difference()
    }
  }

  // There's no verdict that a repair should go with, unless the repair was written.
  claim if succeeds and options.repair is not none and result is not :nothing_compared(_) {
    outputs.write returned _
  }

  // Once it's written, nothing else can fail. Without --repair, that holds once the report is.
  claim if outputs.write returned _ { succeeds }
  claim if options.repair is none and io.with_stdout returned _ { succeeds }

  // Nothing is written unless it was asked for, rows were compared, and it wasn't refused.
  claim before outputs.write(_, _) {
    options.repair is not none
      and Draft.approve returned _
      and last Report.verdict returned :agree | :differ
  }

  // A file is only written once it's known not to be an export or the rules.
  claim before outputs.write(_, path) { path is none or check_not_an_input returned _ }

  // No repair changes a row if either export is incomplete.
  claim before outputs.write(repair, _) {
    repair.is_empty() or every open returned export { not export.input.is_incomplete() }
  }

  if options.max_repairs is not none and options.repair is none {
    fail NoRepair { message: "--max-repairs needs --repair" }
  }

  declared = rules.parse(io.read(options.rules.path()))
  period = read_period(options, declared)
  if options.repair is some(target) { check_repair(target, options, declared) }

  var opened = inputs.open_all([options.source.path(), options.warehouse.path()])
  source = open(:source, opened.remove(0), declared.columns, declared.source)
  warehouse = open(:warehouse, opened.remove(0), declared.columns, declared.warehouse)
  task = Task { source, warehouse, rules: declared, period }
  target = options.repair else {
    outcome = Report.of(task, options.max_rows)
    io.with_stdout(add => outcome.write(add))
    return outcome.verdict()
  }

  prints_report = target.file() is not none
  (outcome, draft) =
    repairs.report_and_draft(task, if prints_report { options.max_rows } else { 0 })
  if prints_report { io.with_stdout(add => outcome.write(add)) }
  verdict = outcome.verdict()
  if verdict is not :nothing_compared(_) { write_repair(draft, target, options, declared) }
  verdict
}

fn main() -> u8 {
  // The claims on run cover every change to a file.
  claim never uses files except [files.read, outputs.write]
  claim never uses outputs.write except [run]

  // Apart from --help, it only exits with 0 if it compared the exports and found them clean.
  claim result != 0 or cli.report called or any Report.new returned outcome { outcome.is_clean() }

  // Once the report and any repair are written, what's in the report decides the code.
  claim if run returned _ {
    every Report.new returned outcome {
      result == if outcome.is_clean() { 0 } else if outcome.has_difference() { 1 } else { 2 }
    }
  }

  options = cli.read<Options>("reconcile") catch e { return cli.report(e) }
  verdict = run(options) catch failure {
    message: Text = match failure {
      io.Error(e) => "{e.unquoted()}"
      rules.Invalid(e) => "{options.rules.text()}: {e.message}"
      BadTime(e) => e.message
      NoRepair(e) => e.message
      outputs.Unsure(e) => "the repair may or may not have been saved: {e.cause.unquoted()}"
      BadExport(e) => "{options.export(e.side).text()}: line {e.reason.line}: {e.reason.message}"
    }

    return io.report(2, "reconcile: {system.unquoted_line(message)}")
  }

  match verdict {
    :agree => 0
    :differ => 1
    :nothing_compared(:cutoff) => io.report(2, "reconcile: nothing was compared, so check --cutoff")
    :nothing_compared(:since) => io.report(2, "reconcile: nothing was compared, so check --since")
  }
}
