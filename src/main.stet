// reconcile SOURCE WAREHOUSE --rules FILE [--cutoff TIME]
//
// Exits as diff does: with 0 if the copies agree, 1 if they differ, and 2 if it couldn't tell.
import cli
import io
import system
import ./comparison { BadExport, Side, Task }
import ./cutoffs { Cutoff }
import ./exports { Export }
import ./inputs { Input }
import ./report { Report, Verdict }
import ./rules
import ./times

// Checks whether two CSV exports of a table have the same rows, in any order.
data Options {
  source: cli.File,     // the export that's taken to be right
  warehouse: cli.File,  // the export of the copy
  rules: cli.File,      // declares the key, the columns and how to compare them
  cutoff: Text?,        // leave out rows that changed after this, such as 2027-01-06T02:00:00Z
  max_rows: Size?,      // list at most N differences of each kind
}

Options is cli.Cli {
  source as "SOURCE"
  warehouse as "WAREHOUSE"
  rules as "-r --rules FILE"
  cutoff as "-c --cutoff TIME"
  max_rows as "-n --max-rows N"
}

type BadCutoff { message: Text }

// A bare date is refused, since it could mean either end of that day.
fn read_cutoff(option: Text?, declared: rules.Rules) -> Cutoff? {
  text = try option
  column = declared.cutoff_column
    else fail BadCutoff { message: "needs a cutoff_column in the rules" }
  if times.parse(text) is some(time) and not time.is_whole_day {
    return Cutoff { column, at: time.start }
  }

  fail BadCutoff { message: "needs a date and a time, such as 2027-01-06T02:00:00Z" }
}

fn open(side: Side, take input: Input, columns: [rules.Column], dialect: rules.Dialect) -> Export {
  Export.new(input, columns, dialect) catch exports.Unreadable(reason) {
    fail BadExport { side, reason }
  }
}

// Compares the exports, and prints the report.
fn run(options: Options) -> Verdict {
  declared = rules.parse(io.read(options.rules.path()))
  cutoff = read_cutoff(options.cutoff, declared)
  var opened = inputs.open_all([options.source.path(), options.warehouse.path()])
  source = open(:source, opened.remove(0), declared.columns, declared.source)
  warehouse = open(:warehouse, opened.remove(0), declared.columns, declared.warehouse)
  outcome = Report.of(Task { source, warehouse, rules: declared, cutoff }, options.max_rows)
  io.with_stdout(add => outcome.write(add))
  outcome.verdict()
}

fn main() -> u8 {
  // Apart from --help, it only exits with 0 if it compared the exports and found them clean.
  claim result != 0 or cli.report called or any Report.of returned outcome { outcome.is_clean() }

  // Once the report is printed, what's in it decides the code.
  claim if run returned _ {
    every Report.of returned outcome {
      result == if outcome.is_clean() { 0 } else if outcome.has_difference() { 1 } else { 2 }
    }
  }

  options = cli.read<Options>("reconcile") catch e { return cli.report(e) }
  verdict = run(options) catch failure {
    message: Text = match failure {
      io.Error(e) => "{e.unquoted()}"
      rules.Invalid(e) => "{options.rules.text()}: {e.message}"
      BadCutoff(e) => "--cutoff {e.message}"
      BadExport(e) => {
        file = if e.side is :source { options.source } else { options.warehouse }
        "{file.text()}: line {e.reason.line}: {e.reason.message}"
      }
    }

    return io.report(2, "reconcile: {system.unquoted_line(message)}")
  }

  match verdict {
    :agree => 0
    :differ => 1
    :nothing_compared => io.report(2, "reconcile: nothing was compared, so check --cutoff")
  }
}
