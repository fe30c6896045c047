// These tests run the real main on a simulated machine. This file has their helpers, and the tests
// of what can go wrong in any run. Those in command/ have a file for each topic.
import sim
import tasks
import server/scenarios { CommandResult, read_file, run_command, start_command, write_file }
import ./samples

const source = """
  id,shop,total,note,at
  1,North,19.90,,2027-01-05 08:00:00
  2,North,,"",2027-01-05 09:00:00
  3,South,5,"two
  lines",2027-01-06 10:00:00
  10,South,7.5,ok,2027-01-06 11:00:00
  """

pub const faithful = """
  shop|id|at|total|note
  south|10|2027-01-06T12:00:00+01:00|7.50|ok
  north |2|2027-01-05T09:00:00Z|NULL|
  SOUTH|3.0|2027-01-06T10:00:00Z|5.00|"two
  lines"
  north|1|2027-01-05T08:00:00Z|19.899999999|NULL
  """

// The machine starts with the files rules, source and warehouse, which are two copies that agree.
pub fn with_tool(scene: fn()) {
  files = [("rules", samples.rules_text), ("source", source), ("warehouse", faithful)]
  scenarios.run(main, autostart: false, files: files.map(x => (x.0, x.1.bytes)), scene)
}

pub fn write_inputs(declared: [u8], ours: [u8], theirs: [u8]) {
  write_file("rules", declared)
  write_file("source", ours)
  write_file("warehouse", theirs)
}

// A table whose two exports have the same header.
pub data Table { rules: Text, header: Text }

pub fn Table.write(self, ours: [Str], theirs: [Str]) {
  write_inputs(@rules, @export(ours), @export(theirs))
}

fn Table.export(self, rows: [Str]) -> Text { "{@header}\n" + rows.map(row => "{row}\n").join("") }

pub const names = Table {
  header: "id,name",
  rules: `{"key": ["id"], "columns": [{"name": "id", "kind": "decimal"}, {"name": "name", "kind": "text"}]}`,
}

pub const versions = Table { header: samples.version_header, rules: samples.version_rules_text }

pub const new_1 = "1,new,2027-01-04,2027-01-04 10:00:00"
pub const paid_1 = "1,paid,2027-01-04,2027-01-05 10:00:00"
pub const unpaid_2 = "2,unpaid,2027-01-04,2027-01-04 11:00:00"
pub const paid_2 = "2,paid,2027-01-04,2027-01-05 11:00:00"
pub const new_3 = "3,new,2027-01-05,2027-01-05 12:00:00"

pub const this_year = "--since 2027-01-01T00:00:00Z"

pub fn compare(options: Str = "") -> CommandResult {
  run_command("source warehouse --rules rules {options}".trim())
}

// Replaces the warehouse's export first.
pub fn compare_to(warehouse: Str, options: Str = "") -> CommandResult {
  write_file("warehouse", warehouse)
  compare(options)
}

pub const old_repair = "repair_action,id,status\ndelete,3,new\n"
pub const new_repair = "repair_action,id,status\ndelete,1,new\ninsert,1,paid\ninsert,2,paid\n"

pub const status_report = """
  The copies differ: 1 missing, 0 doubled, 1 altered, 0 extra.

  The source: 3 rows compared
    checksum 000000012889605d-00000001ffc3a0d0-000000020f4c1dcc-0000000237343128
  The warehouse: 2 rows compared
    checksum 00000000915bc063-0000000163f14011-000000016f0e7b58-00000001e7034569

  Missing
    id=2: source line 3

  Altered
    id=1: source line 2, warehouse line 3
      status: "paid" -> "new"

  """

const statuses = Table { header: "id,status", rules: names.rules.replace(`: "name"`, `: "status"`) }

// Two keys differ, and the file fix has an earlier night's repair.
pub fn with_statuses(scene: fn()) {
  with_tool(() => {
    statuses.write(["1,paid", "2,paid", "3,new"], ["3,new", "1,new"])
    write_file("fix", old_repair)
    scene()
  })
}

// Other tests cover the checksums' values.
pub fn expect_report(result: CommandResult, exit_code: Int, report: Str) {
  expect result.stdout.lines().filter(line => not line.starts_with("  checksum ")).join("\n")
    == report
  expect result.exit_code == exit_code and result.stderr == ""
}

pub fn trouble(message: Str) -> CommandResult {
  CommandResult { exit_code: 2, stderr: "reconcile: {message}\n" }
}

// Expects the repair to be refused, both for a file and for standard output. Only the first run
// prints the report.
pub fn expect_refusal(options: Str, message: Str, limit: Int? = none) {
  write_file("fix", old_repair)
  report = compare(options).stdout
  all = if limit is some(most) { "--max-repairs {most} {options}" } else { "{options}" }
  expect compare("--repair fix {all}") == CommandResult { ..trouble(message), stdout: report }
  expect read_file("fix") == old_repair
  expect compare("--repair - {all}") == trouble(message)
}

test "what can't be read gives an error, and no verdict" with scenarios {
  with_tool(() => {
    expect run_command("source absent -r rules") == trouble("absent: no such file or folder")
    expect compare_to("") == trouble("warehouse: line 1: there's no header")
    expect compare_to("{faithful}\nwest|4")
      == trouble("warehouse: line 7: the row has fewer cells than the header")
    write_file("source", "{source}\n5,\"West")
    expect compare() == trouble("source: line 7: a quoted cell is never closed")
    write_file("rules", `{"key": [], "columns": []}`)
    expect compare() == trouble("rules: the key needs at least one column")
    expect run_command("source warehouse").exit_code == 2
  })
}

test "a column that the rules don't mention gives an error, and no verdict" with scenarios {
  with_tool(() => {
    names.write(["1,Ann"], [])
    expect compare_to("id,name,region\n1,Ann,EU\n")
      == trouble(`warehouse: line 1: the rules neither declare nor ignore the column "region"`)
  })
}

test "an export that stops early is taken to be whole if its last row has all its cells"
    with scenarios {
  with_tool(() => {
    result = compare_to("shop|id|at|total|note\nsouth|10|2027-01-06T11:00:00Z|7.50|o")
    expect result.exit_code == 1
    expect result.stdout.starts_with("The copies differ: 3 missing, 0 doubled, 1 altered, 0 extra.")
  })
}

// Three rows that are too long for one block. `shift` moves the last two, and keeps the size.
fn long_export(separator: Str, amounts: [Int; 3], shift: Int) -> Text {
  notes = [70_000 + shift, 70_000, 10_000 - shift].map(size => "x".repeat(size))
  rows = List.filled_by(3, id => "{id},a,{amounts[id]},{notes[id]},2027-01-05\n")
  "id,shop,total,note,at\n{rows.join("")}".replace(",", separator)
}

test "an export that's rewritten during a run gets an error or one version's report"
    with scenarios {
  (name, separator) = each(("source", ","), ("warehouse", "|"))

  // The start of the first version and the end of the second would agree with the other export.
  (first, second) =
    (long_export(separator, [1, 1, 2], 0), long_export(separator, [2, 1, 1], each(0, 9)))
  with_tool(() => {
    write_file("source", long_export(",", [1, 1, 1], 0))
    write_file("warehouse", long_export("|", [1, 1, 1], 0))
    refusal = trouble("{name}: it has changed since it was read")
    var allowed: List<CommandResult> = [refusal], refusals = 0
    for version in [first, second] {
      write_file(name, version)
      allowed.push(compare())
    }

    for operation in 1..1000 {
      write_file(name, first)
      (result, rewrite) = sim.pause_at_file_operation(
        operation,
        1m,
        () => compare(),
        _ => {
          _ = tasks.sleep(1s)
          write_file(name, second)
        },
      )

      if rewrite is none { break }
      expect allowed.has(result)
      refusals += Int(result == refusal)
    }

    expect refusals > 0
  })
}

test "a reader that goes away ends the tool with 141" with scenarios {
  with_tool(() => {
    process = start_command("source warehouse -r rules")
    process.close_output()
    expect process.wait_for_exit(1m) == 141
  })
}

test "a damaged export is refused or reported, with no panic or hang" (
  position: u16,
  new_byte: u8?,
) {
  var text = copy faithful.bytes
  at = Int(position) % text.size
  if new_byte is some(byte) { text[at] = byte } else { text.truncate(at) }
  _ = tasks.isolated(limits: tasks.Limits { cpu: :total(5s), memory: 1 << 28 }, () => {
    declared = samples.order_rules()
    ours = samples.read_source(source, declared)
    theirs = Export.new(Input.of(text), declared.columns, declared.warehouse) catch _ { return }
    task = Task { source: ours, warehouse: theirs, rules: declared }
    (Report.of(task, none) catch _ { return }).write(_ => {})
  })
}
