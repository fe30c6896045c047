// These tests run the real main on a simulated machine. This file has their helpers, and the tests
// of what can go wrong in any run. Those in command/ have a file for each topic.
import file_details
import sim
import tasks
import server/scenarios {
  CommandResult, main_host, read_file, run_command, start_command, write_file,
}
import ./samples

const source = """
  id,shop,total,note,at
  1,North,19.90,,2027-01-05 08:00:00
  2,North,,"",2027-01-05 09:00:00
  3,South,5,"two
  lines",2027-01-06 10:00:00
  10,South,7.5,ok,2027-01-06 11:00:00
  """

pub const faithful = """
  shop|id|at|total|note
  south|10|2027-01-06T12:00:00+01:00|7.50|ok
  north |2|2027-01-05T09:00:00Z|NULL|
  SOUTH|3.0|2027-01-06T10:00:00Z|5.00|"two
  lines"
  north|1|2027-01-05T08:00:00Z|19.899999999|NULL
  """

// The machine starts with the files rules, source and warehouse, which are two copies that agree.
pub fn with_tool(scene: fn()) {
  files = [("rules", samples.rules_text), ("source", source), ("warehouse", faithful)]
  scenarios.run(main, autostart: false, files: files.map(x => (x.0, x.1.bytes)), scene)
}

pub fn write_inputs(declared: [u8], ours: [u8], theirs: [u8]) {
  write_file("rules", declared)
  write_file("source", ours)
  write_file("warehouse", theirs)
}

// A table whose two exports have the same header.
pub data Table { rules: Text, header: Text }

pub fn Table.write(self, ours: [Str], theirs: [Str]) {
  write_inputs(@rules, @export(ours), @export(theirs))
}

fn Table.export(self, rows: [Str]) -> Text { "{@header}\n" + rows.map(row => "{row}\n").join("") }

pub const names = Table {
  header: "id,name",
  rules: `{"key": ["id"], "columns": [{"name": "id", "kind": "decimal"}, {"name": "name", "kind": "text"}]}`,
}

pub const versions = Table { header: samples.version_header, rules: samples.version_rules_text }

pub const new_1 = "1,new,2027-01-04,2027-01-04 10:00:00"
pub const paid_1 = "1,paid,2027-01-04,2027-01-05 10:00:00"
pub const unpaid_2 = "2,unpaid,2027-01-04,2027-01-04 11:00:00"
pub const paid_2 = "2,paid,2027-01-04,2027-01-05 11:00:00"
pub const new_3 = "3,new,2027-01-05,2027-01-05 12:00:00"

pub const this_year = "--since 2027-01-01T00:00:00Z"

pub fn compare(options: Str = "") -> CommandResult {
  run_command("source warehouse --rules rules {options}".trim())
}

// Replaces the warehouse's export first.
pub fn compare_to(warehouse: Str, options: Str = "") -> CommandResult {
  write_file("warehouse", warehouse)
  compare(options)
}

pub const old_repair = "repair_action,id,status\ndelete,3,new\n"

// Other tests cover the checksums' values.
pub fn expect_report(result: CommandResult, exit_code: Int, report: Str) {
  expect result.stdout.lines().filter(line => not line.starts_with("  checksum ")).join("\n")
    == report
  expect result.exit_code == exit_code and result.stderr == ""
}

pub fn trouble(message: Str) -> CommandResult {
  CommandResult { exit_code: 2, stderr: "reconcile: {message}\n" }
}

// Expects the repair to be refused, both for a file and for standard output. Only the first run
// prints the report.
pub fn expect_refusal(options: Str, message: Str, limit: Int? = none) {
  write_file("fix", old_repair)
  report = compare(options).stdout
  all = if limit is some(most) { "--max-repairs {most} {options}" } else { "{options}" }
  expect compare("--repair fix {all}") == CommandResult { ..trouble(message), stdout: report }
  expect read_file("fix") == old_repair
  expect compare("--repair - {all}") == trouble(message)
}

test "what can't be read gives an error, and no verdict" with scenarios {
  with_tool(() => {
    expect run_command("source absent -r rules") == trouble("absent: no such file or folder")
    expect compare_to("") == trouble("warehouse: line 1: there's no header")
    expect compare_to("{faithful}\nwest|4")
      == trouble("warehouse: line 7: the row has fewer cells than the header")
    write_file("source", "{source}\n5,\"West")
    expect compare() == trouble("source: line 7: a quoted cell is never closed")
    write_file("rules", `{"key": [], "columns": []}`)
    expect compare() == trouble("rules: the key needs at least one column")
    expect run_command("source warehouse").exit_code == 2
  })
}

test "an export that stops early is taken to be whole if its last row has all its cells"
    with scenarios {
  with_tool(() => {
    result = compare_to("shop|id|at|total|note\nsouth|10|2027-01-06T11:00:00Z|7.50|o")
    expect result.exit_code == 1
    expect result.stdout.starts_with("The copies differ: 3 missing, 0 doubled, 1 altered, 0 extra.")
  })
}

// Three rows that are too long for one block. `shift` moves the last two, and keeps the size.
fn long_export(separator: Str, amounts: [Int; 3], shift: Int) -> Text {
  notes = [70_000 + shift, 70_000, 10_000 - shift].map(size => "x".repeat(size))
  rows = List.filled_by(3, id => "{id},a,{amounts[id]},{notes[id]},2027-01-05\n")
  "id,shop,total,note,at\n{rows.join("")}".replace(",", separator)
}

test "an export that's rewritten during a run gets an error or one version's report"
    with scenarios {
  (name, separator) = each(("source", ","), ("warehouse", "|"))

  // The start of the first version and the end of the second would agree with the other export.
  (first, second) =
    (long_export(separator, [1, 1, 2], 0), long_export(separator, [2, 1, 1], each(0, 9)))
  with_tool(() => {
    write_file("source", long_export(",", [1, 1, 1], 0))
    write_file("warehouse", long_export("|", [1, 1, 1], 0))
    refusal = trouble("{name}: it has changed since it was read")
    var allowed: List<CommandResult> = [refusal], refusals = 0
    for version in [first, second] {
      write_file(name, version)
      allowed.push(compare())
    }

    for operation in 1..1000 {
      write_file(name, first)
      (result, rewrite) = sim.pause_at_file_operation(
        operation,
        1m,
        () => compare(),
        _ => {
          _ = tasks.sleep(1s)
          write_file(name, second)
        },
      )

      if rewrite is none { break }
      expect allowed.has(result)
      refusals += Int(result == refusal)
    }

    expect refusals > 0
  })
}

test "a reader that goes away ends the tool with 141" with scenarios {
  with_tool(() => {
    process = start_command("source warehouse -r rules")
    process.close_output()
    expect process.wait_for_exit(1m) == 141
  })
}

test "a damaged export is refused or reported, with no panic or hang" (
  position: u16,
  new_byte: u8?,
) {
  var text = copy faithful.bytes
  at = Int(position) % text.size
  if new_byte is some(byte) { text[at] = byte } else { text.truncate(at) }
  _ = tasks.isolated(limits: tasks.Limits { cpu: :total(5s), memory: 1 << 28 }, () => {
    declared = samples.order_rules()
    ours = samples.export_of(source, declared)
    theirs = Export.new(Input.of(text), declared.columns, declared.warehouse) catch _ { return }
    task = Task { source: ours, warehouse: theirs, rules: declared }
    (Report.of(task, none) catch _ { return }).write(_ => {})
  })
}

const example_rules: [u8] = embed "../example/rules.json"
const example_source: [u8] = embed "../example/source.csv"
const example_warehouse: [u8] = embed "../example/warehouse.csv"

test "--repair - prints the repair instead of the report, and --max-rows doesn't shorten it"
    with scenarios {
  repair = """
    repair_action|updated_at|order_id|customer|total_usd|discount
    delete|2027-01-03T17:40:00Z|2|PRIYA NATARA|250|0.1
    insert|2027-01-03 17:40:00|2|Priya Natarajan|250|0.1
    insert|2027-01-04 08:05:00|3|Chen Wei|8.25|NULL
    insert|2027-01-04 13:30:00|4|Smith, John|74.00|0
    delete|2027-01-05T10:00:00Z|5|MARIA GARCIA|12.5|NULL
    insert|2027-01-05 10:00:00|5|Maria Garcia Lopez|12.50|NULL
    delete|2027-01-05T11:20:00Z|6|ZOË MÜLLER|99.99|0
    insert|2027-01-05 11:20:00|6|Zoë Müller|99.99|NULL
    delete|2027-01-05T19:45:00Z|7|OLU ADEYEMI|41|0.050
    delete|2027-01-05T19:45:00Z|7|OLU ADEYEMI|41|0.050
    insert|2027-01-05 19:45:00|7|Olu Adeyemi|41.00|0.05

    """

  with_tool(() => {
    write_inputs(example_rules, example_source, example_warehouse)
    expect compare("--cutoff 2027-01-06T02:00:00Z --max-rows 1 --repair -")
      == CommandResult { exit_code: 1, stdout: repair }
  })
}

test "a repair keeps each value's bytes, and quotes them for the warehouse" with scenarios {
  declared = """
    \{
      "key": ["id"],
      "columns": [
        \{"name": "id", "kind": "decimal"},
        \{"name": "note", "kind": "text", "trim": true},
        \{"name": "total", "kind": "decimal", "places": 2}
      ],
      "warehouse": \{"separator": "|", "missing": ["\\\\N", "NULL"]}
    }
    """

  ours = [
    "\u{feff}id,note,total",
    "1,,1.005",
    `2,"",0`,
    "3,NULL,",
    `4,\N,n/a`,
    "5,a|b,1e2",
    `6,"say ""hi""","7"`,
    "7,\"one\ntwo\",-0.50",
    `8," a, b ",3`,
    "9,same,4\r\n",
  ].join("\r\n")

  repair = """
    repair_action|id|note|total
    delete|1|""|\\N
    insert|1|\\N|1.005
    insert|2|""|0
    insert|3|"NULL"|\\N
    insert|4|"\\N"|n/a
    insert|5|"a|b"|1e2
    insert|6|"say ""hi\"\"\"|7
    insert|7|"one
    two"|-0.50
    insert|8| a, b |3

    """

  with_tool(() => {
    write_inputs(declared, ours, "id|note|total\n9|same|4.001\n1|\"\"|NULL\n")
    expect compare("--repair -") == CommandResult { exit_code: 1, stdout: repair }
  })
}

const new_repair = "repair_action,id,status\ndelete,1,new\ninsert,1,paid\ninsert,2,paid\n"

const status_report = """
  The copies differ: 1 missing, 0 doubled, 1 altered, 0 extra.

  The source: 3 rows compared
    checksum 000000012889605d-00000001ffc3a0d0-000000020f4c1dcc-0000000237343128
  The warehouse: 2 rows compared
    checksum 00000000915bc063-0000000163f14011-000000016f0e7b58-00000001e7034569

  Missing
    id=2: source line 3

  Altered
    id=1: source line 2, warehouse line 3
      status: "paid" -> "new"

  """

const statuses = Table { header: "id,status", rules: names.rules.replace(`: "name"`, `: "status"`) }

// Two keys differ, and the file fix has an earlier night's repair.
fn with_statuses(scene: fn()) {
  with_tool(() => {
    statuses.write(["1,paid", "2,paid", "3,new"], ["3,new", "1,new"])
    write_file("fix", old_repair)
    scene()
  })
}

test "--repair FILE replaces or creates the file, and prints the usual report" with scenarios {
  name = each("fix", "fresh")
  with_statuses(() => {
    expect compare("--repair {name}") == CommandResult { exit_code: 1, stdout: status_report }
    expect read_file(name) == new_repair

    expect run_command("source source -r rules --repair {name}")
      == run_command("source source -r rules")
    expect read_file(name) == "repair_action,id,status\n"
  })
}

test "a repair can be compared as a table, but not repaired" with scenarios {
  declared = """
    \{
      "key": ["id", "repair_action"],
      "columns": [
        \{"name": "repair_action", "kind": "text"},
        \{"name": "id", "kind": "text"},
        \{"name": "status", "kind": "text"}
      ]
    }
    """

  report = """
    The copies agree.

    The source: 3 rows compared
      checksum 0000000074a6f838-00000001170c526f-00000001d15d9bfa-00000000f92ebcae
    The warehouse: 3 rows compared
      checksum 0000000074a6f838-00000001170c526f-00000001d15d9bfa-00000000f92ebcae

    """

  with_statuses(() => {
    _ = compare("--repair fix")
    write_file("rules", declared)
    write_file("expected", new_repair)
    expect run_command("expected fix --rules rules") == CommandResult { stdout: report }
    expect run_command("expected fix --rules rules --repair {each("-", "other")}")
      == trouble("--repair can't be used if the warehouse has a column called repair_action")
    expect read_file("other") is none
  })
}

test "repair_action may be a heading of the source, or one that's ignored" with scenarios {
  declared = """
    \{
      "key": ["repair_action"],
      "columns": [\{"name": "repair_action", "kind": "text", "warehouse_name": "step"}],
      "warehouse": \{"ignore": ["repair_action"]}
    }
    """

  with_tool(() => {
    write_inputs(declared, "repair_action\na\n", "repair_action,step\nx,b\n")
    expect compare("--repair -")
      == CommandResult { exit_code: 1, stdout: "repair_action,step\ninsert,a\ndelete,b\n" }
  })
}

test "a repair never overwrites an export or the rules, by any name" with scenarios {
  paths: List<Path> = ["source", "warehouse", "rules"]
  at = each(0..3)
  input = ["source", "warehouse", "rules"][at]
  with_statuses(() => {
    before = read_file(input)
    main_host().run_function(() => {
      file_details.make_symlink(paths[at], "soft")
      file_details.make_hard_link(paths[at], "hard")
    })

    for name in ["{input}", "./{input}", "/here/{input}", "soft", "hard"] {
      expect compare("--repair {name}") == trouble("--repair would overwrite {input}")
      expect read_file(input) == before
    }
  })
}

test "a run that compared nothing, or met an error, writes no repair" with scenarios {
  with_tool(() => {
    expect_refusal("-c 2020-01-01T00:00:00Z", "nothing was compared, so check --cutoff")
    write_file("warehouse", "{faithful}\nwest|4")
    expect_refusal("", "warehouse: line 7: the row has fewer cells than the header")
  })
}

const no_marker_rules = """
  \{
    "key": ["id"],
    "columns": [
      \{"name": "id", "kind": "decimal"},
      \{"name": "note", "kind": "text"},
      \{"name": "total", "kind": "decimal", "warehouse_name": "usd"}
    ],
    "warehouse": \{"missing": []}
  }
  """

fn no_marker(column: Str) -> Text {
  "the repair has a missing value in {column}, but the warehouse has no marker for one"
}

test "if the warehouse has no marker, the repair's first missing value is named" with scenarios {
  // The keys between the first and the last fill several pages.
  middle = List.filled_by(1000, id => "{id + 2},a,1\n").join("")
  (first, last, column) = each(
    ("1,,1", "9999,a,", `"note"`),
    ("1,a,", "9999,,1", `"total" (the warehouse's "usd")`),
    ("1,,", "9999,a,1", `"total" (the warehouse's "usd")`),
    ("1,a,1", "9999,,1", `"note"`),
  )

  with_tool(() => {
    write_inputs(no_marker_rules, "id,note,total\n{last}\n{middle}{first}\n", "usd,id,note\n")
    expect_refusal("", no_marker(column))
  })
}

test "a file that can't be written is an error, after the report" with scenarios {
  (name, reason) = each(("absent/fix", "no such file or folder"), ("locked", "access is denied"))

  with_statuses(() => {
    main_host().edit_disk(disk => { disk.denied = ["locked"] })
    expect compare("--repair {name}") == CommandResult {
      ..trouble("the repair can't be written: {name}: {reason}"),
      stdout: status_report,
    }
  })
}

fn too_many(keys: Str) -> Text {
  "the repair covers {keys}, which is more than --max-repairs allows"
}

test "--max-repairs refuses a repair that covers more keys" with scenarios {
  with_statuses(() => {
    expect compare("--repair fix --max-repairs 1")
      == CommandResult { ..trouble(too_many("2 keys")), stdout: status_report }
    expect read_file("fix") == old_repair

    write_file("warehouse", "id,status\n1,paid\n2,paid\n")
    expect_refusal("", too_many("1 key"), limit: 0)
    expect compare("--max-repairs 9") == trouble("--max-repairs needs --repair")
  })
}

test "a key counts once, and all its rows are replaced, in their exports' order" with scenarios {
  declared = """
    \{
      "key": ["sku", "shop"],
      "columns": [
        \{"name": "sku", "kind": "text", "fold_case": true},
        \{"name": "shop", "kind": "decimal"},
        \{"name": "count", "kind": "decimal"}
      ]
    }
    """

  repair = """
    repair_action,count,shop,sku
    delete,0,1,
    insert,8,1,
    delete,1,9,A-1
    insert,6,9,a-1
    delete,7,10,A-1
    delete,5,10.0,a-1
    insert,5,10,a-1
    delete,4,1,B-2
    insert,9,1,b-2
    insert,4,1,b-2
    delete,3,1,D-4

    """

  with_tool(() => {
    write_inputs(
      declared,
      "sku,shop,count\nb-2,1,9\nb-2,1,4\na-1,10,5\na-1,9,6\nc-3,1,2\nc-3,1,2\n,1,8\n",
      "count,shop,sku\n7,10,A-1\n4,1,B-2\n2,1,C-3\n5,10.0,a-1\n1,9,A-1\n3,1,D-4\n2,1,c-3\n0,1,\n",
    )
    expect compare("--repair - --max-repairs 5") == CommandResult { exit_code: 1, stdout: repair }
    expect_refusal("", too_many("5 keys"), limit: 4)
  })
}

test "a key that's set aside needs neither room under the limit nor a marker" with scenarios {
  declared = """
    \{
      "key": ["id"],
      "cutoff_column": "updated",
      "columns": [
        \{"name": "id", "kind": "decimal"},
        \{"name": "note", "kind": "text"},
        \{"name": "updated", "kind": "time"}
      ],
      "warehouse": \{"missing": []}
    }
    """

  with_tool(() => {
    write_inputs(
      declared,
      "id,note,updated\n1,a,2027-01-05\n2,,2027-01-06 07:00:00\n",
      "id,note,updated\n2,old,2027-01-05\n1,a,2027-01-05\n",
    )
    expect compare("--cutoff 2027-01-06T02:00:00Z --repair - --max-repairs 0")
      == CommandResult { stdout: "repair_action,id,note,updated\n" }
  })
}

fn incomplete(side: Str, file: Str) -> Text {
  "the repair is refused: the {side} export {file} may be incomplete, since it doesn't end with a line feed"
}

test "a source that's cut off gets its report, but no repair" with scenarios {
  report = """
    The copies differ: 0 missing, 0 doubled, 1 altered, 1 extra.

    The source: 2 rows compared
      checksum 000000014bc85ccd-00000001249c6440-0000000168c4bc3d-00000000f0b14b3f
    The warehouse: 3 rows compared
      checksum 00000000fd6a7dce-00000001e27373cd-0000000282c5e306-0000000159856736

    Altered
      id=2: source line 3, warehouse line 3
        name: "Bo" -> "Bobby"

    Extra
      id=3: warehouse line 4

    """

  with_tool(() => {
    write_inputs(names.rules, "id,name\n1,Ann\n2,Bo", "id,name\n1,Ann\n2,Bobby\n3,Cy\n")
    expect compare() == CommandResult { exit_code: 1, stdout: report }
    expect_refusal("", incomplete("source", "source"), limit: 100)
  })
}

test "so does a warehouse, and that's said before the repair is found too large" with scenarios {
  with_tool(() => {
    write_inputs(names.rules, "id,name\n1,Ann\n2,Bobby\n3,Cy\n", "id,name\n1,Ann\n2,Bobby")
    expect_refusal("", incomplete("warehouse", "warehouse"), limit: 0)
    expect run_command("warehouse source -r rules --repair -")
      == trouble(incomplete("source", "warehouse"))
  })
}

test "wherever an export stops within a line, no repair changes a row" with scenarios {
  declared = `{"key": ["name"], "columns": [{"name": "name", "kind": "text"}]}`
  whole = "name\r\nAnn\n\"B\nob\"\r\nCy\n"
  (ours, theirs) = (whole[..each(1..=whole.size)], whole[..each(1..=whole.size)])
  are_whole = ours.ends_with("\n") and theirs.ends_with("\n")
  side = if ours.ends_with("\n") { "warehouse" } else { "source" }
  with_tool(() => {
    write_inputs(declared, ours, theirs)
    (usual, result) = (compare(), compare("--repair -"))
    match usual.exit_code {
      0 => expect result == CommandResult { stdout: "repair_action,name\n" }
      1 if are_whole => expect result.exit_code == 1 and result.stdout.lines().size > 1
      1 => expect result == trouble(incomplete(side, side))
      else => expect result == usual
    }
  })
}

test "of several reasons to refuse a repair, the first is given" with scenarios {
  with_tool(() => {
    write_inputs(no_marker_rules, "id,note,total\n1,,1\n", "id,note,usd\n")
    expect compare("--repair absent/fix --max-repairs 0").stderr
      == trouble(too_many("1 key")).stderr
    expect compare("--repair absent/fix --max-repairs 1").stderr
      == trouble(no_marker(`"note"`)).stderr
  })
}

const unsynced = "reconcile: the repair was saved, but a power cut could undo that: "
  + "fix: the system reported an error\n"

test "a save that fails once the file is replaced counts as written, with a warning"
    with scenarios {
  is_new = each(false, true)
  with_statuses(() => {
    if is_new { scenarios.remove_file("fix") }
    scenarios.set_disk_fault(:error_after(1))
    expect compare("--repair fix")
      == CommandResult { exit_code: 1, stdout: status_report, stderr: unsynced }
    expect read_file("fix") == new_repair
  })
}

test "one that fails sooner is an error, even if the file already had the same repair"
    with scenarios {
  (fault, before) = (each(scenarios.DiskFault.error, :full), each(old_repair, new_repair))
  with_statuses(() => {
    write_file("fix", before)
    scenarios.set_disk_fault(fault)
    result = compare("--repair fix")
    expect result.exit_code == 2 and result.stdout == status_report
    expect result.stderr.starts_with("reconcile: the repair can't be written: fix: ")
    expect read_file("fix") == before
  })
}

test "another program's save isn't taken for a repair that failed" with scenarios {
  other = each(new_repair.replace("paid", "void"), new_repair + "insert,4,new\n")
  with_statuses(() => {
    for operation in 1..1000 {
      scenarios.set_disk_fault(:error, optional: true)
      (result, saved) = sim.pause_at_file_operation(
        operation,
        1m,
        () => compare("--repair fix"),
        _ => {
          scenarios.remove_file("fix")
          write_file("fix", other)
        },
      )

      if saved is none { break }
      expect result.exit_code == 2 and read_file("fix") == other
    }
  })
}

test "whatever fails, the file is whole, and the exit code says which repair it has"
    with scenarios {
  with_statuses(() => {
    result = simulate(() => compare("--repair fix"))
    (code, saved) = (result.exit_code, read_file("fix"))
    expect saved == old_repair or saved == new_repair
    expect code != 0
    if code == 2
        and not result.stderr.starts_with("reconcile: the repair may or may not have been") {
      expect saved == old_repair
    }

    if code == 1 and result.stderr != unsynced {
      scenarios.power_loss()
      expect read_file("fix") == new_repair
    }
  })
}

test "a report that can't be printed leaves the file as it was" with scenarios {
  with_statuses(() => {
    process = start_command("source warehouse -r rules --repair fix")
    process.close_output()
    expect process.wait_for_exit(1m) == 141 and read_file("fix") == old_repair
  })
}

test "two runs that save to one file at once leave the whole repair of one" with scenarios {
  with_statuses(() => {
    (first, second) = simulate(
      only: [],
      () => tasks.all(
        () => compare("--repair fix"),
        () => run_command("source source -r rules --repair fix"),
      ),
    )

    expect first.exit_code == 1 and second.exit_code == 0
    expect read_file("fix") == new_repair or read_file("fix") == "repair_action,id,status\n"
  })
}
