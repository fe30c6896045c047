// Each reason to refuse a repair.
import file_details
import server/scenarios { CommandResult, main_host, read_file, run_command, write_file }
import /src/main {
  compare, expect_refusal, faithful, names, old_repair, status_report, trouble, with_statuses,
  with_tool, write_inputs,
}

test "a repair never overwrites an export or the rules, by any name" with scenarios {
  paths: List<Path> = ["source", "warehouse", "rules"]
  at = each(0..3)
  input = ["source", "warehouse", "rules"][at]
  with_statuses(() => {
    before = read_file(input)
    main_host().run_function(() => {
      file_details.make_symlink(paths[at], "soft")
      file_details.make_hard_link(paths[at], "hard")
    })

    for name in ["{input}", "./{input}", "/here/{input}", "soft", "hard"] {
      expect compare("--repair {name}") == trouble("--repair would overwrite {input}")
      expect read_file(input) == before
    }
  })
}

test "a run that compared nothing, or met an error, writes no repair" with scenarios {
  with_tool(() => {
    expect_refusal("-c 2020-01-01T00:00:00Z", "nothing was compared, so check --cutoff")
    write_file("warehouse", "{faithful}\nwest|4")
    expect_refusal("", "warehouse: line 7: the row has fewer cells than the header")
  })
}

const no_marker_rules = """
  \{
    "key": ["id"],
    "columns": [
      \{"name": "id", "kind": "decimal"},
      \{"name": "note", "kind": "text"},
      \{"name": "total", "kind": "decimal", "warehouse_name": "usd"}
    ],
    "warehouse": \{"missing": []}
  }
  """

fn no_marker(column: Str) -> Text {
  "the repair has a missing value in {column}, but the warehouse has no marker for one"
}

test "if the warehouse has no marker, the repair's first missing value is named" with scenarios {
  // The keys between the first and the last fill several pages.
  middle = List.filled_by(1000, id => "{id + 2},a,1\n").join("")
  (first, last, column) = each(
    ("1,,1", "9999,a,", `"note"`),
    ("1,a,", "9999,,1", `"total" (the warehouse's "usd")`),
    ("1,,", "9999,a,1", `"total" (the warehouse's "usd")`),
    ("1,a,1", "9999,,1", `"note"`),
  )

  with_tool(() => {
    write_inputs(no_marker_rules, "id,note,total\n{last}\n{middle}{first}\n", "usd,id,note\n")
    expect_refusal("", no_marker(column))
  })
}

test "a missing value with no marker is refused even if it's the repair's only line"
    with scenarios {
  with_tool(() => {
    names.write(["1,Ann", "2,"], ["1,Ann"])
    write_file("rules", names.rules.replace(`}]}`, `}], "warehouse": {"missing": []}}`))
    expect_refusal("", no_marker(`"name"`))
  })
}

pub fn too_many(keys: Str) -> Text {
  "the repair covers {keys}, which is more than --max-repairs allows"
}

test "--max-repairs refuses a repair that covers more keys" with scenarios {
  with_statuses(() => {
    expect compare("--repair fix --max-repairs 1")
      == CommandResult { ..trouble(too_many("2 keys")), stdout: status_report }
    expect read_file("fix") == old_repair

    write_file("warehouse", "id,status\n1,paid\n2,paid\n")
    expect_refusal("", too_many("1 key"), limit: 0)
    expect compare("--max-repairs 9") == trouble("--max-repairs needs --repair")
  })
}

test "a key that's set aside needs neither room under the limit nor a marker" with scenarios {
  declared = """
    \{
      "key": ["id"],
      "cutoff_column": "updated",
      "columns": [
        \{"name": "id", "kind": "decimal"},
        \{"name": "note", "kind": "text"},
        \{"name": "updated", "kind": "time"}
      ],
      "warehouse": \{"missing": []}
    }
    """

  with_tool(() => {
    write_inputs(
      declared,
      "id,note,updated\n1,a,2027-01-05\n2,,2027-01-06 07:00:00\n",
      "id,note,updated\n2,old,2027-01-05\n1,a,2027-01-05\n",
    )
    expect compare("--cutoff 2027-01-06T02:00:00Z --repair - --max-repairs 0")
      == CommandResult { stdout: "repair_action,id,note,updated\n" }
  })
}

fn incomplete(side: Str, file: Str) -> Text {
  "the repair is refused: the {side} export {file} may be incomplete, since it doesn't end with a line feed"
}

test "an incomplete source gets its report, but no repair" with scenarios {
  report = """
    The copies differ: 0 missing, 0 doubled, 1 altered, 1 extra.

    The source: 2 rows compared
      checksum 000000014bc85ccd-00000001249c6440-0000000168c4bc3d-00000000f0b14b3f
    The warehouse: 3 rows compared
      checksum 00000000fd6a7dce-00000001e27373cd-0000000282c5e306-0000000159856736

    Altered
      id=2: source line 3, warehouse line 3
        name: "Bo" -> "Bobby"

    Extra
      id=3: warehouse line 4

    """

  with_tool(() => {
    write_inputs(names.rules, "id,name\n1,Ann\n2,Bo", "id,name\n1,Ann\n2,Bobby\n3,Cy\n")
    expect compare() == CommandResult { exit_code: 1, stdout: report }
    expect_refusal("", incomplete("source", "source"), limit: 100)
  })
}

test "an incomplete warehouse gets no repair, and that's said before it's found too large"
    with scenarios {
  with_tool(() => {
    write_inputs(names.rules, "id,name\n1,Ann\n2,Bobby\n3,Cy\n", "id,name\n1,Ann\n2,Bobby")
    expect_refusal("", incomplete("warehouse", "warehouse"), limit: 0)
    expect run_command("warehouse source -r rules --repair -")
      == trouble(incomplete("source", "warehouse"))
  })
}

test "wherever an incomplete export stops, no repair changes a row" with scenarios {
  declared = `{"key": ["name"], "columns": [{"name": "name", "kind": "text"}]}`
  whole = "name\r\nAnn\n\"B\nob\"\r\nCy\n"
  (ours, theirs) = (whole[..each(1..=whole.size)], whole[..each(1..=whole.size)])
  are_whole = ours.ends_with("\n") and theirs.ends_with("\n")
  side = if ours.ends_with("\n") { "warehouse" } else { "source" }
  with_tool(() => {
    write_inputs(declared, ours, theirs)
    (usual, result) = (compare(), compare("--repair -"))
    match usual.exit_code {
      0 => expect result == CommandResult { stdout: "repair_action,name\n" }
      1 if are_whole => expect result.exit_code == 1 and result.stdout.lines().size > 1
      1 => expect result == trouble(incomplete(side, side))
      else => expect result == usual
    }
  })
}

test "of several reasons to refuse a repair, the first is given" with scenarios {
  with_tool(() => {
    write_inputs(no_marker_rules, "id,note,total\n1,,1\n", "id,note,usd\n")
    expect compare("--repair absent/fix --max-repairs 0").stderr
      == trouble(too_many("1 key")).stderr
    expect compare("--repair absent/fix --max-repairs 1").stderr
      == trouble(no_marker(`"note"`)).stderr
  })
}
