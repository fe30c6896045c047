// What's in a repair.
import server/scenarios { CommandResult, read_file, run_command, write_file }
import /src/main {
  compare, expect_refusal, new_repair, trouble, with_statuses, with_tool, write_inputs,
}
import ./refusals

const example_rules: [u8] = embed "../../example/rules.json"
const example_source: [u8] = embed "../../example/source.csv"
const example_warehouse: [u8] = embed "../../example/warehouse.csv"

test "--repair - prints the repair instead of the report, and --max-rows doesn't shorten it"
    with scenarios {
  repair = """
    repair_action|updated_at|order_id|customer|total_usd|discount
    delete|2027-01-03T17:40:00Z|2|PRIYA NATARA|250|0.1
    insert|2027-01-03 17:40:00|2|Priya Natarajan|250|0.1
    insert|2027-01-04 08:05:00|3|Chen Wei|8.25|NULL
    insert|2027-01-04 13:30:00|4|Smith, John|74.00|0
    delete|2027-01-05T10:00:00Z|5|MARIA GARCIA|12.5|NULL
    insert|2027-01-05 10:00:00|5|Maria Garcia Lopez|12.50|NULL
    delete|2027-01-05T11:20:00Z|6|ZOË MÜLLER|99.99|0
    insert|2027-01-05 11:20:00|6|Zoë Müller|99.99|NULL
    delete|2027-01-05T19:45:00Z|7|OLU ADEYEMI|41|0.050
    delete|2027-01-05T19:45:00Z|7|OLU ADEYEMI|41|0.050
    insert|2027-01-05 19:45:00|7|Olu Adeyemi|41.00|0.05

    """

  with_tool(() => {
    write_inputs(example_rules, example_source, example_warehouse)
    expect compare("--cutoff 2027-01-06T02:00:00Z --max-rows 1 --repair -")
      == CommandResult { exit_code: 1, stdout: repair }
  })
}

test "a repair keeps each value's bytes, and quotes them for the warehouse" with scenarios {
  declared = """
    \{
      "key": ["id"],
      "columns": [
        \{"name": "id", "kind": "decimal"},
        \{"name": "note", "kind": "text", "trim": true},
        \{"name": "total", "kind": "decimal", "places": 2}
      ],
      "warehouse": \{"separator": "|", "missing": ["\\\\N", "NULL"]}
    }
    """

  ours = [
    "\u{feff}id,note,total",
    "1,,1.005",
    `2,"",0`,
    "3,NULL,",
    `4,\N,n/a`,
    "5,a|b,1e2",
    `6,"say ""hi""","7"`,
    "7,\"one\ntwo\",-0.50",
    `8," a, b ",3`,
    "9,same,4\r\n",
  ].join("\r\n")

  repair = """
    repair_action|id|note|total
    delete|1|""|\\N
    insert|1|\\N|1.005
    insert|2|""|0
    insert|3|"NULL"|\\N
    insert|4|"\\N"|n/a
    insert|5|"a|b"|1e2
    insert|6|"say ""hi\"\"\"|7
    insert|7|"one
    two"|-0.50
    insert|8| a, b |3

    """

  with_tool(() => {
    write_inputs(declared, ours, "id|note|total\n9|same|4.001\n1|\"\"|NULL\n")
    expect compare("--repair -") == CommandResult { exit_code: 1, stdout: repair }
  })
}

test "a key counts once, and all its rows are replaced, in their exports' order" with scenarios {
  declared = """
    \{
      "key": ["sku", "shop"],
      "columns": [
        \{"name": "sku", "kind": "text", "fold_case": true},
        \{"name": "shop", "kind": "decimal"},
        \{"name": "count", "kind": "decimal"}
      ]
    }
    """

  repair = """
    repair_action,count,shop,sku
    delete,0,1,
    insert,8,1,
    delete,1,9,A-1
    insert,6,9,a-1
    delete,7,10,A-1
    delete,5,10.0,a-1
    insert,5,10,a-1
    delete,4,1,B-2
    insert,9,1,b-2
    insert,4,1,b-2
    delete,3,1,D-4

    """

  with_tool(() => {
    write_inputs(
      declared,
      "sku,shop,count\nb-2,1,9\nb-2,1,4\na-1,10,5\na-1,9,6\nc-3,1,2\nc-3,1,2\n,1,8\n",
      "count,shop,sku\n7,10,A-1\n4,1,B-2\n2,1,C-3\n5,10.0,a-1\n1,9,A-1\n3,1,D-4\n2,1,c-3\n0,1,\n",
    )
    expect compare("--repair - --max-repairs 5") == CommandResult { exit_code: 1, stdout: repair }
    expect_refusal("", refusals.too_many("5 keys"), limit: 4)
  })
}

test "a repair can be compared as a table, but not repaired" with scenarios {
  declared = """
    \{
      "key": ["id", "repair_action"],
      "columns": [
        \{"name": "repair_action", "kind": "text"},
        \{"name": "id", "kind": "text"},
        \{"name": "status", "kind": "text"}
      ]
    }
    """

  report = """
    The copies agree.

    The source: 3 rows compared
      checksum 0000000074a6f838-00000001170c526f-00000001d15d9bfa-00000000f92ebcae
    The warehouse: 3 rows compared
      checksum 0000000074a6f838-00000001170c526f-00000001d15d9bfa-00000000f92ebcae

    """

  with_statuses(() => {
    _ = compare("--repair fix")
    write_file("rules", declared)
    write_file("expected", new_repair)
    expect run_command("expected fix --rules rules") == CommandResult { stdout: report }
    expect run_command("expected fix --rules rules --repair {each("-", "other")}")
      == trouble("--repair can't be used if the warehouse has a column called repair_action")
    expect read_file("other") is none
  })
}

test "repair_action may be a heading of the source, or one that's ignored" with scenarios {
  declared = """
    \{
      "key": ["repair_action"],
      "columns": [\{"name": "repair_action", "kind": "text", "warehouse_name": "step"}],
      "warehouse": \{"ignore": ["repair_action"]}
    }
    """

  with_tool(() => {
    write_inputs(declared, "repair_action\na\n", "repair_action,step\nx,b\n")
    expect compare("--repair -")
      == CommandResult { exit_code: 1, stdout: "repair_action,step\ninsert,a\ndelete,b\n" }
  })
}
