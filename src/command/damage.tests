// The patterns that say how a column was damaged.
import server/scenarios { CommandResult, write_file }
import /src/main { Table, compare, compare_to, names, with_tool, write_inputs }

test "each kind of damage to a column is described" with scenarios {
  with_tool(() => {
    write_file(
      "source",
      "id,shop,total,note,at\n1,a,,Annabel,2027-01-05\n2,a,,Roberta,2027-01-05\n3,a,1,,\n4,a,2,,",
    )
    warehouse = """
      id|shop|total|note|at
      1|a|0|Anna|2027-01-05 05:30:00
      2|a|0|Robe|2027-01-05 05:30:00
      3|a|NULL||NULL
      4|a|NULL||NULL
      """

    expect compare_to(warehouse).stdout.contains("""
      Patterns
        total is zero instead of missing, in 2 of the 4 rows where it differs
        total has lost its value, in 2 of the 4 rows where it differs
        note is truncated to 4 characters, in 2 of the 4 rows where it differs
        note is empty instead of missing, in 2 of the 4 rows where it differs
        at is 5:30 hours late, in 2 of the 2 rows where it differs

      Altered
      """)
  })
}

test "a run of days, a cut in bytes and a time that's early are each described" with scenarios {
  with_tool(() => {
    expect compare_to("shop|id|at|total|note").stdout
      .contains("  2027-01-05 to 2027-01-06 is absent: the warehouse has none of its 4 rows\n")
    write_file(
      "source",
      "id,shop,total,note,at\n1,a,1,Zoë Lee,2027-01-05\n2,a,1,Roberta,2027-01-05",
    )
    warehouse =
      "id|shop|total|note|at\n1|a|1|Zoë|2027-01-04 18:15:00\n2|a|1|Robe|2027-01-04 18:15:00"
    expect compare_to(warehouse).stdout.contains("""
      Patterns
        note is truncated to 4 bytes, in 2 of the 2 rows where it differs
        at is 5:45 hours early, in 2 of the 2 rows where it differs
      """)
  })
}

test "each byte of Latin-1 text is a character" with scenarios {
  latin_1 = ["id,name\n1,£100 voucher\n2,£250 voucher\n", "id,name\n1,£100 vou\n2,£250 vou\n"].map(
    text => text.bytes.replace("£", [0xa3])
  )
  with_tool(() => {
    write_inputs(names.rules, latin_1[0], latin_1[1])
    expect compare().stdout.contains("name is truncated to 8 characters, in 2 of the 2 rows")
  })
}

const loose_names = Table {
  ..names,
  rules: names.rules.replace(`"text"`, `"text", "fold_case": true, "nfc": true`),
}

test "a cut inside a letter that folds to several has the warehouse's width" with scenarios {
  report = """
    The copies differ: 0 missing, 0 doubled, 2 altered, 0 extra.

    The source: 2 rows compared
      checksum 000000014aa54bc7-00000000cf9ef67f-0000000160d5fa75-00000000ffa0e5fe
    The warehouse: 2 rows compared
      checksum 000000012e3b5320-00000001d5a1e32c-00000000b93ce21b-00000000c99d7af8

    Patterns
      name is truncated to 10 characters, in 2 of the 2 rows where it differs

    Altered
      id=1: source line 2, warehouse line 2
        name: "Hauptstraße 5" -> "HAUPTSTRAS"
      id=2: source line 3, warehouse line 3
        name: "Schulstraße 9" -> "SCHULSTRAS"

    """

  with_tool(() => {
    loose_names.write(["1,Hauptstraße 5", "2,Schulstraße 9"], ["1,HAUPTSTRAS", "2,SCHULSTRAS"])
    expect compare() == CommandResult { exit_code: 1, stdout: report }
  })
}

test "a width in bytes fits if the next letter would overflow it once its accents are joined"
    with scenarios {
  ours = ["1,Rene\u{301}e", "2,Jose\u{301} Luis", "3,Mari\u{301}a", "4,Bobby", "5,Carla"]
  report = """
    The copies differ: 0 missing, 0 doubled, 5 altered, 0 extra.

    The source: 5 rows compared
      checksum 0000000247923f04-00000002fe531b8c-000000013fd3d8ac-000000036b9fcf82
    The warehouse: 5 rows compared
      checksum 00000002f6749329-000000039bfb3e8b-000000019b323979-000000030c211ac5

    Patterns
      name is truncated to 4 bytes, in 5 of the 5 rows where it differs

    Altered
      (5 rows not listed)

    """

  with_tool(() => {
    loose_names.write(ours, ["1,Ren", "2,Jos", "3,Mar", "4,Bobb", "5,Carl"])
    expect compare("--max-rows 0") == CommandResult { exit_code: 1, stdout: report }
  })
}

test "a key, a decimal or a time that was cut isn't called truncated" with scenarios {
  (row, cut) = (
    "North,19.95,,2027-01-05 08:00:00.25",
    each(
      "Nor|19.95|NULL|2027-01-05 08:00:00.25",
      "North|19.9|NULL|2027-01-05 08:00:00.25",
      "North|19.95|NULL|2027-01-05 08:00:00.2",
    ),
  )

  with_tool(() => {
    write_file("source", "id,shop,total,note,at\n1,{row}\n2,{row}")
    result = compare_to("id|shop|total|note|at\n1|{cut}\n2|{cut}")
    expect result.exit_code == 1 and not result.stdout.contains("Patterns")
  })
}

test "patterns count the rows that --max-rows doesn't list" with scenarios {
  declared = """
    \{
      "key": ["id"],
      "columns": [
        \{"name": "id", "kind": "decimal"},
        \{"name": "fee", "kind": "decimal"},
        \{"name": "note", "kind": "text"},
        \{"name": "at", "kind": "time"}
      ],
      "warehouse": \{"missing": ["NULL"]}
    }
    """

  ours = """
    id,fee,note,at
    1,,,2027-01-05 08:00:00
    2,,,2027-01-05 23:00:00
    3,4,a,2027-01-05 09:00:00
    4,5,b,2027-01-05 10:00:00
    """

  theirs = """
    id,fee,note,at
    1,0.00,,2027-01-05 13:30:00
    2,0,  ,2027-01-06 04:30:00
    3,NULL,a,2027-01-05 10:00:00+01:00
    4,NULL,b,2027-01-05 10:00:01
    """

  report = """
    The copies differ: 0 missing, 0 doubled, 4 altered, 0 extra.

    The source: 4 rows compared
      checksum 00000001c10ab8b6-00000002ba626a85-00000002a799a188-00000002846374a3
    The warehouse: 4 rows compared
      checksum 000000017a47f3d4-00000000e7ef6e74-0000000229e34aa3-00000001cd5ad79a

    Patterns
      fee is zero instead of missing, in 2 of the 4 rows where it differs
      fee has lost its value, in 2 of the 4 rows where it differs
      note is empty instead of missing, in 2 of the 2 rows where it differs
      at is 5:30 hours late, in 2 of the 3 rows where it differs

    Altered
      id=1: source line 2, warehouse line 2
        fee: (missing) -> 0.00
        note: (missing) -> ""
        at: "2027-01-05 08:00:00" -> "2027-01-05 13:30:00"
      id=2: source line 3, warehouse line 3
        fee: (missing) -> 0
        note: (missing) -> "  "
        at: "2027-01-05 23:00:00" -> "2027-01-06 04:30:00"
      (2 rows not listed)

    """

  with_tool(() => {
    write_inputs(declared, "{ours}\n", "{theirs}\n")
    expect compare("--max-rows 2") == CommandResult { exit_code: 1, stdout: report }
  })
}

test "a cut is found through quotes, padding and another separator" with scenarios {
  declared = """
    \{
      "key": ["id"],
      "columns": [
        \{"name": "id", "kind": "decimal"},
        \{"name": "name", "kind": "text", "trim": true, "warehouse_name": "full_name"}
      ],
      "warehouse": \{"separator": "\\t", "ignore": ["batch"]}
    }
    """

  ours = "\u{feff}id,name\r\n1,Ann Lee\r\n\r\n2,\"Jo\n\"\"Bo\"\" Ek\"\r\n3,Roberta\r\n4,Eve\r\n"
  theirs = "batch\tfull_name\tid\n7\tRobe  \t3\n7\t\"Jo\n\"\"\"\t2\n7\tAnn\t1\n7\t Eve \t4\n"
  report = """
    The copies differ: 0 missing, 0 doubled, 3 altered, 0 extra.

    The source: 4 rows compared
      checksum 00000000f06ad1c3-000000020e9d6900-000000024158cdba-00000001185d4b54
    The warehouse: 4 rows compared
      checksum 00000001b99a4374-00000001d62eb2a5-000000027db1b631-000000018d93192e

    Patterns
      name is truncated to 4 characters, in 3 of the 3 rows where it differs

    Altered
      id=1: source line 2, warehouse line 5
        name: "Ann Lee" -> "Ann"
      id=2: source line 4, warehouse line 3
        name: "Jo\\n\\"Bo\\" Ek" -> "Jo\\n\\""
      id=3: source line 6, warehouse line 2
        name: "Roberta" -> "Robe  "

    """

  with_tool(() => {
    write_inputs(declared, ours, theirs)
    expect compare() == CommandResult { exit_code: 1, stdout: report }
  })
}
