// The verdict, and the lists of differences.
import server/scenarios { CommandResult }
import /src/main { compare, compare_to, expect_report, faithful, with_tool, write_inputs }

test "copies that differ only in order and spelling agree" with scenarios {
  with_tool(() => {
    result = compare()
    expect_report(result, 0, """
      The copies agree.

      The source: 4 rows compared
      The warehouse: 4 rows compared
      """)

    expect result.stdout.lines()[3] == result.stdout.lines()[5]
  })
}

test "each kind of difference is listed with its key and its lines" with scenarios {
  warehouse = """
    shop|id|at|total|note
    west|4|2027-01-06|n/a|
    south|10|2027-01-06T11:00:00Z|7.50|ok
    north|2|2027-01-05T09:00:00Z|0|NULL
    south|10|2027-01-06T11:00:00Z|7.50|ok
    north|1|2027-01-05T08:00:00Z|19.90|
    """

  with_tool(() => expect_report(compare_to(warehouse), 1, """
    The copies differ: 1 missing, 1 doubled, 2 altered, 1 extra.

    The source: 4 rows compared
    The warehouse: 5 rows compared
      total can't be read in 1 row, and is taken as it's written

    Missing
      shop="South" id=3: source line 4

    Doubled
      shop="South" id=10: source line 6, warehouse line 5

    Altered
      shop="North" id=1: source line 2, warehouse line 6
        note: (missing) -> ""
      shop="North" id=2: source line 3, warehouse line 4
        total: (missing) -> 0
        note: "" -> (missing)

    Extra
      shop="west" id=4: warehouse line 2
    """))
}

test "one difference of any kind is enough to make the copies differ" with scenarios {
  row = faithful.lines()[1]
  (counts, replacement) = each(
    ("1 missing, 0 doubled, 0 altered, 0 extra", ""),
    ("0 missing, 1 doubled, 0 altered, 0 extra", "{row}\n{row}"),
    ("0 missing, 0 doubled, 1 altered, 0 extra", "{row}!"),
    ("0 missing, 0 doubled, 0 altered, 1 extra", "{row}\nfar {row}"),
  )

  with_tool(() => {
    result = compare_to(faithful.replace(row, replacement), each("", "--max-rows 0"))
    expect result.exit_code == 1 and result.stdout.starts_with("The copies differ: {counts}.")
  })
}

test "--max-rows shortens the lists, but not the counts" with scenarios {
  with_tool(() => {
    report = compare_to("shop|id|at|total|note", "--max-rows 1").stdout
    expect report.starts_with("The copies differ: 4 missing,")
    expect report.ends_with(
      "Missing\n  shop=\"North\" id=1: source line 2\n  (3 rows not listed)\n"
    )
  })
}

test "each column is rounded in its own way before it's compared" with scenarios {
  declared = """
    \{
      "key": ["id"],
      "columns": [
        \{"name": "id", "kind": "decimal"},
        \{"name": "up", "kind": "decimal", "places": 2},
        \{"name": "even", "kind": "decimal", "places": 2, "rounding": "half_even"},
        \{"name": "down", "kind": "decimal", "places": 2, "rounding": "down"}
      ]
    }
    """

  ours = """
    id,up,even,down
    1,2.675,2.665,2.679
    2,-0.005,-0.005,-0.009
    3,9.995,9.995,9.999
    4,1.005,1.005,1.005
    """

  theirs = """
    id,up,even,down
    4,1.00,1.01,1.01
    3e0,1e1,10,9.99
    +02,-.01,0,0
    1.0,268e-2,2.66,2.67
    """

  report = """
    The copies differ: 0 missing, 0 doubled, 1 altered, 0 extra.

    The source: 4 rows compared
      checksum 00000001d093e983-000000025ffe3d5e-0000000282f53364-00000001f64860e3
    The warehouse: 4 rows compared
      checksum 000000029aad2c83-00000002d505c48e-000000020eb4e905-0000000289533323

    Altered
      id=4: source line 5, warehouse line 2
        up: 1.005 -> 1.00
        even: 1.005 -> 1.01
        down: 1.005 -> 1.01

    """

  with_tool(() => {
    write_inputs(declared, "{ours}\n", "{theirs}\n")
    expect compare() == CommandResult { exit_code: 1, stdout: report }
  })
}
