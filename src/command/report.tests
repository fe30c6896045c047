// The verdict, and the lists of differences.
import server/scenarios
import /src/main { compare, compare_to, expect_report, faithful, with_tool }

test "copies that differ only in order and spelling agree" with scenarios {
  with_tool(() => {
    result = compare()
    expect_report(result, 0, """
      The copies agree.

      The source: 4 rows compared
      The warehouse: 4 rows compared
      """)

    expect result.stdout.lines()[3] == result.stdout.lines()[5]
  })
}

test "each kind of difference is listed with its key and its lines" with scenarios {
  warehouse = """
    shop|id|at|total|note
    west|4|2027-01-06|n/a|
    south|10|2027-01-06T11:00:00Z|7.50|ok
    north|2|2027-01-05T09:00:00Z|0|NULL
    south|10|2027-01-06T11:00:00Z|7.50|ok
    north|1|2027-01-05T08:00:00Z|19.90|
    """

  with_tool(() => expect_report(compare_to(warehouse), 1, """
    The copies differ: 1 missing, 1 doubled, 2 altered, 1 extra.

    The source: 4 rows compared
    The warehouse: 5 rows compared
      total can't be read in 1 row, and is taken as it's written

    Missing
      shop="South" id=3: source line 4

    Doubled
      shop="South" id=10: source line 6, warehouse line 5

    Altered
      shop="North" id=1: source line 2, warehouse line 6
        note: (missing) -> ""
      shop="North" id=2: source line 3, warehouse line 4
        total: (missing) -> 0
        note: "" -> (missing)

    Extra
      shop="west" id=4: warehouse line 2
    """))
}

test "one difference of any kind is enough to make the copies differ" with scenarios {
  row = faithful.lines()[1]
  (counts, replacement) = each(
    ("1 missing, 0 doubled, 0 altered, 0 extra", ""),
    ("0 missing, 1 doubled, 0 altered, 0 extra", "{row}\n{row}"),
    ("0 missing, 0 doubled, 1 altered, 0 extra", "{row}!"),
    ("0 missing, 0 doubled, 0 altered, 1 extra", "{row}\nfar {row}"),
  )

  with_tool(() => {
    result = compare_to(faithful.replace(row, replacement), each("", "--max-rows 0"))
    expect result.exit_code == 1 and result.stdout.starts_with("The copies differ: {counts}.")
  })
}

test "--max-rows shortens the lists, but not the counts" with scenarios {
  with_tool(() => {
    report = compare_to("shop|id|at|total|note", "--max-rows 1").stdout
    expect report.starts_with("The copies differ: 4 missing,")
    expect report.ends_with(
      "Missing\n  shop=\"North\" id=1: source line 2\n  (3 rows not listed)\n"
    )
  })
}
