// The patterns that say that a day is absent, or was loaded twice.
import server/scenarios { CommandResult }
import /src/main {
  compare, compare_to, expect_report, faithful, new_1, new_3, paid_1, paid_2, this_year, unpaid_2,
  versions, with_tool, write_inputs,
}

test "patterns come before the rows" with scenarios {
  lines = faithful.lines()
  with_tool(() => {
    report = compare_to([lines[0], lines[2], lines[5], lines[2], lines[5]].join("\n")).stdout
    expect report.contains("""

      Patterns
        2027-01-06 is absent: the warehouse has none of its 2 rows
        2027-01-05 was loaded twice: each of its 2 rows is doubled

      Missing
      """)
  })
}

test "an absent day's line doesn't say that the warehouse lacks a row that it has" with scenarios {
  row = "north|2|{each("2027-01-04T23:00:00Z", "NULL")}|NULL|"
  with_tool(() => {
    expect compare_to("shop|id|at|total|note\n{row}").stdout.contains(
      "  2027-01-05 to 2027-01-06 is absent: the warehouse lacks 3 of its 4 rows, "
        + "and has the rest with another date or none\n"
    )
  })
}

test "a day whose doubles are older versions wasn't loaded twice" with scenarios {
  rows = [paid_1, paid_2, new_3]
  with_tool(() => {
    versions.write(rows, rows[..] + [new_1, unpaid_2])
    expect_report(compare(), 1, """
      The copies differ: 0 missing, 2 doubled, 0 altered, 0 extra.

      The source: 3 rows compared
      The warehouse: 5 rows compared

      Doubled
        id=1: source line 2, warehouse line 5
          status: "paid" -> "new"
          updated: "2027-01-05 10:00:00" -> "2027-01-04 10:00:00"
        id=2: source line 3, warehouse line 6
          status: "paid" -> "unpaid"
          updated: "2027-01-05 11:00:00" -> "2027-01-04 11:00:00"
      """)
  })
}

test "a row with an exact copy counts once, in any spelling and beside other versions"
    with scenarios {
  respelled_1 = "1.0,PAID,2027-01-04T00:00:00Z,2027-01-05T10:00:00Z"
  warehouse = [new_1, paid_2, paid_1, new_3, unpaid_2, respelled_1, paid_2]
  with_tool(() => {
    versions.write([paid_1, paid_2, new_3], warehouse)
    expect_report(compare(), 1, """
      The copies differ: 0 missing, 4 doubled, 0 altered, 0 extra.

      The source: 3 rows compared
      The warehouse: 7 rows compared

      Patterns
        2027-01-04 was loaded twice: each of its 2 rows is doubled

      Doubled
        id=1: source line 2, warehouse line 2
          status: "paid" -> "new"
          updated: "2027-01-05 10:00:00" -> "2027-01-04 10:00:00"
        id=1: source line 2, warehouse line 7
        id=2: source line 3, warehouse line 8
        id=2: source line 3, warehouse line 6
          status: "paid" -> "unpaid"
          updated: "2027-01-05 11:00:00" -> "2027-01-04 11:00:00"
      """)
  })
}

test "a day that lacks one exact copy isn't joined to a day that was loaded twice" with scenarios {
  new_4 = "4,new,2027-01-05,2027-01-05 13:00:00"
  warehouse = [paid_1, paid_1, paid_1, paid_2, unpaid_2, new_3, new_4, new_3, new_4]
  with_tool(() => {
    versions.write([paid_1, paid_2, new_3, new_4], warehouse)
    expect_report(compare(), 1, """
      The copies differ: 0 missing, 5 doubled, 0 altered, 0 extra.

      The source: 4 rows compared
      The warehouse: 9 rows compared

      Patterns
        2027-01-05 was loaded twice: each of its 2 rows is doubled

      Doubled
        id=1: source line 2, warehouse line 3
        id=1: source line 2, warehouse line 4
        id=2: source line 3, warehouse line 6
          status: "paid" -> "unpaid"
          updated: "2027-01-05 11:00:00" -> "2027-01-04 11:00:00"
        id=3: source line 4, warehouse line 9
        id=4: source line 5, warehouse line 10
      """)
  })
}

test "a day isn't absent, or loaded twice, if --since left out the warehouse's row from it"
    with scenarios {
  ours = """
    1,paid,2026-06-01,2026-06-01
    2,paid,2026-06-01,2027-01-05
    3,paid,2026-06-01,2027-01-05
    4,paid,2026-06-02,2026-06-02
    5,paid,2026-06-02,2027-01-05
    6,paid,2026-06-02,2027-01-05
    7,paid,2026-07-01,2026-07-01
    8,paid,2026-07-01,2027-01-05
    9,paid,2026-07-01,2027-01-05
    """

  theirs = """
    1,paid,2026-06-01,2026-06-01
    7,paid,2026-07-01,2026-07-01
    8,paid,2026-07-01,2027-01-05
    9,paid,2026-07-01,2027-01-05
    8,paid,2026-07-01,2027-01-05
    9,paid,2026-07-01,2027-01-05
    """

  report = """
    The copies differ: 4 missing, 2 doubled, 0 altered, 0 extra.

    The source: 6 rows compared
      checksum 00000003eb7a4c74-000000029da6bf23-00000002ed65c568-0000000316d79d9d
      3 rows left out, older than --since
    The warehouse: 4 rows compared
      checksum 00000002ba207600-000000017db81570-00000001f37610b8-00000001891d6d54
      2 rows left out, older than --since

    Patterns
      2026-06-02 is absent: the warehouse has none of its 2 rows

    Missing
      id=2: source line 3
      id=3: source line 4
      id=5: source line 6
      id=6: source line 7

    Doubled
      id=8: source line 9, warehouse line 6
      id=9: source line 10, warehouse line 7

    """

  with_tool(() => {
    versions.write(ours.lines(), theirs.lines())
    expect compare(this_year) == CommandResult { exit_code: 1, stdout: report }
  })
}

test "a warehouse row that's set aside keeps its day from being absent, but not loaded twice"
    with scenarios {
  ours = """
    1,paid,2027-01-02,2027-01-07
    2,new,2027-01-02,2027-01-02
    3,new,2027-01-02,2027-01-02
    4,paid,2027-01-03,2027-01-07
    5,new,2027-01-03,2027-01-03
    6,new,2027-01-03,2027-01-03
    7,paid,2027-01-05,2027-01-07
    8,new,2027-01-05,2027-01-05
    9,new,2027-01-05,2027-01-05
    """

  theirs = """
    1,new,2027-01-02,2027-01-02
    7,new,2027-01-05,2027-01-05
    8,new,2027-01-05,2027-01-05
    9,new,2027-01-05,2027-01-05
    7,new,2027-01-05,2027-01-05
    8,new,2027-01-05,2027-01-05
    9,new,2027-01-05,2027-01-05
    """

  report = """
    The copies differ: 4 missing, 2 doubled, 0 altered, 0 extra.

    The source: 6 rows compared
      checksum 0000000364331617-000000027ab3c8a7-00000003ab2f76a2-0000000239472c0a
      3 rows set aside, whose key changed after the cutoff
    The warehouse: 4 rows compared
      checksum 000000021c0de4b0-00000001b856f2e2-000000021fdebab0-00000002588735c8
      3 rows set aside, whose key changed after the cutoff

    Patterns
      2027-01-03 is absent: the warehouse has none of its 2 rows
      2027-01-05 was loaded twice: each of its 2 rows is doubled

    Missing
      id=2: source line 3
      id=3: source line 4
      id=5: source line 6
      id=6: source line 7

    Doubled
      id=8: source line 9, warehouse line 7
      id=9: source line 10, warehouse line 8

    """

  with_tool(() => {
    versions.write(ours.lines(), theirs.lines())
    expect compare("--cutoff 2027-01-06T02:00:00Z")
      == CommandResult { exit_code: 1, stdout: report }
  })
}

test "a row with an offset is missing from its day in UTC" with scenarios {
  declared = """
    \{
      "key": ["id"],
      "cutoff_column": "updated",
      "columns": [
        \{"name": "id", "kind": "decimal"},
        \{"name": "updated", "kind": "time"}
      ]
    }
    """

  ours = """
    id,updated
    1,2027-01-02
    2,2027-01-03
    3,2027-01-04T23:30:00-01:00
    4,2027-01-04
    5,2027-01-04
    """

  theirs = """
    id,updated
    5,2026-12-20
    1,2027-01-02 00:00:00
    """

  report = """
    The copies differ: 3 missing, 0 doubled, 1 altered, 0 extra.

    The source: 5 rows compared
      checksum 000000025748422d-0000000203c71001-000000026154330b-000000024e27e6c4
    The warehouse: 2 rows compared
      checksum 0000000128c4c07d-000000002e53baac-0000000089503494-000000007b2256f2

    Patterns
      2027-01-03 to 2027-01-05 is absent: the warehouse lacks 3 of its 4 rows, and has the rest with another date or none

    Missing
      id=2: source line 3
      id=3: source line 4
      id=4: source line 5

    Altered
      id=5: source line 6, warehouse line 2
        updated: 2027-01-04 -> 2026-12-20

    """

  with_tool(() => {
    write_inputs(declared, "{ours}\n", "{theirs}\n")
    expect compare() == CommandResult { exit_code: 1, stdout: report }
  })
}
