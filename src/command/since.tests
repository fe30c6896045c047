// --since, by itself and with --cutoff or --repair.
import server/scenarios { CommandResult, write_file }
import /src/main {
  Table, compare, compare_to, expect_refusal, this_year, trouble, versions, with_tool, write_inputs,
}

const totals = Table {
  header: "id,total,updated",
  rules: """
    \{
      "key": ["id"],
      "cutoff_column": "updated",
      "columns": [
        \{"name": "id", "kind": "decimal"},
        \{"name": "total", "kind": "decimal"},
        \{"name": "updated", "kind": "time"}
      ]
    }
    """,
}

const two_years = """
  1,10,2026-03-01 09:00:00
  2,20,2026-06-01 09:00:00
  3,30,2027-01-02 09:00:00
  4,40,2027-01-03 09:00:00
  """

const wrong_last_year = """
  4,40.0,2027-01-03T09:00:00Z
  1,n/a,2026-03-01T09:00:00Z
  3,30,2027-01-02T09:00:00Z
  """

test "--since leaves out the old rows, and their differences" with scenarios {
  report = """
    The recent rows agree.

    The source: 2 rows compared
      checksum 00000000818b6696-00000000b8cce6b4-00000000b30e7d9c-000000012178f5f3
      2 rows left out, older than --since
    The warehouse: 2 rows compared
      checksum 00000000818b6696-00000000b8cce6b4-00000000b30e7d9c-000000012178f5f3
      1 row left out, older than --since

    """

  with_tool(() => {
    totals.write(two_years.lines(), wrong_last_year.lines())
    expect compare(this_year) == CommandResult { stdout: report }
  })
}

const check_since = "nothing was compared, so check --since"

test "a run that left out rows and compared none doesn't pass, or write a repair" with scenarios {
  report = """
    Nothing was compared.

    The source: 0 rows compared
      checksum 0000000000000000-0000000000000000-0000000000000000-0000000000000000
      4 rows left out, older than --since
    The warehouse: 0 rows compared
      checksum 0000000000000000-0000000000000000-0000000000000000-0000000000000000
      3 rows left out, older than --since

    """

  with_tool(() => {
    totals.write(two_years.lines(), wrong_last_year.lines())
    since = "--since '2027-01-04 00:00:00'"
    expect compare(since) == CommandResult { ..trouble(check_since), stdout: report }
    expect_refusal(since, check_since)

    // Here order 4 is set aside, and the rest are left out.
    both = "--since 2027-01-03T00:00:00Z --cutoff 2027-01-03T00:00:00Z"
    expect compare(both).stdout.starts_with("Nothing was compared.\n")
    expect_refusal(both, check_since)
  })
}

test "a --since that can't be applied gives an error" with scenarios {
  cutoff = "--cutoff 2027-01-06T02:00:00Z"
  with_tool(() => {
    totals.write(two_years.lines(), wrong_last_year.lines())
    for time in ["2027-01-06T02:00:01Z", "2027-01-06T01:00:00.000000001-01"] {
      expect compare("--since {time} {cutoff}") == trouble("--since can't be later than --cutoff")
    }

    for time in ["2027-01-01", "yesterday"] {
      expect compare("--since {time}")
        == trouble("--since needs a date and a time, such as 2027-01-06T02:00:00Z")
    }

    expect compare_to("id,total,updated\n1,10,\n2,20,soon", this_year) == trouble(
      "warehouse: line 3: updated isn't a time, so the row can't be compared with --since"
    )

    write_file("rules", totals.rules.replace("cutoff_column", "day_column"))
    for more in ["", cutoff] {
      expect compare("{this_year} {more}") == trouble("--since needs a cutoff_column in the rules")
    }
  })
}

test "the checksums, patterns and repair cover the recent rows" with scenarios {
  ours = """
    1,10,2026-03-01 09:00:00
    2,20,2026-03-01 10:00:00
    3,30,2027-01-02 09:00:00
    4,40,2027-01-04 09:00:00
    5,50,2027-01-04 10:00:00
    6,60,2027-01-05 09:00:00
    """

  theirs = """
    6,60,2027-01-05 09:00:00
    9,90,2026-05-01 09:00:00
    3,n/a,2027-01-02 09:00:00
    """

  report = """
    The copies differ: 2 missing, 0 doubled, 1 altered, 0 extra.

    The source: 4 rows compared
      checksum 000000023869b89a-000000010a60ba4f-000000020826ae38-00000001d737e17b
      2 rows left out, older than --since
    The warehouse: 2 rows compared
      checksum 0000000188c2721e-00000000fab05e78-0000000120371a0e-00000000e757e585
      1 row left out, older than --since
      total can't be read in 1 row, and is taken as it's written

    Patterns
      2027-01-04 is absent: the warehouse has none of its 2 rows

    Missing
      id=4: source line 5
      id=5: source line 6

    Altered
      id=3: source line 4, warehouse line 4
        total: 30 -> "n/a"

    """

  repair = """
    repair_action,id,total,updated
    delete,3,n/a,2027-01-02 09:00:00
    insert,3,30,2027-01-02 09:00:00
    insert,4,40,2027-01-04 09:00:00
    insert,5,50,2027-01-04 10:00:00

    """

  with_tool(() => {
    totals.write(ours.lines(), theirs.lines())
    expect compare(this_year) == CommandResult { exit_code: 1, stdout: report }
    expect compare("{this_year} --repair - --max-repairs 3")
      == CommandResult { exit_code: 1, stdout: repair }
  })
}

test "a row isn't old at --since itself, with that day's date, or with no time" with scenarios {
  ours = """
    1,1,2027-01-03 11:59:59.999999999
    2,2,2027-01-03 12:00:00
    3,3,2027-01-03
    4,4,2027-01-02
    5,5,
    6,6,2027-01-03 12:30:00+01:00
    """

  report = """
    The copies differ: 3 missing, 0 doubled, 0 altered, 0 extra.

    The source: 3 rows compared
      checksum 0000000093962b88-00000001ad45a8ce-000000022d4d7efd-00000000d378616d
      3 rows left out, older than --since
    The warehouse: 0 rows compared
      checksum 0000000000000000-0000000000000000-0000000000000000-0000000000000000

    Patterns
      2027-01-03 is absent: the warehouse has none of its 2 rows

    Missing
      id=2: source line 3
      id=3: source line 4
      id=5: source line 6

    """

  with_tool(() => {
    totals.write(ours.lines(), [""])
    expect compare("--since 2027-01-03T13:00:00+01:00")
      == CommandResult { exit_code: 1, stdout: report }
  })
}

test "--since and --cutoff each count their own rows" with scenarios {
  ours = """
    1,10,2026-03-01 09:00:00
    2,20,2027-01-05 09:00:00
    3,35,2027-01-06 07:00:00
    """

  theirs = """
    3,30,2027-01-04 09:00:00
    2,20,2027-01-05 09:00:00
    1,10,2026-03-01 09:00:00
    1,10,2026-03-01 09:00:00
    """

  report = """
    The recent rows agree up to the cutoff.

    The source: 1 row compared
      checksum 0000000048f927af-00000000cac3cd79-00000000aeb4acab-00000000d5674a21
      1 row set aside, whose key changed after the cutoff
      1 row left out, older than --since
    The warehouse: 1 row compared
      checksum 0000000048f927af-00000000cac3cd79-00000000aeb4acab-00000000d5674a21
      1 row set aside, whose key changed after the cutoff
      2 rows left out, older than --since

    """

  with_tool(() => {
    totals.write(ours.lines(), theirs.lines())
    expect compare("{this_year} --cutoff 2027-01-06T02:00:00Z") == CommandResult { stdout: report }
  })
}

test "a row whose other version is old is altered, and its repair replaces it" with scenarios {
  (stale, recent) = ("1,10,2026-03-01", "1,15,2027-01-02")
  (ours, theirs) = each((recent, stale), (stale, recent), (stale, "1,10,"))
  with_tool(() => {
    totals.write(ours.lines(), theirs.lines())
    expect compare(this_year) == compare()
    expect compare(this_year).stdout.contains("0 missing, 0 doubled, 1 altered, 0 extra")
    expect compare("{this_year} --repair -").stdout
      == "repair_action,id,total,updated\ndelete,{theirs}\ninsert,{ours}\n"
  })
}

test "a repair that's applied by key puts that key's old rows back" with scenarios {
  with_tool(() => {
    totals.write(["1,10,2026-03-01", "1,15,2027-01-02"], ["1,10,2026-03-01", "1,99,2027-01-02"])
    expect compare("{this_year} --repair -").stdout.lines()[1..] == [
      "delete,1,10,2026-03-01",
      "delete,1,99,2027-01-02",
      "insert,1,10,2026-03-01",
      "insert,1,15,2027-01-02",
    ]
  })
}

test "a bare date still equals its midnight, though only the midnight is old" with scenarios {
  (date, midnight) = ("1,10,2027-01-03", "1,10,2027-01-03 00:00:00")
  (ours, theirs) = each((date, midnight), (midnight, date))
  with_tool(() => {
    totals.write(ours.lines(), theirs.lines())
    result = compare("--since 2027-01-03T12:00:00Z")
    expect result.exit_code == 0 and result == compare()
  })
}

test "a key's old rows are compared and counted even if its recent ones agree" with scenarios {
  (recent, both) = ("1,15,2027-01-02", "1,10,2026-03-01\n1,15,2027-01-02")
  (ours, theirs, code) = each((recent, both, 1), (both, recent, 1), (both, both, 0))
  with_tool(() => {
    totals.write(ours.lines(), theirs.lines())
    result = compare(this_year)
    expect result.exit_code == code and result == compare()
  })
}

test "an old row whose key is newer in either export is set aside, as without --since"
    with scenarios {
  (stale, newer) = ("1,10,2026-03-01", "1,15,2027-01-07")
  (ours, theirs) = each((newer, stale), (stale, newer))
  cutoff = "--cutoff 2027-01-06T02:00:00Z"
  with_tool(() => {
    totals.write(ours.lines(), theirs.lines())
    expect compare("{this_year} {cutoff}") == compare(cutoff)
  })
}

test "--since finds an old version that a load left beside the new one" with scenarios {
  ours = """
    1,shipped,2026-06-01,2027-01-05 10:00:00
    2,paid,2026-07-01,2026-07-01 09:00:00
    3,new,2026-08-01,2026-08-01 09:00:00
    3,paid,2026-08-01,2027-01-04 09:00:00
    4,paid,2026-09-01,2027-01-06 07:00:00
    """

  theirs = """
    3,paid,2026-08-01,2027-01-04 09:00:00
    1,new,2026-06-01,2026-06-01 09:00:00
    1,shipped,2026-06-01,2027-01-05 10:00:00
    2,new,2026-07-01,2026-07-01 09:00:00
    3,new,2026-08-01,2026-08-01 09:00:00
    4,new,2026-09-01,2026-09-01 09:00:00
    """

  report = """
    The copies differ: 0 missing, 1 doubled, 0 altered, 0 extra.

    The source: 3 rows compared
      checksum 00000000b7213f34-00000001db282e53-000000018d49b1aa-00000001bf9b5702
      1 row set aside, whose key changed after the cutoff
      1 row left out, older than --since
    The warehouse: 4 rows compared
      checksum 00000001a75c0092-0000000214ddb635-0000000198a170ee-0000000247b1fe63
      1 row set aside, whose key changed after the cutoff
      1 row left out, older than --since

    Doubled
      id=1: source line 2, warehouse line 3
        status: "shipped" -> "new"
        updated: "2027-01-05 10:00:00" -> "2026-06-01 09:00:00"

    """

  with_tool(() => {
    versions.write(ours.lines(), theirs.lines())
    expect compare("{this_year} --cutoff 2027-01-06T02:00:00Z")
      == CommandResult { exit_code: 1, stdout: report }
  })
}

test "--since repairs a key whose recent rows agree, if its old ones don't" with scenarios {
  ours = """
    1,shipped,2026-06-01,2027-01-05
    2,paid,2026-07-01,2026-07-01
    3,new,2026-08-01,2026-08-01
    3,paid,2026-08-01,2027-01-04
    5,paid,2026-10-01,
    """

  theirs = """
    5,paid,2026-10-01,
    5,new,2026-10-01,2026-10-01
    3,paid,2026-08-01,2027-01-04
    1,new,2026-06-01,2026-06-01
    1,shipped,2026-06-01,2027-01-05
    """

  repair = """
    repair_action,id,status,created,updated
    delete,1,new,2026-06-01,2026-06-01
    delete,1,shipped,2026-06-01,2027-01-05
    insert,1,shipped,2026-06-01,2027-01-05
    delete,3,paid,2026-08-01,2027-01-04
    insert,3,new,2026-08-01,2026-08-01
    insert,3,paid,2026-08-01,2027-01-04
    delete,5,paid,2026-10-01,
    delete,5,new,2026-10-01,2026-10-01
    insert,5,paid,2026-10-01,

    """

  with_tool(() => {
    versions.write(ours.lines(), theirs.lines())
    expect compare("{this_year} --repair -") == CommandResult { exit_code: 1, stdout: repair }
  })
}

test "a cell that can't be read is counted only if its row ends up compared" with scenarios {
  declared = """
    \{
      "key": ["sku"],
      "cutoff_column": "updated",
      "columns": [
        \{"name": "sku", "kind": "text", "fold_case": true},
        \{"name": "count", "kind": "decimal"},
        \{"name": "updated", "kind": "time"}
      ]
    }
    """

  ours = """
    sku,count,updated
    a-1,n/a,2026-05-01
    a-1,2,2027-01-03
    b-2,n/a,2026-05-01
    c-3,n/a,2027-01-03
    d-4,n/a,2026-05-01
    e-5,5,2026-05-01
    """

  theirs = """
    sku,count,updated
    E-5,6,
    C-3,3,2027-01-07
    B-2,2,2027-01-06
    A-1,2,2027-01-03
    A-1,n/a,2026-05-01
    """

  report = """
    The copies differ: 0 missing, 0 doubled, 1 altered, 0 extra.

    The source: 3 rows compared
      checksum 00000002101ebbe6-00000001a80b9a8d-00000001224d3259-000000028d20e320
      2 rows set aside, whose key changed after the cutoff
      1 row left out, older than --since
      count can't be read in 1 row, and is taken as it's written
    The warehouse: 3 rows compared
      checksum 000000027750dc3a-00000002502cf3a6-000000009512428e-0000000293f2fbd9
      2 rows set aside, whose key changed after the cutoff
      count can't be read in 1 row, and is taken as it's written

    Altered
      sku="e-5": source line 7, warehouse line 2
        count: 5 -> 6
        updated: 2026-05-01 -> (missing)

    """

  with_tool(() => {
    write_inputs(declared, "{ours}\n", "{theirs}\n")
    expect compare("--since 2027-01-01T00:00:00Z --cutoff 2027-01-06T02:00:00Z")
      == CommandResult { exit_code: 1, stdout: report }
  })
}

test "a date that doesn't exist can't be compared with --since" with scenarios {
  with_tool(() => {
    totals.write(["1,10,2027-01-03"], ["1,10,2027-01-03", "2,20,2027-02-30"])
    expect compare(this_year) == trouble(
      "warehouse: line 3: updated isn't a time, so the row can't be compared with --since"
    )
  })
}
