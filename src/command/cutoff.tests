// --cutoff, and what a run says if it sets every row aside.
import server/scenarios { CommandResult, write_file }
import /src/main {
  compare, compare_to, expect_report, faithful, new_1, new_3, paid_1, paid_2, trouble, unpaid_2,
  versions, with_tool,
}
import /src/samples

test "neither a newer row nor its older version is blamed" with scenarios {
  // Since the load, order 3 has been changed, and order 10 has been placed.
  stale = faithful
    .replace("2027-01-06T10:00:00Z|5.00", "2027-01-04T10:00:00Z|4.00")
    .replace("south|10|2027-01-06T12:00:00+01:00|7.50|ok\n", "")

  with_tool(() => {
    expect_report(compare_to(stale, "--cutoff 2027-01-06T02:00:00Z"), 0, """
      The copies agree up to the cutoff.

      The source: 2 rows compared
        2 rows set aside, whose key changed after the cutoff
      The warehouse: 2 rows compared
        1 row set aside, whose key changed after the cutoff
      """)

    expect compare_to(stale, "-c 2027-01-06T10:00:00Z").stdout
      .contains("0 missing, 0 doubled, 1 altered")
    expect compare_to(stale, "-c 2020-01-01T00:00:00Z").stdout.starts_with("Nothing was compared")
    expect compare_to(stale).stdout.contains("1 missing, 0 doubled, 1 altered")
  })
}

test "a key that's newer only in the warehouse limits the verdict too" with scenarios {
  with_tool(() => {
    result = compare_to("{faithful}\nwest|4|2027-01-08|1|", "-c 2027-01-07T00:00:00Z")
    expect result.exit_code == 0 and result.stdout.starts_with("The copies agree up to the cutoff.")
  })
}

test "a cell that can't be read isn't held against a row that's set aside" with scenarios {
  // Order 3 is newer in the source, and order 4 is newer in the warehouse.
  warehouse = each(
    faithful.replace("2027-01-06T10:00:00Z|5.00", "2027-01-04T10:00:00Z|n/a"),
    "{faithful}\nwest|4|2027-01-08|n/a|",
    "{faithful}\nwest|4|2027-01-01|n/a|\nwest|4|2027-01-08|1|",
  )

  with_tool(() => {
    result = compare_to(warehouse, "--cutoff 2027-01-06T02:00:00Z")
    expect result.exit_code == 0 and not result.stdout.contains("can't be read")
  })
}

test "a cutoff that can't be applied gives an error" with scenarios {
  with_tool(() => {
    expect compare("--cutoff {each("2027-01-06", "yesterday")}")
      == trouble("--cutoff needs a date and a time, such as 2027-01-06T02:00:00Z")
    expect compare_to("{faithful}\nwest|4|soon|1|", "--cutoff 2027-01-06T02:00:00Z")
      == trouble("warehouse: line 7: at isn't a time, so the row can't be compared with the cutoff")
    write_file("rules", samples.rules_text.replace("cutoff_column", "day_column"))
    expect compare("--cutoff 2027-01-06T02:00:00Z")
      == trouble("--cutoff needs a cutoff_column in the rules")
  })
}

const check_cutoff = "reconcile: nothing was compared, so check --cutoff\n"

test "a run that compared nothing prints its report, and doesn't pass" with scenarios {
  zeros = "0000000000000000-0000000000000000-0000000000000000-0000000000000000"
  report = """
    Nothing was compared, since every key changed after the cutoff.

    The source: 0 rows compared
      checksum {zeros}
      3 rows set aside, whose key changed after the cutoff
    The warehouse: 0 rows compared
      checksum {zeros}

    """

  with_tool(() => {
    versions.write([paid_1, paid_2, new_3], [])
    expect compare("--cutoff 2026-01-06T02:00:00Z")
      == CommandResult { exit_code: 2, stdout: report, stderr: check_cutoff }

    in_both = report.replace("3 rows", "2 rows")
      + "  2 rows set aside, whose key changed after the cutoff\n"
    versions.write([paid_1, paid_2], [unpaid_2, new_1])
    expect compare("--cutoff 2027-01-05T02:00:00Z")
      == CommandResult { exit_code: 2, stdout: in_both, stderr: check_cutoff }
  })
}

test "one compared row, of either export, is enough for a verdict" with scenarios {
  (early, cutoff) = ("9,new,2027-01-03,2027-01-03 09:00:00", "-c 2027-01-05T02:00:00Z")
  with_tool(() => {
    versions.write([paid_1, paid_2], [new_1, early])
    expect_report(compare(cutoff), 1, """
      The copies differ: 0 missing, 0 doubled, 0 altered, 1 extra.

      The source: 0 rows compared
        2 rows set aside, whose key changed after the cutoff
      The warehouse: 1 row compared
        1 row set aside, whose key changed after the cutoff

      Extra
        id=9: warehouse line 3
      """)

    versions.write([paid_1, early], [new_1])
    expect compare(cutoff).exit_code == 1

    versions.write([paid_1, paid_2, new_3], [unpaid_2, paid_1])
    expect_report(compare("-c 2027-01-05T10:00:00Z"), 0, """
      The copies agree up to the cutoff.

      The source: 1 row compared
        2 rows set aside, whose key changed after the cutoff
      The warehouse: 1 row compared
        1 row set aside, whose key changed after the cutoff
      """)
  })
}

test "two exports that have only their headers agree, with or without a cutoff" with scenarios {
  cutoff = each("", "-c 2027-01-06T02:00:00Z")
  with_tool(() => {
    versions.write([], [])
    expect_report(compare(cutoff), 0, """
      The copies agree.

      The source: 0 rows compared
      The warehouse: 0 rows compared
      """)
  })
}

test "a run passes just if it finds no difference, and compared a row or had none" with scenarios {
  // With this cutoff, the paid versions are newer.
  sides: List<List<Str>> = [[], [new_1], [paid_1], [new_1, paid_1], [unpaid_2], [paid_1, unpaid_2]]
  (ours, theirs) = (sides[each(0..sides.size)], sides[each(0..sides.size)])
  is_paid = (ours + theirs).has(paid_1)
  due = [ours, theirs].map(rows => rows.filter(row => not (is_paid and row.starts_with("1,"))))
  is_blind = due.flatten().is_empty() and not (ours + theirs).is_empty()

  with_tool(() => {
    versions.write(ours, theirs)
    result = compare("-c 2027-01-05T02:00:00Z")
    expect result.exit_code == if is_blind { 2 } else if due[0] == due[1] { 0 } else { 1 }
    expect result.stderr == if is_blind { check_cutoff } else { "" }
    expect result.stdout.starts_with("Nothing was compared") == is_blind
  })
}
