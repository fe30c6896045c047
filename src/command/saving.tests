// Saving a repair to a file, whatever fails.
import sim
import tasks
import server/scenarios {
  CommandResult, main_host, read_file, run_command, start_command, write_file,
}
import /src/main { compare, new_repair, old_repair, status_report, trouble, with_statuses }

test "--repair FILE replaces or creates the file, and prints the usual report" with scenarios {
  name = each("fix", "fresh")
  with_statuses(() => {
    expect compare("--repair {name}") == CommandResult { exit_code: 1, stdout: status_report }
    expect read_file(name) == new_repair

    expect run_command("source source -r rules --repair {name}")
      == run_command("source source -r rules")
    expect read_file(name) == "repair_action,id,status\n"
  })
}

test "a file that can't be written is an error, after the report" with scenarios {
  (name, reason) = each(("absent/fix", "no such file or folder"), ("locked", "access is denied"))

  with_statuses(() => {
    main_host().edit_disk(disk => { disk.denied = ["locked"] })
    expect compare("--repair {name}") == CommandResult {
      ..trouble("the repair can't be written: {name}: {reason}"),
      stdout: status_report,
    }
  })
}

const unsynced = "reconcile: the repair was saved, but a power cut could undo that: "
  + "fix: the system reported an error\n"

test "a save that fails once the file is replaced counts as written, with a warning"
    with scenarios {
  is_new = each(false, true)
  with_statuses(() => {
    if is_new { scenarios.remove_file("fix") }
    scenarios.set_disk_fault(:error_after(1))
    expect compare("--repair fix")
      == CommandResult { exit_code: 1, stdout: status_report, stderr: unsynced }
    expect read_file("fix") == new_repair
  })
}

test "a save that fails before it replaces the file is an error, even if that had the same repair"
    with scenarios {
  (fault, before) = (each(scenarios.DiskFault.error, :full), each(old_repair, new_repair))
  with_statuses(() => {
    write_file("fix", before)
    scenarios.set_disk_fault(fault)
    result = compare("--repair fix")
    expect result.exit_code == 2 and result.stdout == status_report
    expect result.stderr.starts_with("reconcile: the repair can't be written: fix: ")
    expect read_file("fix") == before
  })
}

test "another program's save isn't taken for a repair that failed" with scenarios {
  other = each(new_repair.replace("paid", "void"), new_repair + "insert,4,new\n")
  with_statuses(() => {
    for operation in 1..1000 {
      scenarios.set_disk_fault(:error, optional: true)
      (result, saved) = sim.pause_at_file_operation(
        operation,
        1m,
        () => compare("--repair fix"),
        _ => {
          scenarios.remove_file("fix")
          write_file("fix", other)
        },
      )

      if saved is none { break }
      expect result.exit_code == 2 and read_file("fix") == other
    }
  })
}

test "whatever fails, the file is whole, and the exit code says which repair it has"
    with scenarios {
  with_statuses(() => {
    result = simulate(() => compare("--repair fix"))
    (code, saved) = (result.exit_code, read_file("fix"))
    expect saved == old_repair or saved == new_repair
    expect code != 0
    if code == 2
        and not result.stderr.starts_with("reconcile: the repair may or may not have been") {
      expect saved == old_repair
    }

    if code == 1 and result.stderr != unsynced {
      scenarios.power_loss()
      expect read_file("fix") == new_repair
    }
  })
}

test "a report that can't be printed leaves the file as it was" with scenarios {
  with_statuses(() => {
    process = start_command("source warehouse -r rules --repair fix")
    process.close_output()
    expect process.wait_for_exit(1m) == 141 and read_file("fix") == old_repair
  })
}

test "two runs that save to one file at once leave the whole repair of one" with scenarios {
  with_statuses(() => {
    (first, second) = simulate(
      only: [],
      () => tasks.all(
        () => compare("--repair fix"),
        () => run_command("source source -r rules --repair fix"),
      ),
    )

    expect first.exit_code == 1 and second.exit_code == 0
    expect read_file("fix") == new_repair or read_file("fix") == "repair_action,id,status\n"
  })
}
