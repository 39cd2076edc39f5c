// A version is made whole or not at all, and its leaks are told even if its run stops part way.
import server/scenarios {
  CommandResult, check_all_or_nothing, main_host, read_file, remove_file, run_command,
  set_disk_fault, start_command, wait_for, write_file,
}
import ../main {
  b2, files_in, header, january, output_of, paste, split_changed, split_of, version_files,
  with_january, with_split, with_tool,
}

const reads: List<Text> = [
  "list 1 test", "list 2 train", "list 2 test", "list 3 train", "list 3 test",
]

test "whatever fails, a version is made whole or not at all" with scenarios {
  set_time_limit(120s)
  with_january(() => check_all_or_nothing("add feb", reads: reads))
}

test "whatever fails, a split is started or not" with scenarios {
  with_tool(() => check_all_or_nothing("init --link plant", reads: ["status"]))
}

test "the next add writes a version's missing files, and reports its leaks" with scenarios {
  with_split(january + b2, () => {
    _ = output_of("add feb")
    path = "split/v2/{each("train", "test", "withdrawn", "leaks")}.csv"
    written = read_file(path)
    main_host().edit_disk(disk => _ = disk.files.swap_remove(path))
    _ = output_of("add feb --dry-run")
    expect read_file(path) is none
    expect output_of("add feb").starts_with("Wrote the missing files of version 2\nNew leaks: 2")
    expect read_file(path) == written
  })
}

test "an add with new records first finishes a version whose folder is gone" with scenarios {
  with_split(header + "a1,oak,p1,v1\na2,oak,p1,v1\nb1,oak,p2,v2\n", () => {
    write_file("second", header + "e1,oak,p1,v2\n")
    write_file("third", header + "f1,oak,p3,v3\n")
    _ = output_of("add second")
    written = version_files.map(name => read_file("split/v2/{name}"))
    for name in version_files { remove_file("split/v2/{name}") }
    remove_file("split/v2")
    expect output_of("add third")
      == "Wrote the missing files of version 2\nNew leaks: 1 test record withdrawn\n"
        + "  b1 -[visit=v2]- e1 -[plant=p1]- a1\n"
        + "Version 3: 3 train, 1 test (25.0%), 1 withdrawn\nNew records: 0 to train, 1 to test\n"
        + "Labels: 1, with 0 missing from test and 0 from train\nNo new leaks\n"
    expect version_files.map(name => read_file("split/v2/{name}")) == written
    expect files_in("split").size == 1 + 3 * version_files.size
  })
}

test "an add whose report was lost tells of its leaks when it's run again" with scenarios {
  with_split(january + b2, () => {
    process = start_command("add feb")
    process.close_output()
    expect process.wait_for_exit(1m) == 141
    expect output_of("add feb")
      == "Nothing is new, so no version was made.\n"
        + "Leaks that version 2 found: 2 test records withdrawn\n"
        + "  b1 -[visit=v2]- e1 -[plant=p2]- a3\n"
        + "  b2 -[plant=p3]- b1 -[visit=v2]- e1 -[plant=p2]- a3\n"
  })
}

const b1_withdrawn = "1 test record withdrawn\n  b1 -[visit=v2]- e1 -[plant=p2]- a3\n"

// A split as if the run that added February had stopped once it saved the ledger.
fn with_unwritten_february(scene: fn()) {
  with_january(() => {
    _ = output_of("add feb")
    for name in version_files { remove_file("split/v2/{name}") }
    remove_file("split/v2")
    scene()
  })
}

test "an add that writes missing files tells of their leaks, though it then fails" with scenarios {
  with_unwritten_february(() => {
    main_host().edit_disk(disk => disk.max_file_size = 1024)
    outcome = run_command("add april")
    expect outcome.exit_code == 1 and outcome.stderr.contains("ledger.json")
    expect read_file("split/v2/leaks.csv") is not none
    expect outcome.stdout == "Wrote the missing files of version 2\nNew leaks: {b1_withdrawn}"
  })
}

test "missing files' leaks are told on standard error if the output is closed" with scenarios {
  with_unwritten_february(() => {
    process = start_command("add april")
    process.close_output()
    expect process.wait_for_exit(1m) == 141
    expect process.stderr().contains(b1_withdrawn)
  })
}

test "missing files' leaks are told, though the split then changes" with scenarios {
  with_unwritten_february(() => {
    set_disk_fault(:slow(1s))
    process = start_command("add april")
    wait_for(1m, () => read_file("split/v2/train.csv") is not none)
    write_file("split/v3/train.csv", "id,label\n")
    set_disk_fault(:ok)
    expect process.wait_for_exit(1m) == 1 and process.stderr() == "unseen: {split_changed}\n"
    expect process.stdout().ends_with(b1_withdrawn)
  })
}

fn tells_of(outcome: CommandResult, id: Str) -> Bool {
  (outcome.stdout + outcome.stderr).contains("withdrawn\n  {id} -[")
}

// February withdraws b1 and March d1. The next file is another, so it has no reason to repeat them.
test "whichever call on the disk fails, every withdrawal is told" with scenarios {
  set_time_limit(120s)
  (missing, calls) = (each("v2/", "v2/train.csv", "v2/leaks.csv"), each(0..=240))
  with_tool(() => {
    ours = split_of("ours", ["jan", "feb"]).filter(file => not file.0.starts_with(missing))
    paste("split", ours)
    main_host().edit_disk(disk => disk.failing_calls = [calls])
    first = run_command("add march")
    var has_failed = false
    main_host().edit_disk(disk => has_failed = replace(edit disk.failing_calls, []).is_empty())
    if calls == 240 { expect not has_failed }  // So no call was left out.
    expect tells_of(first, "b1") or files_in("split") == ours

    second = run_command("add april")
    expect second.exit_code == 0 and (tells_of(first, "b1") or tells_of(second, "b1"))
    is_withdrawn = read_file("split/v3/withdrawn.csv")?.contains("d1") == true
    expect is_withdrawn == (tells_of(first, "d1") or tells_of(second, "d1"))
  })
}
