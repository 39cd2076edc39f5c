// Another run, a restore or a sync changes the split while a command runs.
import sim
import server/scenarios {
  check_concurrent, main_host, run_command, set_disk_fault, start_command, wait, write_file,
}
import ../main {
  files_in, header, output_of, paste, refusal, split_changed, split_of, with_january, with_tool,
}

test "two commands at once act as if one ran after the other" with scenarios {
  set_time_limit(120s)
  (first, second) = each(
    ("add feb", "add feb"),
    ("add feb", "add revisit"),
    ("add checked --test", "add revisit"),
    ("add feb", "list 2 test"),
    ("list 2 test", "add feb"),
    ("status", "add feb"),
    ("screen feb", "add feb"),
    ("compare 1 1", "add feb"),
    ("-d new init --link plant", "-d new init --link visit"),
  )
  with_january(() => {
    write_file("revisit", header + "h1,oak,p6,v1\n")
    write_file("checked", header + "x1,oak,p6,v9\n")
    check_concurrent(first, second)
  })
}

test "a version that's copied in while add runs is left alone" with scenarios {
  with_january(() => {
    copied = split_of("other", ["jan", "feb"])
    write_file("oaks", header + "r0,oak,q0,w0\n")

    // This holds it up once it has read the ledger.
    set_disk_fault(:stalled("split/v1/train.csv"))
    process = start_command("add oaks")
    wait(1s)
    paste("split", copied.filter(file => not file.0.starts_with("v1/")))
    set_disk_fault(:ok)

    expect process.wait_for_exit(1m) == 1
    expect (process.stdout(), process.stderr()) == ("", "unseen: {split_changed}\n")
    expect files_in("split") == copied
    expect output_of("add oaks").starts_with("Version 3: ")
    expect output_of("list 3 withdrawn") == "id,label\nb1,oak\n"
  })
}

// What may be copied over a split of January and February.
type Copied = ahead | just_its_ledger | just_its_folder | another_february | the_same

fn Copied.files(self) -> List<(Text, List<u8>)> {
  match self {
    :ahead => split_of("other", ["jan", "feb", "march"])
    :just_its_ledger => Copied.ahead.files().filter(file => file.0 == "ledger.json")
    :just_its_folder => Copied.ahead.files().filter(file => file.0.starts_with("v3/"))
    :another_february => split_of("other", ["jan", "march"])
    :the_same => split_of("other", ["jan", "feb"])
  }
}

fn changes_tried() -> Int {
  var count = 0
  main_host().edit_disk(disk => count = disk.changes_tried)
  count
}

// The first thing that `add` does to the disk is a sync, once it has planned the version.
test "whatever is copied in before add touches the disk, it's built on or left alone"
    with scenarios {
  set_time_limit(120s)
  (kind, is_finished) = (each(Copied.all), each(true, false))
  with_tool(() => {
    ours =
      split_of("ours", ["jan", "feb"]).filter(file => is_finished or not file.0.starts_with("v2/"))
    copied = kind.files()
    paste("first", ours + copied)
    untouched = files_in("first")
    as_if_first = (run_command("-d first add april"), files_in("first"))

    var operation = 1, was_refused = false
    loop {
      folder = "s{operation}"
      paste(folder, ours)
      start = changes_tried()
      (outcome, is_in_time) = sim.pause_at_file_operation(
        operation,
        1m,
        () => run_command("-d {folder} add april"),
        _ => {
          is_early = changes_tried() == start
          paste(folder, copied)
          is_early
        },
      )

      if is_in_time != true { break }
      if (outcome, files_in(folder)) != as_if_first {
        expect kind != :the_same and files_in(folder) == untouched
        expect outcome == refusal(split_changed)
        was_refused = true
      }

      operation += 1
    }

    expect was_refused == (kind != :the_same)
  })
}
