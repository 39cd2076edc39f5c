// What `add --test` puts on the test list, and what it refuses.
import server/scenarios { run_command, write_file }
import ../main {
  expect_refused, files_in, header, january_with_hash, output_of, with_january, with_tool,
}

// Four new pictures, which have no link to January's.
const checked = header + "x4,oak,p12,v12\nx1,oak,p10,v10\nx2,oak,p10,v10\nx3,orchid,p11,v11\n"

const all_covered = "Labels: 2, with 0 missing from test and 0 from train\n"

// Adds a text with --test, and expects this report from a dry run and then from the real one.
fn expect_added_for_testing(text: Str, options: Str, report: Str) {
  write_file("new", text)
  before = files_in("split")
  expect output_of("add new --test{options} --dry-run")
    == "{report}This was a dry run, so nothing was saved.\n"
  expect files_in("split") == before
  expect output_of("add new --test{options}") == report
}

test "--test puts a file's new records on the test list, and isn't remembered" with scenarios {
  with_january(() => {
    report = "Version 2: 5 train, 6 test (54.5%), 0 withdrawn\nNew records: 0 to train, 4 to test\n"
    expect_added_for_testing(checked, "", "{report}{all_covered}No new leaks\n")
    expect output_of("list 2 test")
      == "id,label\nb1,oak\nd1,orchid\nx1,oak\nx2,oak\nx3,orchid\nx4,oak\n"
    expect output_of("add new --test") == "Nothing is new, so no version was made.\n"

    write_file("later", header + "m1,oak,p20,v20\nm2,oak,p21,v21\nm3,oak,p10,v22\n")
    expect output_of("add later")
      == "Version 3: 7 train, 7 test (50.0%), 0 withdrawn\nNew records: 2 to train, 1 to test\n"
        + "{all_covered}No new leaks\n"
  })
}

test "--test leaves an export's known records where they are" with scenarios {
  with_january(() => {
    expect_added_for_testing(
      header
        + "a1,oak,p1,v1\na2,oak,p1,v1\na3,orchid,p2,v1\nb1,oak,p3,v2\nc1,orchid,p4,v3\n"
        + "c2,orchid,p4,v3\nd1,orchid,p5,v4\ny1,oak,p3,v13\ny2,orchid,p14,v14\n",
      " --relabel",
      "Version 2: 5 train, 4 test (44.4%), 0 withdrawn\nNew records: 0 to train, 2 to test\n"
        + "Labels corrected: 1\n{all_covered}No new leaks\n",
    )
  })
}

test "a known record's new link withdraws it, even with --test" with scenarios {
  with_january(() => {
    expect_added_for_testing(
      header + "b1,oak,p2,v2\nz1,oak,p30,v30\nz2,oak,p31,v31\nz3,orchid,p32,v32\n",
      "",
      "Version 2: 5 train, 4 test (44.4%), 1 withdrawn\nNew records: 0 to train, 3 to test\n"
        + "New link values on known records: 1\n{all_covered}"
        + "New leaks: 1 test record withdrawn\n  b1 -[plant=p2]- a3\n",
    )
  })
}

test "--test refuses a visit that has a training plant, until that's left out" with scenarios {
  with_january(() => {
    expect_refused(
      checked + "x5,oak,p2,v10\n",
      " --test",
      "--test can't be used, as 3 new records are linked to training: x5 -[plant=p2]- a3; "
        + "leave x5 out, or correct the links",
    )
    write_file("new", checked)
    expect output_of("add new --test").contains("New records: 0 to train, 4 to test\n")
  })
}

test "--test refuses a record that's linked to a withdrawn one" with scenarios {
  with_january(() => {
    _ = output_of("add feb")
    expect_refused(
      header + "x1,oak,p3,v10\n",
      " --test",
      "--test can't be used, as 1 new record is linked to training: "
        + "x1 -[plant=p3]- b1 -[visit=v2]- e1; leave x1 out, or correct the links",
    )
  })
}

test "--test refuses a new label, until it has been trained on" with scenarios {
  with_january(() => {
    expect_refused(
      checked + "x5,fern,p13,v10\n",
      " --test",
      "--test would leave 1 label with nothing to train on, starting with 'fern' on x5; "
        + "leave that label's records out, or train on others first",
    )
    _ = output_of("add feb")
    expect output_of("add new --test").contains("New records: 0 to train, 5 to test\n")
  })
}

test "--test can't start a split, where no label is trained on" with scenarios {
  with_tool(() => {
    _ = output_of("init --link plant --link visit")
    outcome = run_command("add jan --test")
    expect outcome.exit_code == 1 and outcome.stderr.contains("2 labels with nothing to train on")
    expect output_of("status").starts_with("No versions yet")
  })
}

test "--test goes by a new link column too" with scenarios {
  with_january(() => {
    known = january_with_hash("ff00", "")
    expect_refused(
      known + "x1,oak,,,FF00\n",
      " --test --link hash",
      "--test can't be used, as 1 new record is linked to training: x1 -[hash=ff00]- c1; "
        + "leave x1 out, or correct the links",
    )
    write_file("new", known + "x1,oak,,,ff01\n")
    expect output_of("add new --test --link hash").contains("New records: 0 to train, 1 to test\n")
  })
}

test "what --test refuses can't drive the terminal" with scenarios {
  with_january(() => {
    write_file("odd", header + "\u{1b}[2J,\u{1b}[2J,{each("p1", "")},\n")
    outcome = run_command("add odd --test")
    expect outcome.exit_code == 1 and outcome.stderr.starts_with("unseen: --test ")
    expect not outcome.stderr.contains("\u{1b}")
  })
}

test "--test is in the help, and is a wrong command line with --trained" with scenarios {
  with_january(() => {
    expect output_of("add --help").contains("\n  --test ")
    outcome = run_command("add feb {each("--test --trained", "--trained --test")}")
    expect (outcome.exit_code, outcome.stdout) == (2, "")
    expect outcome.stderr.contains("--test and --trained")
  })
}
