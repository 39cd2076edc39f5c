// What `add` places, withdraws and reports, and what `list` and `status` then show.
import server/scenarios { read_file, run_command, write_file }
import ../main { b2, header, january, output_of, refusal, with_january, with_split, with_tool }

test "a first version is placed, written and printed" with scenarios {
  with_tool(() => {
    expect output_of("-d s init --link Plant --link visit --test-percent 30")
      == "Started a split\nAims to test on 30% of each label\nRecords are linked by: plant, visit\n"
    expect output_of("-d s add jan")
      == "Version 1: 5 train, 2 test (28.6%), 0 withdrawn\nNew records: 5 to train, 2 to test\n"
        + "Labels: 2, with 0 missing from test and 0 from train\nNo new leaks\n"
    expect read_file("s/v1/train.csv") == "id,label\na1,oak\na2,oak\na3,oak\nc1,orchid\nc2,orchid\n"
    expect read_file("s/v1/test.csv") == "id,label\nb1,oak\nd1,orchid\n"
    expect read_file("s/v1/withdrawn.csv") == "id,label\n"
    expect read_file("s/v1/test.csv") == output_of("-d s list 1 test")
  })
}

test "add aims at the share that init was given, which is 20% by default" with scenarios {
  (option, share) = each(("", 20), (" --test-percent 5", 5), (" --test-percent 70", 70))
  with_tool(() => {
    _ = output_of("init --link plant{option}")
    for month in 1..=2 {
      write_file("oaks", header + List.filled_by(100, at => "m{month}r{at},oak,,\n").join(""))
      expect output_of("add oaks").contains("New records: {100 - share} to train, {share} to test")
    }
  })
}

test "a label of two records chooses before one of a hundred, whatever its name" with scenarios {
  common = each("ash", "willow")
  with_tool(() => {
    write_file(
      "first",
      header
        + List.filled_by(50, at => "s{at + 1},{common},,v1\nt{at + 1},{common},,v2\n").join("")
        + "n1,pine,,v1\ny1,yew,,v2\no1,orchid,,v3\nn2,pine,,v3\no2,orchid,,v4\nh1,holly,,v4\n",
    )
    _ = output_of("init --link plant --link visit")
    expect output_of("add first")
      == "Version 1: 104 train, 2 test (1.9%), 0 withdrawn\nNew records: 104 to train, 2 to test\n"
        + "Labels: 5, with 3 missing from test and 0 from train\nNo new leaks\n"
    expect output_of("list 1 test") == "id,label\nn2,pine\no1,orchid\n"
  })
}

test "a later version withdraws records, and the earlier one stays as it was" with scenarios {
  with_split(january + b2, () => {
    _ = output_of("add feb")
    expect output_of("list 2 withdrawn") == "id,label\nb1,oak\nb2,oak\n"
    expect output_of("list 2 test") == "id,label\nd1,orchid\nf1,oak\n"
    expect output_of("list 1 test") == "id,label\nb1,oak\nb2,oak\nd1,orchid\n"
  })
}

test "new leaks are printed and written" with scenarios {
  with_split(january + b2, () => {
    first = "b1 -[visit=v2]- e1 -[plant=p2]- a3"
    second = "b2 -[plant=p3]- {first}"
    expect output_of("add feb")
      .contains("New leaks: 2 test records withdrawn\n  {first}\n  {second}\n")
    expect read_file("split/v2/leaks.csv")
      == "id,label,training_id,chain\nb1,oak,a3,{first}\nb2,oak,a3,{second}\n"
  })
}

test "add prints ten leaks, and a dry run and leaks.csv have them all" with scenarios {
  with_january(() => {
    write_file("more", header + List.filled_by(10, at => "n{at},oak,p3,\n").join(""))
    _ = output_of("add more")
    expect output_of("add feb --dry-run").count("]- a3\n") == 11
    report = output_of("add feb")
    expect report.count("]- a3\n") == 10 and report.ends_with("  and 1 more, in leaks.csv\n")
    expect read_file("split/v3/leaks.csv")?.count("]- a3\n") == 11
  })
}

test "a dry run says what the real one will, and saves nothing" with scenarios {
  with_january(() => {
    preview = output_of("add feb --dry-run")
    expect output_of("status").starts_with("Version 1 of 1")
    expect read_file("split/v2/train.csv") is none
    expect preview == output_of("add feb") + "This was a dry run, so nothing was saved.\n"
  })
}

test "adding a file again makes no version" with scenarios {
  with_january(() => {
    expect output_of("add jan") == "Nothing is new, so no version was made.\n"
    expect run_command("list 2 test") == refusal("there's no version 2: the split has 1 version")
  })
}

test "a corrected label shows from its version on, and in comparisons" with scenarios {
  with_split(january + b2, () => {
    write_file("fixes", header + "b1,elm,,v8\n")
    expect output_of("add fixes --relabel").contains("on known records: 1\nLabels corrected: 1\n")
    expect output_of("list 1 test") == "id,label\nb1,oak\nb2,oak\nd1,orchid\n"
    expect output_of("list 2 test") == "id,label\nb1,elm\nb2,oak\nd1,orchid\n"
    expect run_command("compare 1 1").stdout == output_of("list 2 test")
  })
}

test "what earlier models were trained on stays in training" with scenarios {
  with_tool(() => {
    _ = output_of("init --link plant --link visit")
    expect output_of("add jan --trained").starts_with("Version 1: 7 train, 0 test, 0 withdrawn\n")
    _ = output_of("add feb")
    expect output_of("list 2 test") == "id,label\nf1,oak\n"
    expect run_command("add feb --trained")
      == refusal("--trained can only be used before the split has test records")
  })
}

test "status counts each label's records, rarest first" with scenarios {
  with_split(january + b2, () => {
    first = output_of("status")
    _ = output_of("add feb")
    expect output_of("status 1") == first.replace("1 of 1", "1 of 2")

    lines = output_of("status").lines().map(line => "{line}")
    expect lines[0] == "Version 2 of 2: 7 train, 2 test (22.2%), 2 withdrawn"
    expect lines[4..] == [
      "Labels: 3, with 1 missing from test and 0 from train",
      "",
      "label   train  test  withdrawn",
      "fern        1     0          0",
      "orchid      2     1          0",
      "oak         4     1          2",
    ]
  })
}

const trained_before = "id,label,plant,visit,path\n"
  + "c1,orchid,p3,v3,c1.jpg\na1,oak,p1,v1,a1.jpg\na2,oak,p2,v2,a2.jpg\n"

test "a split is started from old training, added to, corrected and compared" with scenarios {
  with_tool(() => {
    expect output_of("init --link Plant --link visit --test-percent 25")
      == "Started a split\nAims to test on 25% of each label\nRecords are linked by: plant, visit\n"

    write_file("old", trained_before)
    expect output_of("add old --trained")
      == "Version 1: 3 train, 0 test, 0 withdrawn\nNew records: 3 to train, 0 to test\n"
        + "Labels: 2, with 2 missing from test and 0 from train\nNo new leaks\n"
        + "Columns that don't link records: path\n"

    write_file("new", header + "d1,orchid,p5,v5\nb1,oak,p4,v4\na3,oak, P1,v6\n")
    expect output_of("add new")
      == "Version 2: 4 train, 2 test (33.3%), 0 withdrawn\nNew records: 1 to train, 2 to test\n"
        + "Labels: 2, with 0 missing from test and 0 from train\nNo new leaks\n"

    leak = "1 test record withdrawn\n  b1 -[plant=p2]- a2\n"
    write_file("fixes", header + "b1,oak,p2,v4\nd1,lily,p5,v5\n")
    expect output_of("add fixes --relabel")
      == "Version 3: 4 train, 1 test (20.0%), 1 withdrawn\nNew records: 0 to train, 0 to test\n"
        + "New link values on known records: 1\nLabels corrected: 1\n"
        + "Labels: 3, with 2 missing from test and 1 from train\nNew leaks: {leak}"
    expect output_of("add fixes")
      == "Nothing is new, so no version was made.\nLeaks that version 3 found: {leak}"

    now = run_command("compare 2 2")
    expect (now.exit_code, now.stdout) == (0, "id,label\nd1,lily\n")
    expect now.stderr.contains("Left out as since linked to their training: 1")
    then = run_command("compare 2 2 --as-of 2")
    expect (then.exit_code, then.stdout) == (0, "id,label\nb1,oak\nd1,orchid\n")
    expect then.stderr.contains("As of version 2")

    expect output_of("status")
      == "Version 3 of 3: 4 train, 1 test (20.0%), 1 withdrawn\n"
        + "Checksum: 102cb460ef1e2bbe3bb98c95e684aa3d0d57f1245b4599d6a33e82ecb457af01\n"
        + "Aims to test on 25% of each label\nRecords are linked by: plant, visit\n"
        + "Labels: 3, with 2 missing from test and 1 from train\n\n"
        + "label   train  test  withdrawn\n"
        + "lily        0     1          0\n"
        + "orchid      1     0          0\n"
        + "oak         3     0          1\n"
  })
}
