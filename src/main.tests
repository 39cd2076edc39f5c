// These tests run the real main on a simulated machine.
import server/scenarios {
  CommandResult, read_file, read_file_bytes, remove_file, run_command, start_command, write_file,
}

pub const header = "id,label,plant,visit\n"

// The README's first month. b1 and d1 are tested, and the rest are in training.
pub const january = header
  + "a1,oak,p1,v1\na2,oak,p1,v1\na3,oak,p2,v1\nb1,oak,p3,v2\n"
  + "c1,orchid,p4,v3\nc2,orchid,p4,v3\nd1,orchid,p5,v4\n"

// A row for a second picture of b1's plant, which is tested and withdrawn along with it.
pub const b2 = "b2,oak,p3,v0\n"

// e1 is a picture of a training plant on b1's visit, so it withdraws b1.
pub const february = header + "e1,oak,p2,v2\nf1,oak,p6,v5\ng1,fern,p7,v7\n"

// h1 is a picture of d1's plant on a training visit, so it withdraws d1.
const march = header + "h1,orchid,p5,v3\n"

// i1 has no link to any of the others.
const april = header + "i1,oak,p9,v9\n"

pub fn with_tool(scene: fn()) {
  files: List<(Str, [u8])> = [
    ("jan", january),
    ("feb", february),
    ("march", march),
    ("april", april),
  ]
  scenarios.run(main, autostart: false, files: files, scene)
}

pub fn output_of(command: Str) -> Text {
  outcome = run_command(command)
  expect (outcome.exit_code, outcome.stderr) == (0, "")
  outcome.stdout
}

// Starts a split whose first version is made from this text.
pub fn with_split(text: Str, scene: fn()) {
  with_tool(() => {
    write_file("first", text)
    _ = output_of("init --link plant --link visit")
    _ = output_of("add first")
    scene()
  })
}

pub fn with_january(scene: fn()) { with_split(january, scene) }

pub fn refusal(message: Str) -> CommandResult {
  CommandResult { exit_code: 1, stderr: "unseen: {message}\n" }
}

pub const version_files: List<Text> = ["train.csv", "test.csv", "withdrawn.csv", "leaks.csv"]

// The name and bytes of each file that a split has, as far as version 4.
pub fn files_in(folder: Str) -> List<(Text, List<u8>)> {
  var names: List<Text> = ["ledger.json"]
  for version in 1..=4 { names.extend(version_files.map(name => "v{version}/{name}")) }
  names.filter_map(name => (name, try read_file_bytes("{folder}/{name}")))
}

// Expects `add` to refuse a text, in a dry run and a real one, and not even to write a missing
// file.
pub fn expect_refused(text: Str, options: Str, message: Str) {
  write_file("new", text)
  remove_file("split/v1/leaks.csv")
  before = files_in("split")
  for dry_run in [" --dry-run", ""] {
    expect run_command("add new{options}{dry_run}") == refusal(message)
    expect files_in("split") == before
  }
}

test "a first version is placed, written and printed" with scenarios {
  with_tool(() => {
    expect output_of("-d s init --link Plant --link visit --test-percent 30")
      == "Started a split\nAims to test on 30% of each label\nRecords are linked by: plant, visit\n"
    expect output_of("-d s add jan")
      == "Version 1: 5 train, 2 test (28.6%), 0 withdrawn\nNew records: 5 to train, 2 to test\n"
        + "Labels: 2, with 0 missing from test and 0 from train\nNo new leaks\n"
    expect read_file("s/v1/train.csv") == "id,label\na1,oak\na2,oak\na3,oak\nc1,orchid\nc2,orchid\n"
    expect read_file("s/v1/test.csv") == "id,label\nb1,oak\nd1,orchid\n"
    expect read_file("s/v1/withdrawn.csv") == "id,label\n"
    expect read_file("s/v1/test.csv") == output_of("-d s list 1 test")
  })
}

test "add aims at the share that init was given, which is 20% by default" with scenarios {
  (option, share) = each(("", 20), (" --test-percent 5", 5), (" --test-percent 70", 70))
  with_tool(() => {
    _ = output_of("init --link plant{option}")
    for month in 1..=2 {
      write_file("oaks", header + List.filled_by(100, at => "m{month}r{at},oak,,\n").join(""))
      expect output_of("add oaks").contains("New records: {100 - share} to train, {share} to test")
    }
  })
}

test "a later version withdraws records, and the earlier one stays as it was" with scenarios {
  with_split(january + b2, () => {
    _ = output_of("add feb")
    expect output_of("list 2 withdrawn") == "id,label\nb1,oak\nb2,oak\n"
    expect output_of("list 2 test") == "id,label\nd1,orchid\nf1,oak\n"
    expect output_of("list 1 test") == "id,label\nb1,oak\nb2,oak\nd1,orchid\n"
  })
}

test "new leaks are printed and written" with scenarios {
  with_split(january + b2, () => {
    first = "b1 -[visit=v2]- e1 -[plant=p2]- a3"
    second = "b2 -[plant=p3]- {first}"
    expect output_of("add feb")
      .contains("New leaks: 2 test records withdrawn\n  {first}\n  {second}\n")
    expect read_file("split/v2/leaks.csv")
      == "id,label,training_id,chain\nb1,oak,a3,{first}\nb2,oak,a3,{second}\n"
  })
}

test "add prints ten leaks, and a dry run and leaks.csv have them all" with scenarios {
  with_january(() => {
    write_file("more", header + List.filled_by(10, at => "n{at},oak,p3,\n").join(""))
    _ = output_of("add more")
    expect output_of("add feb --dry-run").count("]- a3\n") == 11
    report = output_of("add feb")
    expect report.count("]- a3\n") == 10 and report.ends_with("  and 1 more, in leaks.csv\n")
    expect read_file("split/v3/leaks.csv")?.count("]- a3\n") == 11
  })
}

test "a file's text can't drive the terminal" with scenarios {
  with_january(() => {
    write_file("odd", "id,label,plant,visit,\u{1b}[2J\n\u{1b}[2J,\u{1b}[2J,p2,v2,\n")
    expect not output_of("add odd").contains("\u{1b}")
    expect not output_of("status").contains("\u{1b}")
  })
}

test "every command uses the folder that it's given" with scenarios {
  with_january(() => {
    _ = output_of("-d s init --link plant")
    expect output_of("-d s status").starts_with("No versions yet")
    expect run_command(each("-d s list 1 test", "-d s compare 1 1"))
      == refusal("there's no version 1: the split has 0 versions")
  })
}

test "status counts each label's records, rarest first" with scenarios {
  with_split(january + b2, () => {
    first = output_of("status")
    _ = output_of("add feb")
    expect output_of("status 1") == first.replace("1 of 1", "1 of 2")

    lines = output_of("status").lines().map(line => "{line}")
    expect lines[0] == "Version 2 of 2: 7 train, 2 test (22.2%), 2 withdrawn"
    expect lines[4..] == [
      "Labels: 3, with 1 missing from test and 0 from train",
      "",
      "label   train  test  withdrawn",
      "fern        1     0          0",
      "orchid      2     1          0",
      "oak         4     1          2",
    ]
  })
}

test "two versions are compared on what's unseen by both" with scenarios {
  with_split(january + b2, () => {
    _ = output_of("add feb")
    expect run_command(each("compare 1 2", "compare 2 1")) == CommandResult {
      stdout: "id,label\nd1,orchid\n",
      stderr: "As of version 2\nFair to compare on: 1\nLeft out as on only one test list: 3\n"
        + "Left out as since linked to their training: 0\n",
    }

    expect run_command("compare 1 3") == refusal("there's no version 3: the split has 2 versions")
    expect run_command("compare 1 2 --as-of 1")
      == refusal("--as-of can't be before either of the versions")
  })
}

test "a leak that's found after both versions counts against them" with scenarios {
  with_january(() => {
    _ = output_of("add feb")
    _ = output_of("add march")
    outcome = run_command("compare 1 2")
    expect outcome.stdout == "id,label\n" and outcome.stderr.ends_with("their training: 1\n")
    expect run_command("compare 1 2 --as-of 2").stdout == "id,label\nd1,orchid\n"
  })
}

test "a link to training that neither version had doesn't count against them" with scenarios {
  with_split(january + b2, () => {
    write_file("later", header + "g1,fern,p7,v7\n")
    _ = output_of("add later")
    write_file("later", header + "h1,fern,p7,v4\n")
    _ = output_of("add later")
    expect output_of("list 3 withdrawn") == "id,label\nd1,orchid\n"
    expect run_command("compare 1 1").stdout == "id,label\nb1,oak\nb2,oak\nd1,orchid\n"
    expect run_command("compare 1 2").stdout == "id,label\nb1,oak\nb2,oak\n"
  })
}

test "a label that only one version was trained on is pointed out" with scenarios {
  with_january(() => {
    write_file("later", header + "h1,moss,p8,v4\n")
    expect output_of("add later").contains("Labels: 3, with 0 missing from test and 1 from train\n")
    write_file("later", header + "h2,moss,p9,v9\n")
    _ = output_of("add later")
    expect run_command("compare 2 3").stderr.ends_with("only one was trained on: 1\n")
  })
}

test "a dry run says what the real one will, and saves nothing" with scenarios {
  with_january(() => {
    preview = output_of("add feb --dry-run")
    expect output_of("status").starts_with("Version 1 of 1")
    expect read_file("split/v2/train.csv") is none
    expect preview == output_of("add feb") + "This was a dry run, so nothing was saved.\n"
  })
}

test "a corrected label shows from its version on, and in comparisons" with scenarios {
  with_split(january + b2, () => {
    write_file("fixes", header + "b1,elm,,v8\n")
    expect output_of("add fixes --relabel").contains("on known records: 1\nLabels corrected: 1\n")
    expect output_of("list 1 test") == "id,label\nb1,oak\nb2,oak\nd1,orchid\n"
    expect output_of("list 2 test") == "id,label\nb1,elm\nb2,oak\nd1,orchid\n"
    expect run_command("compare 1 1").stdout == output_of("list 2 test")
  })
}

test "what earlier models were trained on stays in training" with scenarios {
  with_tool(() => {
    _ = output_of("init --link plant --link visit")
    expect output_of("add jan --trained").starts_with("Version 1: 7 train, 0 test, 0 withdrawn\n")
    _ = output_of("add feb")
    expect output_of("list 2 test") == "id,label\nf1,oak\n"
    expect run_command("add feb --trained")
      == refusal("--trained can only be used before the split has test records")
  })
}

// Describes January's records again, with this hash for c1 and d1 and none for the others.
pub fn january_with_hash(c1: Str, d1: Str) -> Text {
  "id,label,plant,visit,hash\na1,oak,,,\na2,oak,,,\na3,oak,,,\nb1,oak,,,\n"
    + "c1,orchid,,,{c1}\nc2,orchid,,,\nd1,orchid,,,{d1}\n"
}

test "a link column that's added later finds leaks, and is needed from then on" with scenarios {
  with_january(() => {
    write_file("hashes", january_with_hash("ff00", "FF00"))
    expect output_of("add hashes --link hash").contains("\n  d1 -[hash=ff00]- c1\n")
    expect output_of("list 1 withdrawn") == "id,label\n"
    expect run_command("add feb") == refusal("there's no column called 'hash'")
  })
}

test "a new link column is refused without the old records" with scenarios {
  with_split(header + "a1,oak,p1,\na2,oak,p1,\n", () => {
    expect_refused(
      "id,label,plant,visit,hash\nb1,oak,p2,,h1\n",
      " --link hash",
      "a new link column needs a row for every known record, but the file is missing 2 records, "
        + "starting with a1",
    )
  })
}

test "a new link column is accepted with every record, and links the new ones to them"
    with scenarios {
  with_tool(() => {
    write_file("first", "id,label,plant\na1,oak,p1\na2,oak,p1\n")
    write_file("all", "id,label,plant,hash\na1,oak,p1,h1\na2,oak,p1,\nb1,oak,p2,h1\n")
    _ = output_of("init --link plant")
    _ = output_of("add first")
    expect output_of("add all --link hash")
      == "Version 2: 3 train, 0 test, 0 withdrawn\nNew records: 1 to train, 0 to test\n"
        + "New link values on known records: 1\n"
        + "Labels: 1, with 1 missing from test and 0 from train\nNo new leaks\n"
  })
}

test "a new link column needs withdrawn records too, and one in use needs none" with scenarios {
  with_january(() => {
    _ = output_of("add feb")
    write_file(
      "hashes",
      january_with_hash("", "").replace("b1,oak,,,\n", "e1,oak,,,\nf1,oak,,,\ng1,fern,,,\n"),
    )
    expect run_command("add hashes --link plant --link hash").stderr
      .ends_with("missing 1 record, starting with b1\n")
    expect output_of("add april --link Plant").starts_with("Version 3: ")
  })
}

test "a link column is saved even if nothing else is new" with scenarios {
  with_january(() => {
    write_file("hashes", january_with_hash("", ""))
    expect output_of("add hashes --link hash").starts_with("Version 2: ")
    expect output_of("add hashes --link Hash") == "Nothing is new, so no version was made.\n"
    write_file("hashes", "id,label,plant,visit,hash\nc1,orchid,,,ff00\nd1,orchid,,,ff00\n")
    expect output_of("add hashes").contains("\n  d1 -[hash=ff00]- c1\n")
  })
}

test "adding a file again makes no version" with scenarios {
  with_january(() => {
    expect output_of("add jan") == "Nothing is new, so no version was made.\n"
    expect run_command("list 2 test") == refusal("there's no version 2: the split has 1 version")
  })
}

test "what's refused changes nothing" with scenarios {
  with_january(() => {
    saved = read_file("split/ledger.json")
    write_file("bad", header + "x,oak,p9,\ny,,p9,\n")
    expect run_command("add bad") == refusal("line 3: the label is empty")
    write_file("bad", header + "x,oak,p9,\na1,elm,,\n")
    expect run_command("add bad") == refusal(
      "line 3: a1 is labeled 'elm', but was 'oak'; if that's a correction, use --relabel"
    )
    expect run_command("add none") == refusal(`"none": no such file or folder`)
    expect run_command("init --link plant") == refusal("there's already a split in split")
    for command in ["-d x add jan", "-d x status", "-d x compare 1 1"] {
      expect run_command(command) == refusal("there's no split in x: start one with `init`")
    }

    expect read_file("split/ledger.json") == saved
  })
}

test "a wrong command line exits with 2" with scenarios {
  with_tool(() => {
    for command in [
      "",
      "init",
      "init --link ID",
      "init --link a --test-percent 100",
      "list 0 test",
      "screen jan --trained",
      "screen jan --test",
      "screen jan --link ID",
    ] {
      expect run_command(command).exit_code == 2
    }
  })
}

test "a reader that goes away ends the tool with 141" with scenarios {
  with_january(() => {
    process = start_command("list 1 train")
    process.close_output()
    expect process.wait_for_exit(1m) == 141
  })
}

pub fn paste(folder: Str, files: [(Text, List<u8>)]) {
  for (name, bytes) in files { write_file("{folder}/{name}", bytes) }
}

// Starts a split in this folder, adds these files to it, and returns a copy of it.
pub fn split_of(folder: Str, months: [Str]) -> List<(Text, List<u8>)> {
  _ = output_of("-d {folder} init --link plant --link visit")
  for month in months { _ = output_of("-d {folder} add {month}") }
  files_in(folder)
}

pub const split_changed =
  "this command has stopped, as the split changed while it ran: run it again"

test "a label of two records chooses before one of a hundred, whatever its name" with scenarios {
  common = each("ash", "willow")
  with_tool(() => {
    write_file(
      "first",
      header
        + List.filled_by(50, at => "s{at + 1},{common},,v1\nt{at + 1},{common},,v2\n").join("")
        + "n1,pine,,v1\ny1,yew,,v2\no1,orchid,,v3\nn2,pine,,v3\no2,orchid,,v4\nh1,holly,,v4\n",
    )
    _ = output_of("init --link plant --link visit")
    expect output_of("add first")
      == "Version 1: 104 train, 2 test (1.9%), 0 withdrawn\nNew records: 104 to train, 2 to test\n"
        + "Labels: 5, with 3 missing from test and 0 from train\nNo new leaks\n"
    expect output_of("list 1 test") == "id,label\nn2,pine\no1,orchid\n"
  })
}

const trained_before = "id,label,plant,visit,path\n"
  + "c1,orchid,p3,v3,c1.jpg\na1,oak,p1,v1,a1.jpg\na2,oak,p2,v2,a2.jpg\n"

test "a split is started from old training, added to, corrected and compared" with scenarios {
  with_tool(() => {
    expect output_of("init --link Plant --link visit --test-percent 25")
      == "Started a split\nAims to test on 25% of each label\nRecords are linked by: plant, visit\n"

    write_file("old", trained_before)
    expect output_of("add old --trained")
      == "Version 1: 3 train, 0 test, 0 withdrawn\nNew records: 3 to train, 0 to test\n"
        + "Labels: 2, with 2 missing from test and 0 from train\nNo new leaks\n"
        + "Columns that don't link records: path\n"

    write_file("new", header + "d1,orchid,p5,v5\nb1,oak,p4,v4\na3,oak, P1,v6\n")
    expect output_of("add new")
      == "Version 2: 4 train, 2 test (33.3%), 0 withdrawn\nNew records: 1 to train, 2 to test\n"
        + "Labels: 2, with 0 missing from test and 0 from train\nNo new leaks\n"

    leak = "1 test record withdrawn\n  b1 -[plant=p2]- a2\n"
    write_file("fixes", header + "b1,oak,p2,v4\nd1,lily,p5,v5\n")
    expect output_of("add fixes --relabel")
      == "Version 3: 4 train, 1 test (20.0%), 1 withdrawn\nNew records: 0 to train, 0 to test\n"
        + "New link values on known records: 1\nLabels corrected: 1\n"
        + "Labels: 3, with 2 missing from test and 1 from train\nNew leaks: {leak}"
    expect output_of("add fixes")
      == "Nothing is new, so no version was made.\nLeaks that version 3 found: {leak}"

    now = run_command("compare 2 2")
    expect (now.exit_code, now.stdout) == (0, "id,label\nd1,lily\n")
    expect now.stderr.contains("Left out as since linked to their training: 1")
    then = run_command("compare 2 2 --as-of 2")
    expect (then.exit_code, then.stdout) == (0, "id,label\nb1,oak\nd1,orchid\n")
    expect then.stderr.contains("As of version 2")

    expect output_of("status")
      == "Version 3 of 3: 4 train, 1 test (20.0%), 1 withdrawn\n"
        + "Checksum: 102cb460ef1e2bbe3bb98c95e684aa3d0d57f1245b4599d6a33e82ecb457af01\n"
        + "Aims to test on 25% of each label\nRecords are linked by: plant, visit\n"
        + "Labels: 3, with 2 missing from test and 1 from train\n\n"
        + "label   train  test  withdrawn\n"
        + "lily        0     1          0\n"
        + "orchid      1     0          0\n"
        + "oak         3     0          1\n"
  })
}
