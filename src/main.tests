// Runs the real main on a simulated machine. This file has the sample months and the helpers, and
// tests what all the commands have in common. The other tests are in end_to_end/, by subject.
import server/scenarios {
  CommandResult, read_file, read_file_bytes, remove_file, run_command, start_command, write_file,
}

pub const header = "id,label,plant,visit\n"

// The README's first month. b1 and d1 are tested, and the rest are in training.
pub const january = header
  + "a1,oak,p1,v1\na2,oak,p1,v1\na3,oak,p2,v1\nb1,oak,p3,v2\n"
  + "c1,orchid,p4,v3\nc2,orchid,p4,v3\nd1,orchid,p5,v4\n"

// A row for a second picture of b1's plant, which is tested and withdrawn along with it.
pub const b2 = "b2,oak,p3,v0\n"

// e1 is a picture of a training plant on b1's visit, so it withdraws b1.
pub const february = header + "e1,oak,p2,v2\nf1,oak,p6,v5\ng1,fern,p7,v7\n"

// h1 is a picture of d1's plant on a training visit, so it withdraws d1.
const march = header + "h1,orchid,p5,v3\n"

// i1 has no link to any of the others.
const april = header + "i1,oak,p9,v9\n"

// Describes January's records again, with this hash for c1 and d1 and none for the others.
pub fn january_with_hash(c1: Str, d1: Str) -> Text {
  "id,label,plant,visit,hash\na1,oak,,,\na2,oak,,,\na3,oak,,,\nb1,oak,,,\n"
    + "c1,orchid,,,{c1}\nc2,orchid,,,\nd1,orchid,,,{d1}\n"
}

pub fn with_tool(scene: fn()) {
  files: List<(Str, [u8])> = [
    ("jan", january),
    ("feb", february),
    ("march", march),
    ("april", april),
  ]
  scenarios.run(main, autostart: false, files: files, scene)
}

pub fn output_of(command: Str) -> Text {
  outcome = run_command(command)
  expect (outcome.exit_code, outcome.stderr) == (0, "")
  outcome.stdout
}

// Starts a split whose first version is made from this text.
pub fn with_split(text: Str, scene: fn()) {
  with_tool(() => {
    write_file("first", text)
    _ = output_of("init --link plant --link visit")
    _ = output_of("add first")
    scene()
  })
}

pub fn with_january(scene: fn()) { with_split(january, scene) }

pub fn refusal(message: Str) -> CommandResult {
  CommandResult { exit_code: 1, stderr: "unseen: {message}\n" }
}

pub const version_files: List<Text> = ["train.csv", "test.csv", "withdrawn.csv", "leaks.csv"]

// The name and bytes of each file that a split has, as far as version 4.
pub fn files_in(folder: Str) -> List<(Text, List<u8>)> {
  var names: List<Text> = ["ledger.json"]
  for version in 1..=4 { names.extend(version_files.map(name => "v{version}/{name}")) }
  names.filter_map(name => (name, try read_file_bytes("{folder}/{name}")))
}

// Expects `add` to refuse a text, in a dry run and a real one, and not even to write a missing
// file.
pub fn expect_refused(text: Str, options: Str, message: Str) {
  write_file("new", text)
  remove_file("split/v1/leaks.csv")
  before = files_in("split")
  for dry_run in [" --dry-run", ""] {
    expect run_command("add new{options}{dry_run}") == refusal(message)
    expect files_in("split") == before
  }
}

pub fn paste(folder: Str, files: [(Text, List<u8>)]) {
  for (name, bytes) in files { write_file("{folder}/{name}", bytes) }
}

// Starts a split in this folder, adds these files to it, and returns a copy of it.
pub fn split_of(folder: Str, months: [Str]) -> List<(Text, List<u8>)> {
  _ = output_of("-d {folder} init --link plant --link visit")
  for month in months { _ = output_of("-d {folder} add {month}") }
  files_in(folder)
}

pub const split_changed =
  "this command has stopped, as the split changed while it ran: run it again"

test "a file's text can't drive the terminal" with scenarios {
  with_january(() => {
    write_file("odd", "id,label,plant,visit,\u{1b}[2J\n\u{1b}[2J,\u{1b}[2J,p2,v2,\n")
    expect not output_of("add odd").contains("\u{1b}")
    expect not output_of("status").contains("\u{1b}")
  })
}

test "every command uses the folder that it's given" with scenarios {
  with_january(() => {
    _ = output_of("-d s init --link plant")
    expect output_of("-d s status").starts_with("No versions yet")
    expect run_command(each("-d s list 1 test", "-d s compare 1 1"))
      == refusal("there's no version 1: the split has 0 versions")
  })
}

test "what's refused changes nothing" with scenarios {
  with_january(() => {
    saved = read_file("split/ledger.json")
    write_file("bad", header + "x,oak,p9,\ny,,p9,\n")
    expect run_command("add bad") == refusal("line 3: the label is empty")
    write_file("bad", header + "x,oak,p9,\na1,elm,,\n")
    expect run_command("add bad") == refusal(
      "line 3: a1 is labeled 'elm', but was 'oak'; if that's a correction, use --relabel"
    )
    expect run_command("add none") == refusal(`"none": no such file or folder`)
    expect run_command("init --link plant") == refusal("there's already a split in split")
    for command in ["-d x add jan", "-d x status", "-d x compare 1 1"] {
      expect run_command(command) == refusal("there's no split in x: start one with `init`")
    }

    expect read_file("split/ledger.json") == saved
  })
}

test "a wrong command line exits with 2" with scenarios {
  with_tool(() => {
    for command in [
      "",
      "init",
      "init --link ID",
      "init --link a --test-percent 100",
      "list 0 test",
      "screen jan --trained",
      "screen jan --test",
      "screen jan --link ID",
    ] {
      expect run_command(command).exit_code == 2
    }
  })
}

test "a reader that goes away ends the tool with 141" with scenarios {
  with_january(() => {
    process = start_command("list 1 train")
    process.close_output()
    expect process.wait_for_exit(1m) == 141
  })
}
