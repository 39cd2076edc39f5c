// Runs generated months through the commands, and checks every list against a slow model that's
// written from the spec's words.
import system { FakeDisk }

with Fs, Disk, FileInfo, FileControl = FakeDisk.new()

type Id = Int where 0 <= it <= 15
type Value = Int where 0 <= it <= 7

data Row { id: Id, plant: Value?, visit: Value? }

fn Row.name(self) -> Text { "r{@id}" }

fn Row.line(self) -> Text { "{@name()},label{@id % 3},{cell(@plant)},{cell(@visit)}\n" }

fn cell(value: Value?) -> Text {
  if value is some(number) { "{number}" } else { "" }
}

fn are_related(a: Row, b: Row) -> Bool {
  a.id == b.id
    or (a.plant is not none and a.plant == b.plant)
    or (a.visit is not none and a.visit == b.visit)
}

// These records, and all that are linked to them.
fn reach(rows: [Row], start: Set<Text>) -> Set<Text> {
  var reached = copy start
  loop {
    count = reached.size
    for a in rows {
      for b in rows {
        if reached.has(a.name()) and are_related(a, b) { _ = reached.add(b.name()) }
      }
    }

    if reached.size == count { return reached }
  }
}

fn ids(text: Str) -> Set<Text> { Set.of(text.lines()[1..].map(line => "{line.cut(',').0}")) }

fn file(version: Int, name: Str) -> Text { io.read_text("split/v{version}/{name}.csv") }

data Release { train: Set<Text>, test: Set<Text>, withdrawn: Set<Text> }

fn check_month(before: Release, after: Release, rows: [Row]) {
  known = before.train.union(before.test).union(before.withdrawn)
  listed = after.train.union(after.test).union(after.withdrawn)
  expect listed == Set.of(rows.map(row => row.name()))
  expect listed.size == after.train.size + after.test.size + after.withdrawn.size
  expect after.train.intersection(known) == before.train
  expect not reach(rows, after.train).has_any(after.test)

  // Only a link to what was already in training takes a record off the test list.
  seen = reach(rows, before.train)
  expect after.withdrawn == before.withdrawn.union(before.test.intersection(seen))
}

test "months of arrivals agree with the model" (months: [List<Row>; 4], percent: Percent) {
  _ = init("split", ["plant", "visit"], percent)
  var rows = List<Row>()
  var releases: List<Release> = [Release { train: Set(), test: Set(), withdrawn: Set() }]
  for month in months {
    batch = month.first_items(6)
    rows.extend(batch)
    io.save("month.csv", "id,label,plant,visit\n" + batch.map(row => row.line()).join(""))
    report = add("split", "month.csv", AddOptions {
      dry_run: false,
      relabel: false,
      trained: false,
      link: [],
    })

    version = releases.size
    if report.starts_with("Nothing is new") {
      check_month(releases[version - 1], releases[version - 1], rows)
      continue
    }

    release = Release {
      train: ids(file(version, "train")),
      test: ids(file(version, "test")),
      withdrawn: ids(file(version, "withdrawn")),
    }

    before = releases[version - 1]
    check_month(before, release, rows)
    expect ids(file(version, "leaks")) == release.withdrawn.difference(before.withdrawn)
    releases.push(release)
  }

  for a in 1..releases.size {
    for standing in Standing.all { expect list("split", a, standing) == file(a, standing.name) }
    for b in 1..releases.size {
      expect not releases[a].train.has_any(releases[b].test)
      seen = reach(rows, releases[a].train.union(releases[b].train))
      fair = releases[a].test.intersection(releases[b].test).difference(seen)
      expect ids(compare("split", a, b, none)) == fair
    }
  }
}
