// Runs generated months through the commands, and checks every list against a slow model that's
// written from the spec's words.
import csv
import random
import system { FakeDisk, FakeStdout }
import unicode
import xxh
import ./leaks
import ./testability

with Fs, Disk, FileInfo, FileControl = FakeDisk.new(), Stdout, Console = FakeStdout.new()

type Id = Int where 0 <= it <= 15
type Value = Int where 0 <= it <= 7

// The hash is in every file, but only links records once `--link` has named it.
data Row { id: Id, plant: Value?, visit: Value?, hash: Value? }

data Month {
  rows: List<Row>,
  loners: [Value; 2],   // How many new records of label0 and label1 have no links.
  corrected: List<Id>,  // The file gives these a different label.
  relabel: Bool,
  trained: Bool,
  test: Bool,  // It gives way to `trained`.
  link_hash: Bool,
}

// A row of a file.
data Entry {
  id: Text,
  label: Text,
  plant: Int? = none,
  visit: Int? = none,
  hash: Int? = none,
  is_hash_linked: Bool = false,  // Whether --link had named that column when this row was added.
}

fn cell(value: Int?) -> Text {
  if value is some(number) { "{number}" } else { "" }
}

fn Entry.line(self) -> Text {
  "{@id},{@label},{cell(@plant)},{cell(@visit)},{cell(@hash)}\n"
}

// The cells that link it, as a chain shows them: "plant=3".
fn Entry.links(self) -> List<Text> {
  var links = List<Text>()
  if @plant is some(plant) { links.push("plant={plant}") }
  if @visit is some(visit) { links.push("visit={visit}") }
  if @hash is some(hash) and @is_hash_linked { links.push("hash={hash}") }
  links
}

// All that has been accepted by some version, and its lists.
data Release {
  version: Int = 0,
  entries: List<Entry> = [],
  labels: Map<Text, Text> = Map(),
  order: List<Text> = [],  // The ids in order of arrival, and by id within a version.
  has_hash: Bool = false,
  train: Set<Text> = Set(),
  test: Set<Text> = Set(),
  withdrawn: Set<Text> = Set(),
  // What `add` prints if a file has nothing new. It can't know that its last report was seen.
  recap: Text = nothing_new,
}

const no_options = AddOptions {
  dry_run: false,
  relabel: false,
  trained: false,
  test: false,
  link: [],
}

const nothing_new = "Nothing is new, so no version was made.\n"

fn Month.entries(self, before: Release) -> List<Entry> {
  @rows.first_items(6).map(row => {
    id = "r{row.id}"
    var label: Text = before.labels.get(id) else "label{row.id % 3}"
    if @corrected.has(row.id) {
      label = if label == "label0" { "label1" } else { "label0" }
    }

    is_hash_linked = before.has_hash or @link_hash
    Entry { id, label, plant: row.plant, visit: row.visit, hash: row.hash, is_hash_linked }
  })
}

fn Month.loner_entries(self, version: Int) -> List<Entry> {
  var entries = List<Entry>()
  for number, count in @loners {
    for _ in 0..count {
      entries.push(Entry { id: "v{version}n{entries.size}", label: "label{number}" })
    }
  }

  entries
}

// Describes a known record again for --link, with any hash that an earlier file gave it.
fn Release.entry_again(self, id: Str) -> Entry {
  hash = @entries.first_where(entry => entry.id == id and entry.hash is not none)?.hash
  Entry { id, label: @labels[id], hash, is_hash_linked: true }
}

// These records, and all that share a link value with one of them.
fn Release.widen(self, records: Set<Text>) -> Set<Text> {
  links = @entries.filter(entry => records.has(entry.id)).flat_map(entry => entry.links())
  near = @entries.filter(entry => entry.links().any(link => links.has(link)))
  records.union(Set.of(near.map(entry => entry.id)))
}

// These records, and all that are linked to them.
fn Release.reach(self, start: Set<Text>) -> Set<Text> {
  var reached = copy start
  loop {
    wider = @widen(reached)
    if wider.size == reached.size { return reached }
    reached = wider
  }
}

fn Release.has_link(self, id: Str, link: Str) -> Bool {
  @entries.any(entry => entry.id == id and entry.links().has(link))
}

// Expects a list's text to have just these records, once each and with this version's labels.
fn Release.expect_list(self, text: Str, wanted: Set<Text>) {
  expect text.lines()[1..].map(line => "{line}").sorted()
    == wanted.map(id => "{id},{@labels[id]}").sorted()
}

fn ids(text: Str) -> Set<Text> { Set.of(text.lines()[1..].map(line => "{line.cut(',').0}")) }

fn file(version: Int, name: Str) -> Text { io.read_text("split/v{version}/{name}.csv") }

// What's known once these entries have been accepted. The lists are still this release's.
fn Release.including(self, entries: [Entry]) -> Release {
  var next = Release { ..self, entries: @entries + entries }
  for entry in entries { next.labels[entry.id] = entry.label }
  for id in entries.map(entry => entry.id).sorted() { next.order.push_unique(id) }
  next
}

// The release that `add` has just made from these entries, with the lists that it wrote.
fn Release.next(self, entries: [Entry]) -> Release {
  var next = @including(entries)
  next.version += 1
  next.train = next.read_list(:train)
  next.test = next.read_list(:test)
  next.withdrawn = next.read_list(:withdrawn)
  next
}

fn Release.read_list(self, standing: Standing) -> Set<Text> {
  text = file(@version, standing.name)
  @expect_list(text, ids(text))
  ids(text)
}

fn check_month(before: Release, after: Release) {
  known = before.train.union(before.test).union(before.withdrawn)
  listed = after.train.union(after.test).union(after.withdrawn)
  expect listed == Set.of(after.entries.map(entry => entry.id))
  expect listed.size == after.train.size + after.test.size + after.withdrawn.size
  expect after.train.intersection(known) == before.train
  expect not after.reach(after.train).has_any(after.test)

  // Only a link to what was already in training takes a record off the test list.
  seen = after.reach(before.train)
  expect after.withdrawn == before.withdrawn.union(before.test.intersection(seen))
}

// The groups that have no record of an earlier version.
fn new_groups(before: Release, after: Release) -> List<Set<Text>> {
  var groups = List<Set<Text>>(), placed = after.reach(Set.of(before.labels.keys()))
  for id, _ in after.labels {
    if placed.has(id) { continue }
    group = after.reach(Set.of([id]))
    placed.add_all(group)
    groups.push(group)
  }

  groups
}

fn Release.count(self, records: Set<Text>, label: Str) -> Int {
  records.count(id => @labels[id] == label)
}

// Whether a training group has all that some label is trained on.
fn Release.needs(self, group: Set<Text>) -> Bool {
  group.any(id => @count(@train, @labels[id]) == @count(group, @labels[id]))
}

// A label in a new group is trained on, and is tested unless none of its new groups can be spared.
fn check_rare_labels(after: Release, groups: [Set<Text>]) {
  for group in groups {
    for id in group {
      expect after.count(after.train, after.labels[id]) > 0
      expect after.count(after.test, after.labels[id]) > 0 or after.needs(group)
    }
  }
}

// In the order that `status` lists them, each label that has no test record gets the smallest of
// its new groups that can be spared. A hash of their first ids decides between two of one size.
fn check_choosing_order(after: Release, groups: [Set<Text>]) {
  var draft = copy after
  for group in groups {
    draft.train.add_all(group)
    draft.test = draft.test.difference(group)
  }

  (_, some(rows)) = status("split", none).cut_text("test  withdrawn\n") else panic("it has a table")
  for label in rows.lines().map(row => row.cut(' ').0) {
    if draft.count(draft.test, label) > 0 { continue }

    spare = groups.filter(group => draft.count(group, label) > 0 and not draft.needs(group))
    chosen = spare.min_by(group => (group.size, xxh.xxh64(group.keys().sorted()[0]))) else continue
    expect after.test.has_all(chosen)
    draft.train = draft.train.difference(chosen)
    draft.test.add_all(chosen)
  }
}

// A new record that has no links is on the side that leaves its label closer to the share, unless
// it's the label's only one on that side. A larger group can overshoot, once it has been placed.
fn check_share(after: Release, groups: [Set<Text>], percent: Percent) {
  for group in groups.filter(group => group.size == 1) {
    label = after.labels[group.keys()[0]]
    (trained, tested) = (after.count(after.train, label), after.count(after.test, label))
    excess = 100 * tested - percent * (trained + tested)  // In hundredths of a record.
    if after.train.has_all(group) {
      expect excess >= -50 or trained == 1
    } else if groups.all(other => other.size == 1 or after.count(other, label) == 0) {
      expect excess <= 50 or tested == 1
    }
  }
}

// Each withdrawal is reported, by a chain of real links to a record that was already in training.
fn check_leaks(before: Release, after: Release, leaks_file: Str, report: Str) {
  withdrawn = after.withdrawn.difference(before.withdrawn)
  expect ids(leaks_file) == withdrawn
  expect report.contains(
    if withdrawn.is_empty() { "No new leaks" } else { "leaks: {withdrawn.size} " }
  )
  for line in leaks_file.lines()[1..] {
    [id, label, training_id, chain] = line.split(',').list() else panic("a leak has four cells")
    words = chain.words().list()
    expect label == after.labels[id] and before.train.has(training_id)
    expect words.first() == id and words.last() == training_id
    after.expect_links(words)
  }
}

// Expects each link that a chain shows to be real.
fn Release.expect_links(self, words: [Str]) {
  for at in 1..min(words.size, 16) by 2 {
    link = words[at].trim_prefix("-[").trim_suffix("]-")
    expect @has_link(words[at - 1], link) and @has_link(words[at + 1], link)
  }
}

// A repeat tells of just the leaks that the version's own report did.
fn recap_of(version: Int, report: Str) -> Text {
  (_, some(told)) = report.cut_text("New leaks: ") else return nothing_new
  "{nothing_new}Leaks that version {version} found: {told.cut_text("Columns that").0}"
}

fn file_of(entries: [Entry]) -> Text {
  "id,label,plant,visit,hash\n" + entries.map(entry => entry.line()).join("")
}

fn save_month(entries: [Entry]) { io.save("month.csv", file_of(entries)) }

// The number of links from a record to training, by way of records that aren't doubtful.
fn Release.distance(self, id: Str, doubtful: Set<Text>) -> Int? {
  var reached = copy @train
  for links in 1..=@entries.size {
    wider = @widen(reached)
    if wider.has(id) { return links }
    if wider.difference(doubtful) == reached { break }
    reached = wider.difference(doubtful)
  }

  none
}

// Really adds a file to a copy of the split, which is in the folder "trial".
fn add_to_copy(entries: [Entry], options: AddOptions) {
  io.remove_tree("trial")
  io.make_folders("trial")
  io.copy_file("split/ledger.json", "trial/ledger.json")
  io.save("trial/month.csv", file_of(entries))
  _ = add("trial", "trial/month.csv", options)
}

fn latest_ids(folder: Path, standing: Standing) -> Set<Text> {
  ids(list(folder, store.load(folder).latest(), standing))
}

// Returns the test records that a file withdraws from a copy of the split.
fn cost_of(entries: [Entry], before: Release, options: ScreenOptions) -> Set<Text> {
  add_to_copy(entries, AddOptions { ..no_options, relabel: options.relabel, link: options.link })
  latest_ids("trial", :withdrawn).difference(before.withdrawn)
}

fn last_report() -> Text {
  call = Stderr.write.calls.last() else panic("there's a report")
  call.args.bytes.utf8_lossy()
}

// Screens month.csv, which has these entries.
fn check_screening(entries: [Entry], before: Release, options: ScreenOptions) {
  whole = before.including(entries)
  of_known = entries.filter(entry => before.labels.has(entry.id))
  leaked = before.including(of_known).reach(before.train).intersection(before.test)
  tested = before.test.difference(leaked)
  doubtful = whole.widen(tested).difference(Set.of(before.order))
  held = doubtful.filter(id => whole.distance(id, doubtful) is not none).keys().sorted()
  kept = entries.filter(entry => not held.has(entry.id))
  expect screen("split", "month.csv", options) == file_of(kept)
  expect screen("split", "month.csv", ScreenOptions { ..options, held: true })
    == file_of(entries.filter(entry => held.has(entry.id)))

  report = last_report().lines().map(line => "{line}")
  expect report.size == 4 + held.size
    and report[..4] == [
      "Test records spared: {whole.reach(before.train).intersection(tested).size}",
      "New leaks that remain: {leaked.size}",
      "Records kept: {Set.of(kept.map(entry => entry.id)).size}",
      "Records held back: {held.size}",
    ]

  expect cost_of(kept, before, options) == leaked
  for at, id in held {
    with_one_more = entries.filter(entry => entry.id == id or not held.has(entry.id))
    expect cost_of(with_one_more, before, options).has_any(tested)

    words = report[4 + at].words().list()
    expect tested.has(words[0]) and words[2] == id and before.train.has(words[words.size - 1])
    length = if words.size > 17 { 8 + (words[17][2..].to_int() else 0) } else { words.size / 2 }
    expect whole.distance(id, doubtful) == length - 1
    whole.expect_links(words)
    for step in 4..min(words.size, 17) by 2 { expect not doubtful.has(words[step]) }
  }
}

// Expects --test to refuse month.csv, which has these entries, if a new record can't be tested.
// Returns the id that the refusal names.
fn check_testing(entries: [Entry], before: Release, options: AddOptions) -> Text? {
  whole = before.including(entries)
  linked = whole.reach(before.train).difference(Set.of(before.order)).keys().sorted()
  if linked.min_by(id => whole.distance(id, Set()) else panic("it's linked")) is some(nearest) {
    expect add("split", "month.csv", options) fails testability.Problem.linked_to_training(
      linked.size,
      leaks.Leak { id: nearest, .. },
    )
    return nearest
  }

  in_new_groups = new_groups(before, whole).flat_map(group => group.keys()).sorted()
  untrained = in_new_groups.filter(id => whole.count(before.train, whole.labels[id]) == 0)
  if untrained.first() is some(first) {
    labels = Set.of(untrained.map(id => whole.labels[id]))
    expect add("split", "month.csv", options) fails testability.Problem.untrained_labels(
      labels.size,
      dataset.Record { id: first, .. },
    )
    return first
  }

  none
}

// Adds month.csv with --test. The new records are tested, and the known ones are where they'd be
// without it.
fn add_for_testing(entries: [Entry], before: Release, options: AddOptions) -> Text {
  add_to_copy(entries, AddOptions { ..options, test: false })
  report = add("split", "month.csv", options)
  known = Set.of(before.order)
  arrivals = Set.of(entries.map(entry => entry.id)).difference(known)
  for standing in Standing.all {
    usual = latest_ids("trial", standing).intersection(known)
    expect latest_ids("split", standing)
      == if standing == :test { usual.union(arrivals) } else { usual }
  }

  report
}

// Adds the month's file. What has to be refused is tried first, and then put right.
fn add_month(month: Month, edit entries: List<Entry>, before: Release) -> (Text, AddOptions) {
  save_month(entries)
  saved = io.read("split/ledger.json")
  var options = AddOptions {
    ..no_options,
    relabel: month.relabel,
    trained: month.trained,
    test: month.test and not month.trained,
    link: if month.link_hash { ["Hash"] } else { [] },
  }

  if options.trained and before.test.size + before.withdrawn.size > 0 {
    expect add("split", "month.csv", options) fails intake.Problem.has_test_records
    options.trained = false
  }

  if not options.relabel and has_correction(entries, before) {
    expect add("split", "month.csv", options) fails intake.Problem.changed_label(_, _)
    options.relabel = true
  }

  missing = before.order.filter(id => entries.all(entry => entry.id != id))
  if month.link_hash and not before.has_hash and missing.first() is some(first) {
    expect add("split", "month.csv", options) fails proposals.Undescribed {
      count: missing.size,
      first,
    }

    entries.extend(missing.map(id => before.entry_again(id)))
    save_month(entries)
  }

  if options.test {
    options.test = check_testing(entries, before, options) is none
  }

  check_screening(entries, before, ScreenOptions {
    held: false,
    relabel: options.relabel,
    link: options.link,
  })

  preview = add("split", "month.csv", AddOptions { ..options, dry_run: true })
  expect io.read("split/ledger.json") == saved
  report = if options.test {
    add_for_testing(entries, before, options)
  } else {
    add("split", "month.csv", options)
  }

  expect preview.lines().first_items(3) == report.lines().first_items(3)
  (report, options)
}

fn has_correction(entries: [Entry], before: Release) -> Bool {
  entries.any(entry => before.labels.get(entry.id) is some(label) and label != entry.label)
}

fn has_news(entries: [Entry], before: Release) -> Bool {
  entries.any(entry => {
    before.labels.get(entry.id) != entry.label
      or entry.links().any(link => not before.has_link(entry.id, link))
  })
}

fn check_comparisons(releases: [Release]) {
  latest = releases.size - 1
  for a in 1..=latest {
    for b in 1..=latest {
      expect not releases[a].train.has_any(releases[b].test)
      expect compare("split", a, b, none) == compare("split", a, b, latest)
      for as_of in 1..=latest {
        if as_of < max(a, b) {
          expect compare("split", a, b, as_of) fails AsOfTooEarly {}
          continue
        }

        seen = releases[as_of].reach(releases[a].train.union(releases[b].train))
        fair = releases[a].test.intersection(releases[b].test).difference(seen)
        releases[as_of].expect_list(compare("split", a, b, as_of), fair)
      }
    }
  }
}

fn check_months(months: [Month], percent: Percent) {
  _ = init("split", ["plant", "visit"], percent)
  var releases: List<Release> = [Release {}]
  for month in months {
    version = releases.size
    before = releases[version - 1]
    var entries = month.entries(before) + month.loner_entries(version)
    (report, options) = add_month(month, edit entries, before)
    has_hash = before.has_hash or month.link_hash
    if not has_news(entries, before) and has_hash == before.has_hash {
      expect report == before.recap
      continue
    }

    after = Release { ..before.next(entries), has_hash, recap: recap_of(version, report) }
    check_month(before, after)
    check_leaks(before, after, file(version, "leaks"), report)
    expect add("split", "month.csv", AddOptions { ..options, trained: false }) == after.recap
    if options.trained {
      expect entries.all(entry => after.train.has(entry.id))
    } else {
      groups = new_groups(before, after)
      check_rare_labels(after, groups)
      if not options.test {
        check_choosing_order(after, groups)
        check_share(after, groups, percent)
      }
    }

    releases.push(after)
  }

  for version in 1..releases.size {
    for standing in Standing.all {
      expect list("split", version, standing) == file(version, standing.name)
    }
  }

  check_comparisons(releases)
}

test "months of arrivals agree with the model" (months: [Month; 4], percent: Percent) {
  set_time_limit(120s)
  check_months(months, percent)
}

fn draw_cell(edit rng: random.Rng) -> Value? { Value.of(rng.below(16)) }

fn draw_month(edit rng: random.Rng) -> Month {
  var month = Month {
    rows: [],
    loners: [rng.below(4), rng.below(4)],
    corrected: [rng.below(16), rng.below(16)],
    relabel: rng.below(2) == 0,
    trained: rng.below(6) == 0,
    test: rng.below(3) == 0,
    link_hash: rng.below(4) == 0,
  }

  for _ in 0..6 {
    (plant, visit, hash) = (draw_cell(edit rng), draw_cell(edit rng), draw_cell(edit rng))
    month.rows.push(Row { id: rng.below(16), plant, visit, hash })
  }

  month
}

// Generated values are mostly small or alike. Even draws make many more groups, which later merge.
test "months of evenly drawn arrivals agree with the model" (seed: u64) {
  set_time_limit(120s)
  var rng = random.new(seed), months = List<Month>()
  for _ in 0..5 { months.push(draw_month(edit rng)) }
  check_months(months, 1 + rng.below(99))
}

fn draw_link(edit rng: random.Rng) -> Int? {
  if rng.below(4) == 0 { none } else { rng.below(16) }
}

// A row for one of the ids in `from..to`, which may lack either link. Its label goes by its id.
fn draw_entry(edit rng: random.Rng, from: Int, to: Int, labels: Int = 1) -> Entry {
  number = from + rng.below(to - from)
  (plant, visit) = (draw_link(edit rng), draw_link(edit rng))
  Entry { id: "r{number}", label: "label{number % labels}", plant, visit }
}

// Adds these entries, and returns the release that they make.
fn Release.add_entries(self, entries: [Entry]) -> Release {
  save_month(entries)
  _ = add("split", "month.csv", no_options)
  if has_news(entries, self) { @next(entries) } else { self }
}

// The months above are too small to have many records to hold back, or long ways between them.
test "months with many revisits are screened as the model says" (seed: u64) {
  set_time_limit(120s)
  var rng = random.new(seed)
  _ = init("split", ["plant", "visit"], 50)
  first = Release {}.add_entries(List.filled_by(10, _ => draw_entry(edit rng, 0, 40)))
  second = first.add_entries(List.filled_by(3, _ => draw_entry(edit rng, 0, 40)))
  entries = List.filled_by(12, _ => draw_entry(edit rng, 30, 50))
  save_month(entries)
  check_screening(entries, second, ScreenOptions { held: false, relabel: false, link: [] })
}

// The months above have few labels, and few files for testing that have many links and are
// accepted. Here the record that a refusal names is left out, again and again, until the rest can
// be tested.
test "visits for testing are refused or tested as the model says" (seed: u64) {
  set_time_limit(120s)
  var rng = random.new(seed)
  _ = init("split", ["plant", "visit"], 50)
  before = Release {}.add_entries(List.filled_by(8, _ => draw_entry(edit rng, 0, 20, labels: 10)))
  var entries = List.filled_by(10, _ => draw_entry(edit rng, 15, 30, labels: 10))
  options = AddOptions { ..no_options, test: true }
  save_month(entries)
  while check_testing(entries, before, options) is some(named) {
    entries.retain(entry => entry.id != named)
    save_month(entries)
  }

  _ = add_for_testing(entries, before, options)
}

// Each visit has a few records of two labels. Some visits and plants were seen in the first month.
fn draw_visits(edit rng: random.Rng, month: Int) -> List<Entry> {
  var entries = List<Entry>()
  for _ in 0..6 {
    visit = rng.below(10 * month)
    for label in List.filled_by(2, _ => "label{rng.below(5 * month)}") {
      for _ in 0..=rng.below(3) {
        entries.push(Entry { id: "m{month}r{entries.size}", label, plant: rng.below(100), visit })
      }
    }
  }

  entries
}

// The months above seldom have two labels that want different groups, and can't both have them.
test "labels choose their test groups in the order that status lists them" (seed: u64) {
  set_time_limit(120s)
  var rng = random.new(seed), before = Release {}
  _ = init("split", ["plant", "visit"], 1 + rng.below(30))
  for month in 1..=2 {
    after = before.add_entries(draw_visits(edit rng, month))
    check_choosing_order(after, new_groups(before, after))
    before = after
  }
}

// Trains on a record with this id and label, and expects to read just those back from its list.
fn check_listed_as_given(id: Str, label: Str) {
  var writer = csv.Writer.for_programs(',')
  writer.write_row(["id", "label", "plant"])
  writer.write_row([id, label, ""])
  io.save("month.csv", writer.take_text())
  _ = init("split", ["plant"], 20)
  _ = add("split", "month.csv", AddOptions { ..no_options, trained: true })
  expect csv.rows(file(1, "train"), ',')[1..] == [[unicode.trim(id), unicode.trim(label)]]
  expect list("split", 1, :train) == file(1, "train")
}

test "awkward ids and labels are listed as they were given" {
  text = each("=1+1", "-7", "007", `a "b", c`, "a\r\nb", "a\\n", "\u{feff}a", "\u{a0}\u{1f33f}")
  check_listed_as_given(text, text)
}

test "any id and label are listed as they were given" (id: Text, label: Text) {
  check_listed_as_given("r{id}", "{label}l")
}
