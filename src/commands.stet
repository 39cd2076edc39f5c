// The commands. Each returns what it has to print if it succeeds.
import cli
import io
import ./comparison
import ./dataset { Side }
import ./descriptions { normalized }
import ./divide { Divide, Standing }
import ./intake
import ./leaks
import ./ledger { Ledger, continues }
import ./lists
import ./placement { Percent }
import ./promises { has_file }
import ./proposals { Proposal, Request, latest_leaks, propose }
import ./reports
import ./screening
import ./store

pub data AsOfTooEarly {}

pub fn AsOfTooEarly.message(self) -> Text { "--as-of can't be before either of the versions" }

pub fn init(folder: Path, link_columns: [Text], test_percent: Percent) -> Text {
  ledger = Ledger.new(test_percent, link_columns)
  store.create(folder, ledger)
  reports.started(ledger)
}

pub data AddOptions {
  dry_run: Bool,  // show what would happen, and save nothing
  relabel: Bool,  // accept corrections to the labels of known records
  trained: Bool,  // put them all in training, as earlier models have seen them
  test: Bool,  // put this file's new records on the test list, even over the test share
  link: List<descriptions.LinkColumn>,  // link by this column too; every known record needs a row
} where not (test and trained), "--test and --trained can't be used together"

pub AddOptions is cli.Cli { link as "--link COLUMN" }

fn AddOptions.request(self) -> Request {
  side: Side? = if @trained { :train } else if @test { :test } else { none }
  Request { link: @link, relabel: @relabel, side }
}

pub fn add(folder: Path, file: Path, options: AddOptions) -> Text {
  claim if options.dry_run { io.save never called and io.make_folders never called }

  // The ledger that's saved has every version of the one that was read, and one more.
  claim before store.save(_, now, _) {
    last store.load_stamped returned loaded
      and continues(now, loaded.ledger)
      and now.changes.size == loaded.ledger.changes.size + 1
  }

  // The new version is the change that was planned for the file's rows, and it drops none of them.
  claim before store.save(_, now, _) {
    last io.read_text(path, _) returned text
      and path == file
      and has_file(now, text)
      and last descriptions.parse(parsed, columns) returned batch
      and parsed == text
      and columns == now.link_columns
      and last store.load_stamped returned loaded
      and last intake.plan(known, rows, policy) returned change
      and promises.is_made_of(known, loaded.ledger.changes)
      and rows == batch.rows
      and policy.test_percent == now.test_percent
      and (policy.side == :train, policy.side == :test) == (options.trained, options.test)
      and policy.may_relabel == options.relabel
      and now.changes.last() == change
  }

  claim before store.save(_, now, _) {
    every column in options.link { now.link_columns.has(normalized(column)) }
  }

  // With --test, every new record is on the test list, and no new group's label goes untrained.
  claim before store.save(_, now, _) {
    last store.load_stamped returned loaded
      and if options.test {
        Divide.after(now.changes) returns divide
          and intake.tests_arrivals(
            divide,
            loaded.ledger.changes.flat_map(change => change.arrivals).size,
          )
      }
  }

  // No column starts to link records until every known record has been described with it.
  claim before store.save(_, now, _) {
    last store.load_stamped returned loaded
      and last descriptions.parse(_, columns) returned batch
      and columns == now.link_columns
      and (now.link_columns == loaded.ledger.link_columns
        or every record in loaded.ledger.changes.flat_map(change => change.arrivals) {
          any row in batch.rows { row.id == record.id }
        })
  }

  // It takes the lock before it reads the ledger, and doesn't succeed without a sync.
  claim before store.load_stamped(_) { store.lock returned _ }
  claim if succeeds and not options.dry_run { store.sync returned _ }

  // Neither the ledger nor a version's files are written until the split is found as it was read.
  claim before store.save(place, _, given) {
    last store.load_stamped returned loaded and place == folder and given == loaded.stamp
  }

  claim before store.write_files(_, _, _, _) {
    last store.load_stamped returned loaded
      and after intake.plan returned _ { store.is_as_stamped(folder, loaded.stamp) }
  }

  // No version is made until the one before it has its files.
  claim before store.save(_, _, _) {
    last store.load_stamped returned loaded
      and (loaded.ledger.changes.is_empty()
        or store.has_files(folder, loaded.ledger.changes.size) returned true
        or store.write_files(folder, loaded.ledger.changes.size) returned _)
  }

  // It has told of the leaks in any missing files that it wrote, before it saves and if it fails.
  claim before store.save(_, _, _) { has_told_of_files() }
  claim if fails or store.save never called { has_told_of_files() }

  // A new version's files are written only once it's saved, and have what `list` will rebuild.
  claim before store.write_files(_, version, divide, _) {
    (last store.save(_, now, _) returned _ and identical(divide, now.divide_at(version)))
      or (store.save never called
        and last store.load_stamped returned loaded
        and identical(divide, loaded.ledger.divide_at(version)))
  }

  // A file is accepted without a save only if the ledger already has all of it.
  claim if succeeds and not options.dry_run {
    store.save returned _
      or (last store.load_stamped returned loaded
        and last io.read_text(path, _) returned text
        and path == file
        and has_file(loaded.ledger, text)
        and every column in options.link { loaded.ledger.link_columns.has(normalized(column)) })
  }

  text = io.read_text(file)
  _lock = store.lock(folder)
  var store.Stamped { ledger, stamp } = store.load_stamped(folder)
  Proposal { batch, before, change, recap } = propose(edit ledger, text, options.request())
  proof promises.rows_are_taken_in(ledger.changes, before.dataset, change, batch.rows)
  has_told = not options.dry_run and finish_latest(folder, ledger, stamp, before, recap)
  if recap is some(found) {
    return reports.nothing_new(ledger.latest(), if has_told { [] } else { found })
  }

  after = ledger.append(change)
  found = leaks.find(before, after)
  if not options.dry_run {
    store.save(folder, ledger, stamp)
    write_version(folder, ledger.latest(), after, found)
  }

  (number, ignored_columns) = (ledger.latest(), batch.ignored_columns)
  version = reports.NewVersion { number, before, after, change, found, ignored_columns }
  if options.dry_run { reports.dry_run(version) } else { reports.added(version) }
}

// A run that stopped after it saved the ledger hasn't written its files, or reported its leaks.
// This tells of them at once, so nothing that follows can lose them. It returns whether it had to.
fn finish_latest(
  folder: Path,
  ledger: Ledger,
  stamp: store.Stamp,
  latest: Divide,
  recap: List<leaks.Leak>?,
) -> Bool {
  version = ledger.latest()
  store.sync(folder, version)
  if version == 0 or store.has_files(folder, version) { return false }

  found = recap else latest_leaks(ledger, latest)
  store.check_unchanged(folder, stamp)
  write_version(folder, version, latest, found)
  tell(reports.repair(version, found))
  true
}

spec fn has_told_of_files() -> Bool {
  after store.write_files(_, version, _, found) returned _ {
    tell(reports.repair(version, found)) called
  }
}

fn tell(report: Str) {
  claim io.write_stdout(report.bytes) returned _ or io.print_error(report.trim_end()) called

  io.write_stdout(report) catch _ { io.print_error(report.trim_end()) }
}

// A failure may still leave every file in place, and then no later run would tell of these leaks.
fn write_version(folder: Path, version: Int, divide: Divide, found: [leaks.Leak]) {
  claim if fails and not found.is_empty() {
    io.print_error(reports.leaks_of(version, found).trim_end()) called
  }

  store.write_files(folder, version, divide, found) catch e {
    if not found.is_empty() { io.print_error(reports.leaks_of(version, found).trim_end()) }

    fail e
  }
}

pub data ScreenOptions {
  held: Bool,                           // print the rows that are held back instead
  relabel: Bool,                        // accept corrections to the labels of known records
  link: List<descriptions.LinkColumn>,  // link by this column too; every known record needs a row
}

pub ScreenOptions is cli.Cli { link as "--link COLUMN" }

// The rows go to standard output, so the report goes to standard error.
pub fn screen(folder: Path, file: Path, options: ScreenOptions) -> Text {
  claim never uses files except [files.read, io.lock]

  // What's screened is the version that `add` would make from this file and these options.
  claim before screening.screen(before, after) {
    last io.read_text(path, _) returned text
      and path == file
      and last store.load returned was
      and last descriptions.parse(parsed, columns) returned batch
      and parsed == text
      and was.link_columns.is_prefix_of(columns)
      and (every column in options.link { columns.has(normalized(column)) })
      and last intake.plan(known, rows, policy) returned change
      and promises.is_made_of(known, was.changes)
      and rows == batch.rows
      and policy.side is none
      and policy.may_relabel == options.relabel
      and identical(before, Divide.after(was.changes))
      and identical(after, Divide.after(was.changes + [change]))
  }

  // Each record has all its rows printed either with --held or without, and none the other way.
  claim if succeeds {
    last io.read_text returned text
      and last descriptions.parse returned batch
      and last screening.screen(_, after) returned found
      and last descriptions.select_rows(_, ids) returned _
      and descriptions.is_selection(result, text, ids)
      and every row in batch.rows {
        ids.has(row.id)
          == (options.held
            == any number in found.held { after.dataset.records[number].id == row.id })
      }
  }

  text = io.read_text(file)
  var ledger = load_between_adds(folder)
  request = Request { link: options.link, relabel: options.relabel }
  Proposal { batch, before, change, .. } = propose(edit ledger, text, request)
  after = ledger.append(change)
  found = screening.screen(before, after)
  held = Set.of(found.held.map(number => after.dataset.records[number].id))
  kept = Set.of(batch.rows.map(row => row.id).filter(id => not held.has(id)))
  rows = descriptions.select_rows(text, if options.held { held } else { kept })
  io.print_error(reports.screening_summary(found, kept.size).trim_end())
  rows
}

// Waits for a running `add`, as a dry run does, and doesn't keep the next one waiting.
fn load_between_adds(folder: Path) -> Ledger {
  _lock = store.lock(folder)
  store.load(folder)
}

pub fn list(folder: Path, version: Int, standing: Standing) -> Text {
  // It prints the list that was asked for, as the ledger rebuilds it.
  claim if succeeds {
    last Ledger.decode_unchecked returned ledger
      and result == lists.render(ledger.divide_at(version), standing)
  }

  store.load_list(folder, version, standing)
}

pub fn status(folder: Path, wanted: Int?) -> Text {
  ledger = store.load(folder)
  version = wanted else ledger.latest()
  if version == 0 { return reports.no_versions(ledger) }
  reports.status(ledger, version, ledger.divide_at(version))
}

// The list goes to standard output, so the summary goes to standard error.
pub fn compare(folder: Path, a: Int, b: Int, as_of: Int?) -> Text {
  // It prints what was picked, and by default counts every link that the ledger has.
  claim if succeeds {
    last store.load returned ledger
      and last comparison.compare(compared, earlier, later, known) returned found
      and identical(compared, ledger)
      and (earlier, later, known) == (min(a, b), max(a, b), as_of else ledger.latest())
      and result == lists.render_records(found.known, found.fair)
  }

  ledger = store.load(folder)
  later = max(a, b)
  known = as_of else max(later, ledger.latest())
  if known < later { fail AsOfTooEarly {} }

  found = comparison.compare(ledger, min(a, b), later, known)
  io.print_error(reports.comparison_summary(found, known).trim_end())
  lists.render_records(found.known, found.fair)
}
