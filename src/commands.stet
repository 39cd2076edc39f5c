// The commands. Each returns the text that main prints on standard output if it succeeds. Besides
// that, `screen` and `compare` report on standard error, and `add` may tell of leaks as it goes.
import cli
import io
import ./adding
import ./cells { LinkColumn, normalized }
import ./comparison
import ./dataset { Side }
import ./descriptions
import ./divide { Divide, Standing }
import ./intake
import ./ledger { Ledger }
import ./lists
import ./placement { Percent }
import ./promises
import ./proposals { Proposal, Request, propose }
import ./reports
import ./screening
import ./store

pub data AsOfTooEarly {}

pub fn AsOfTooEarly.message(self) -> Text { "--as-of can't be before either of the versions" }

pub fn init(folder: Path, link_columns: [Text], test_percent: Percent) -> Text {
  ledger = Ledger.new(test_percent, link_columns)
  store.create(folder, ledger)
  reports.started(ledger)
}

pub data AddOptions {
  dry_run: Bool,           // show what would happen, and save nothing
  relabel: Bool,           // accept corrections to the labels of known records
  trained: Bool,           // put them all in training, as earlier models have seen them
  test: Bool,              // put this file's new records on the test list, even over the test share
  link: List<LinkColumn>,  // link by this column too; every known record needs a row
} where not (test and trained), "--test and --trained can't be used together"

pub AddOptions is cli.Cli { link as "--link COLUMN" }

fn AddOptions.request(self) -> Request {
  side: Side? = if @trained { :train } else if @test { :test } else { none }
  Request { link: @link, relabel: @relabel, side }
}

pub fn add(folder: Path, file: Path, options: AddOptions) -> Text {
  claim if options.dry_run { io.save never called and io.make_folders never called }
  claim before store.load_stamped(_) { store.lock returned _ }

  // A real run ends as `adding.add` does, so that function's claims hold of the whole command.
  claim if succeeds and not options.dry_run { adding.add returned _ }
  claim if fails { adding.add never returned _ }

  // What's added is this file, with these options, to the ledger as it was loaded.
  claim before adding.add(place, was, stamp, text, request) {
    last io.read_text(path, _) returned contents
      and path == file
      and text == contents
      and last store.load_stamped returned loaded
      and identical(was, loaded.ledger)
      and place == folder
      and stamp == loaded.stamp
      and request.link == options.link
      and request.relabel == options.relabel
      and (request.side == :train, request.side == :test) == (options.trained, options.test)
  }

  text = io.read_text(file)
  _lock = store.lock(folder)
  store.Stamped { ledger, stamp } = store.load_stamped(folder)
  if options.dry_run {
    adding.dry_run(ledger, text, options.request())
  } else {
    adding.add(folder, ledger, stamp, text, options.request())
  }
}

pub data ScreenOptions {
  held: Bool,              // print the rows that are held back instead
  relabel: Bool,           // accept corrections to the labels of known records
  link: List<LinkColumn>,  // link by this column too; every known record needs a row
}

pub ScreenOptions is cli.Cli { link as "--link COLUMN" }

// The rows go to standard output, so the report goes to standard error.
pub fn screen(folder: Path, file: Path, options: ScreenOptions) -> Text {
  claim never uses files except [files.read, io.lock]

  // What's screened is the version that `add` would make from this file and these options.
  claim before screening.screen(before, after) {
    last io.read_text(path, _) returned text
      and path == file
      and last store.load returned was
      and last descriptions.parse(parsed, columns) returned batch
      and parsed == text
      and was.link_columns.is_prefix_of(columns)
      and (every column in options.link { columns.has(normalized(column)) })
      and last intake.plan(known, rows, policy) returned change
      and promises.is_made_of(known, was.changes)
      and rows == batch.rows
      and policy.side is none
      and policy.may_relabel == options.relabel
      and identical(before, Divide.after(was.changes))
      and identical(after, Divide.after(was.changes + [change]))
  }

  // Each record has all its rows printed either with --held or without, and none the other way.
  claim if succeeds {
    last io.read_text returned text
      and last descriptions.parse returned batch
      and last screening.screen(_, after) returned found
      and last descriptions.select_rows(_, ids) returned _
      and descriptions.is_selection(result, text, ids)
      and every row in batch.rows {
        ids.has(row.id)
          == (options.held
            == any number in found.held { after.dataset.records[number].id == row.id })
      }
  }

  text = io.read_text(file)
  var ledger = load_between_adds(folder)
  request = Request { link: options.link, relabel: options.relabel }
  Proposal { batch, before, change, .. } = propose(edit ledger, text, request)
  after = ledger.append(change)
  found = screening.screen(before, after)
  held = Set.of(found.held.map(number => after.dataset.records[number].id))
  kept = Set.of(batch.rows.map(row => row.id).filter(id => not held.has(id)))
  rows = descriptions.select_rows(text, if options.held { held } else { kept })
  io.print_error(reports.screening_summary(found, kept.size).trim_end())
  rows
}

// Waits for a running `add`, as a dry run does, and doesn't keep the next one waiting.
fn load_between_adds(folder: Path) -> Ledger {
  _lock = store.lock(folder)
  store.load(folder)
}

pub fn list(folder: Path, version: Int, standing: Standing) -> Text {
  // It prints the list that was asked for, as the ledger rebuilds it.
  claim if succeeds {
    last Ledger.decode_unchecked returned ledger
      and result == lists.render(ledger.divide_at(version), standing)
  }

  store.load_list(folder, version, standing)
}

pub fn status(folder: Path, wanted: Int?) -> Text {
  ledger = store.load(folder)
  version = wanted else ledger.latest()
  if version == 0 { return reports.no_versions(ledger) }
  reports.status(ledger, version, ledger.divide_at(version))
}

// The list goes to standard output, so the summary goes to standard error.
pub fn compare(folder: Path, a: Int, b: Int, as_of: Int?) -> Text {
  // It prints what was picked, and by default counts every link that the ledger has.
  claim if succeeds {
    last store.load returned ledger
      and last comparison.compare(compared, earlier, later, known) returned found
      and identical(compared, ledger)
      and (earlier, later, known) == (min(a, b), max(a, b), as_of else ledger.latest())
      and result == lists.render_records(found.known, found.fair)
  }

  ledger = store.load(folder)
  later = max(a, b)
  known = as_of else max(later, ledger.latest())
  if known < later { fail AsOfTooEarly {} }

  found = comparison.compare(ledger, min(a, b), later, known)
  io.print_error(reports.comparison_summary(found, known).trim_end())
  lists.render_records(found.known, found.fair)
}
