// The command line of `unseen`, and its exit codes. Each kind of problem words its own message.
import cli
import io
import system
import ./adding
import ./cells { LinkColumn }
import ./commands
import ./descriptions
import ./divide { Standing }
import ./intake
import ./ledger
import ./placement { Percent }
import ./proposals
import ./store
import ./testability

// Only `add` replaces the ledger or writes a version's files. The claims on `commands.add` and
// `adding.add` say how.
claim never uses store.save except [adding.add]
claim never uses store.write_files except [adding.add]
claim never uses adding.add except [commands.add]

// Nothing but printing a list may do without the checks for a damaged ledger and a wrong copy.
claim never uses ledger.Ledger.decode_unchecked except [store.load_stamped, store.load_list]

// Assigns a growing dataset's records to training and test sets, permanently.
data Options {
  dir: cli.File?,  // the split's folder, which is ./split if this isn't given
  command: Command,
}

type Command =
  | init(Init)                                // start a split
  | add(file: cli.File, commands.AddOptions)  // make a version from a CSV file of records
  // print a CSV file without the new records that would cost test records
  | screen(file: cli.File, commands.ScreenOptions)
  | list(version: Version, list: Standing)  // print a version's train, test or withdrawn list
  | status(version: Version?)  // count each label's records, at the latest version by default
  // print the test records that are fair to both
  | compare(first: Version, second: Version, Compare)

data Init {
  // link the records that have the same value here
  link: List<LinkColumn>,
  test_percent: Percent = 20,  // how much of each label to test on
} where not link.is_empty(), "name at least one column with --link"

data Compare {
  as_of: Version?,  // use only what was known at this version
}

type Version = Int where it >= 1

Options is cli.Cli { dir as "-d --dir FOLDER", command as "COMMAND" }
Init is cli.Cli { link as "--link COLUMN" }
Compare is cli.Cli { as_of as "--as-of VERSION" }

fn run(folder: Path, command: Command) -> Text {
  match command {
    :init(init) => commands.init(folder, init.link, init.test_percent)
    :add(file, options) => commands.add(folder, file.path(), options)
    :screen(file, options) => commands.screen(folder, file.path(), options)
    :list(version, standing) => commands.list(folder, version, standing)
    :status(version) => commands.status(folder, version)
    :compare(first, second, compare) => commands.compare(folder, first, second, compare.as_of)
  }
}

fn report_error(message: Str) -> u8 { io.report(1, "unseen: {system.unquoted_line(message)}") }

fn main() -> u8 {
  options = cli.read<Options>("unseen") catch e { return cli.report(e) }
  folder: Path = if options.dir is some(dir) { dir.path() } else { "split" }
  output = run(folder, options.command) catch e {
    return report_error(match e {
      io.Error(error) => "{error}"
      commands.AsOfTooEarly(problem) => problem.message()
      descriptions.Problem(problem) => problem.message()
      intake.Problem(problem) => problem.message()
      ledger.Problem(problem) => problem.message()
      proposals.Undescribed(problem) => problem.message()
      store.Problem(problem) => problem.message()
      testability.Problem(problem) => problem.message()
    })
  }

  io.with_stdout(print => print(output)) catch e { return report_error("output was lost: {e}") }

  0
}
