// Makes a version from a file: saves the ledger, writes the version's files and tells of its leaks.
//
// A run can stop at any point once the ledger is saved, so a version's leaks are told:
// 1. in the report of the run that makes it;
// 2. above the error, if writing its files fails;
// 3. at once, by a later run that writes its missing files;
// 4. in the report of a later run that has nothing new, unless that has just told of them by 3.
import io
import ./divide { Divide }
import ./intake
import ./leaks { Leak }
import ./ledger { Ledger, continues }
import ./promises
import ./proposals { Request, latest_leaks, propose }
import ./reports
import ./store { Stamp }

pub fn dry_run(take ledger: Ledger, take text: Text, request: Request) -> Text {
  proved require ledger.is_sealed()

  proposal = propose(edit ledger, text, request)
  drop(text)  // It can be hundreds of megabytes.
  if proposal.recap is some(found) { return reports.nothing_new(ledger.latest(), found) }

  after = ledger.append(proposal.change)
  reports.dry_run(ledger.latest(), proposal, after, leaks.find(proposal.before, after))
}

// `was` is the ledger that was loaded with this stamp. The caller holds the folder's lock.
pub fn add(
  folder: Path,
  take was: Ledger,
  stamp: Stamp,
  take text: Text,
  request: Request,
) -> Text {
  proved require was.is_sealed()

  // What's saved is the old ledger and one more version, which is the one that the file calls for.
  claim before store.save(_, now, _) {
    continues(now, was)
      and now.changes.size == was.changes.size + 1
      and promises.has_request(now, text, request)
      and promises.ends_with_plan(now, was, text, request)
      and promises.describes_before_linking(now, was)
      and if request.side == :test { promises.tests_new_records(now, was) }
  }

  // It replaces just the ledger that was loaded, once that one's latest version is finished.
  claim before store.save(place, _, given) {
    place == folder and given == stamp and is_written(folder, was.changes.size) and has_told_leaks()
  }

  // Files are only written once the split has been found as it was loaded. They have what `list`
  // will rebuild from the ledger that's on the disk, so a new version is saved first.
  claim before store.write_files(_, version, divide, _) {
    (after intake.plan returned _ { store.is_as_stamped(folder, stamp) })
      and ((last store.save(_, now, _) returned _ and identical(divide, now.divide_at(version)))
        or (store.save never called and identical(divide, was.divide_at(version))))
  }

  // Missing files' leaks have also been told if the run fails, or saves nothing.
  claim if fails or store.save never called { has_told_leaks() }

  // A file is accepted without a save only if the ledger already has all of it.
  claim if succeeds {
    store.sync returned _ and (store.save returned _ or promises.has_request(was, text, request))
  }

  var ledger = was
  proposal = propose(edit ledger, text, request)
  drop(text)  // It can be hundreds of megabytes.
  (latest, before) = (ledger.latest(), proposal.before)
  proof promises.rows_are_taken_in(
    ledger.changes, before.dataset, proposal.change, proposal.batch.rows,
  )
  store.sync(folder, latest)
  is_finished = latest == 0 or store.has_files(folder, latest)
  if proposal.recap is some(found) {
    if is_finished { return reports.nothing_new(latest, found) }
    finish_version(folder, stamp, latest, before, found)
    return reports.nothing_new(latest, [])
  }

  if not is_finished {
    finish_version(folder, stamp, latest, before, latest_leaks(ledger, before))
  }

  after = ledger.append(proposal.change)
  found = leaks.find(before, after)
  store.save(folder, ledger, stamp)
  write_version(folder, ledger.latest(), after, found)
  reports.added(ledger.latest(), proposal, after, found)
}

// Does what's left of a run that stopped after it saved the ledger. The leaks are printed at once,
// so nothing that follows can lose them.
fn finish_version(folder: Path, stamp: Stamp, version: Int, divide: Divide, found: [Leak]) {
  store.check_unchanged(folder, stamp)
  write_version(folder, version, divide, found)
  print_now(reports.repair(version, found))
}

// A failure may still leave every file in place, and then no later run would tell of these leaks.
fn write_version(folder: Path, version: Int, divide: Divide, found: [Leak]) {
  claim if fails and not found.is_empty() {
    io.print_error(reports.leaks_of(version, found).trim_end()) called
  }

  store.write_files(folder, version, divide, found) catch e {
    if not found.is_empty() { io.print_error(reports.leaks_of(version, found).trim_end()) }
    fail e
  }
}

fn print_now(report: Str) {
  claim io.write_stdout(report.bytes) returned _ or io.print_error(report.trim_end()) called

  io.write_stdout(report) catch _ { io.print_error(report.trim_end()) }
}

// Says that this run has found or written the version's files. Version 0 has none.
spec fn is_written(folder: Path, version: Int) -> Bool {
  version == 0
    or store.has_files(folder, version) returned true
    or store.write_files(folder, version) returned _
}

// Says that this run has printed the leaks in any files that it has written.
spec fn has_told_leaks() -> Bool {
  after store.write_files(_, version, _, found) returned _ {
    print_now(reports.repair(version, found)) called
  }
}
