// A split's folder. ledger.json is its only memory, and saving it is what makes a version. The
// folders v1, v2 and so on are copies for other programs to read.
import io
import xxh
import ./divide { Divide, Standing }
import ./leaks { Leak }
import ./ledger { Ledger, is_saved_as }
import ./lists

pub type Problem =
  | no_split(folder: Path)
  | already_started(folder: Path)
  | ledger_is_behind(version: Int)
  | changed
  | list_differs(version: Int, standing: Standing)
  | files_not_written(version: Int, cause: io.Error)

pub fn Problem.message(self) -> Text {
  match self {
    :no_split(folder) => "there's no split in {folder.display()}: start one with `init`"
    :already_started(folder) => "there's already a split in {folder.display()}"
    :ledger_is_behind(version) =>
      "the ledger is older than the folder v{version} beside it: restore the newest ledger.json"
    :changed => "this command has stopped, as the split changed while it ran: run it again"
    :list_differs(version, standing) =>
      "the ledger disagrees with v{version}/{standing.name}.csv beside it: restore the right "
        + "ledger.json or, if that list was edited or damaged, delete it"
    :files_not_written(version, cause) =>
      "version {version} is made, but its files aren't written until `add` is run again: {cause}"
  }
}

// What a split was when it was loaded: the hash of ledger.json, and its latest version.
pub data Stamp { hash: u64, latest: Size }

pub data Stamped { ledger: Ledger, stamp: Stamp }

fn ledger_path(folder: Path) -> Path { "{folder}/ledger.json" }

fn version_path(folder: Path, version: Int) -> Path { "{folder}/v{version}" }

fn list_path(folder: Path, version: Int, standing: Standing) -> Path {
  "{version_path(folder, version)}/{standing.name}.csv"
}

fn version_of(name: Str) -> Int? { name.strip_prefix("v")?.to_int() }

// Returns a version after `latest` that has one of these names.
fn find_later(names: [Text], latest: Size) -> Int? {
  names.filter_map(name => version_of(name)).first_where(version => version > latest)
}

pub fn create(folder: Path, ledger: Ledger) {
  proved require ledger.is_sealed()

  io.make_folders(folder)
  io.save_new(ledger_path(folder), ledger.encode()) catch io.Error { reason: :exists, .. } {
    fail Problem.already_started(folder)
  }
}

// Keeps other writers out until it's dropped. Readers don't need it.
pub fn lock(folder: Path) -> io.Lock {
  io.lock("{folder}/") catch io.Error { reason: :missing, .. } { fail Problem.no_split(folder) }
}

fn read_ledger(folder: Path) -> List<u8> {
  io.read(ledger_path(folder)) catch io.Error { reason: :missing, .. } {
    fail Problem.no_split(folder)
  }
}

// Returns none if the version's folder doesn't have this list.
fn read_list(folder: Path, version: Int, standing: Standing) -> List<u8>? {
  path = list_path(folder, version, standing)
  io.read(path) catch io.Error { reason: :missing | :not_folder, .. } { none }
}

spec fn is_list_of(ledger: Ledger, version: Int, standing: Standing, saved: [u8]) -> Bool {
  ledger.divide_at(version) returns divide and saved == lists.render(divide, standing).bytes
}

// Says that each version's copy of this list is missing, or that it or a later copy has been read
// and has the ledger's bytes.
spec fn agrees_with_newest(folder: Path, ledger: Ledger, standing: Standing) -> Bool {
  every version in 1..=ledger.changes.size {
    read_list(folder, version, standing) returned none
      or any read_list(place, newest, kind) returned some(saved) {
        place == folder
          and newest >= version
          and kind == standing
          and is_list_of(ledger, newest, standing, saved)
      }
  }
}

// For a command that won't save the ledger. It makes all the same checks.
pub fn load(folder: Path) -> Ledger {
  claim if succeeds { result.is_sealed() }
  claim if succeeds {
    last load_stamped(place) returned stamped
      and place == folder
      and identical(result, stamped.ledger)
  }

  load_stamped(folder).ledger
}

// Refuses a ledger that was put back from an older copy or from another split. It wouldn't know
// what the versions beside it trained on, or the leaks that they found.
pub fn load_stamped(folder: Path) -> Stamped {
  // The ledger has every version that has a folder beside it.
  claim if succeeds {
    last io.list_names(listed) returned names and listed == folder and every name in names {
      if version_of(name) is some(version) { version <= result.ledger.changes.size }
    }
  }

  claim if succeeds {
    every standing: Standing { agrees_with_newest(folder, result.ledger, standing) }
  }

  claim if succeeds {
    result.ledger.is_sealed()
      and result.stamp.latest == result.ledger.changes.size
      and any Ledger.decode(saved) returned ledger {
        result.stamp.hash == xxh.xxh64(saved) and identical(result.ledger, ledger)
      }
  }

  // The names are read first, or a version that another run has just made would look forgotten.
  beside = io.list_names(folder) catch io.Error { reason: :missing, .. } {
    fail Problem.no_split(folder)
  }

  saved = read_ledger(folder)
  ledger = Ledger.decode(saved)
  stamp = Stamp { hash: xxh.xxh64(saved), latest: ledger.latest() }
  if find_later(beside, ledger.latest()) is some(version) { fail Problem.ledger_is_behind(version) }

  check_newest_lists(folder, ledger) catch Problem.list_differs(version, standing) {
    check_unchanged(folder, stamp)  // The list may have just come, with a ledger of its own.
    fail Problem.list_differs(version, standing)
  }

  Stamped { ledger, stamp }
}

// Says that the ledger has been read and has the stamp's hash, and that no later folder was seen.
pub spec fn is_as_stamped(folder: Path, stamp: Stamp) -> Bool {
  (any read_ledger(place) returned saved { place == folder and xxh.xxh64(saved) == stamp.hash })
    and any io.list_names(listed) returned names {
      listed == folder and every name in names {
        if version_of(name) is some(version) { version <= stamp.latest }
      }
    }
}

// A restore or a sync doesn't take the lock, so it can bring a version at any time.
pub fn check_unchanged(folder: Path, stamp: Stamp) {
  claim if succeeds { is_as_stamped(folder, stamp) }

  saved = read_ledger(folder) catch Problem.no_split(_) { fail Problem.changed }
  if xxh.xxh64(saved) != stamp.hash or find_later(io.list_names(folder), stamp.latest) is not none {
    fail Problem.changed
  }
}

// The three lists are nearly always of one version, which is then rebuilt just once.
fn check_newest_lists(folder: Path, ledger: Ledger) {
  claim if succeeds {
    every standing: Standing { agrees_with_newest(folder, ledger, standing) }
  }

  var rebuilt = Map<Int, Divide>()
  for at, standing in Standing.all {
    invariant every done: Standing {
      if Int(done) < at { agrees_with_newest(folder, ledger, done) }
    }

    invariant every version, divide in rebuilt {
      ledger.divide_at(version) returns found and identical(divide, found)
    }

    (version, saved) = newest_list(folder, ledger.latest(), standing) else continue
    if not rebuilt.has(version) { rebuilt[version] = ledger.divide_at(version) }
    if saved != lists.render(rebuilt[version], standing).bytes {
      fail Problem.list_differs(version, standing)
    }
  }
}

// Returns the highest version whose folder has this list, and the list's bytes.
fn newest_list(folder: Path, latest: Size, standing: Standing) -> (Int, List<u8>)? {
  claim if succeeds {
    every later in (result?.0 else 0) + 1..=latest {
      read_list(folder, later, standing) returned none
    }
  }

  claim if succeeds and result is some((version, saved)) {
    any read_list(place, newest, kind) returned some(found) {
      place == folder and newest == version and kind == standing and found == saved
    }
  }

  for version in reverse 1..latest + 1 {
    if read_list(folder, version, standing) is some(saved) { return (version, saved) }
  }

  none
}

// A version's lists have their own checksum, so damage elsewhere doesn't stop them being
// reproduced.
pub fn load_list(folder: Path, version: Int, standing: Standing) -> Text {
  ledger = Ledger.decode_unchecked(read_ledger(folder))
  lists.render(ledger.divide_at(version), standing)
}

// Replaces the ledger that was loaded with this stamp, and no other.
pub fn save(folder: Path, ledger: Ledger, stamp: Stamp) {
  proved require ledger.is_sealed()
  claim if succeeds {
    any io.save(_, saved, _) returned _ { is_saved_as(ledger, saved) }
  }

  // It looks at the split once there's nothing left to work out.
  claim before io.save(_, _, _) {
    Ledger.encode called and after Ledger.encode returned _ { is_as_stamped(folder, stamp) }
  }

  text = ledger.encode()
  check_unchanged(folder, stamp)
  io.save(ledger_path(folder), text)
}

// A run that was killed may have left its last renames in memory only. Nothing may be built on
// them, or called done, until they'd survive a power cut.
pub fn sync(folder: Path, version: Int) {
  io.sync(folder)
  if io.exists(version_path(folder, version)) { io.sync(version_path(folder, version)) }
}

pub fn has_files(folder: Path, version: Int) -> Bool {
  Standing.all.all(standing => io.exists(list_path(folder, version, standing)))
    and io.exists("{version_path(folder, version)}/leaks.csv")
}

pub fn write_files(folder: Path, version: Int, divide: Divide, found: [Leak]) {
  target = version_path(folder, version)
  {
    io.make_folders(target)
    for standing in Standing.all {
      io.save(list_path(folder, version, standing), lists.render(divide, standing))
    }

    io.save("{target}/leaks.csv", leaks.render(found))
  } catch cause {
    fail Problem.files_not_written(version, cause)
  }
}
