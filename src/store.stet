// A split's folder. ledger.json is its only memory, and saving it is what makes a version. The
// folders v1, v2 and so on are copies for other programs to read.
import io
import ./divide { Divide, Standing }
import ./leaks { Leak }
import ./ledger { Ledger, is_saved_as }
import ./lists

pub type Problem =
  | no_split
  | already_started
  | ledger_is_behind(version: Int)
  | files_not_written(version: Int, cause: io.Error)

fn ledger_path(folder: Path) -> Path { "{folder}/ledger.json" }

fn version_path(folder: Path, version: Int) -> Path { "{folder}/v{version}" }

fn list_path(folder: Path, version: Int, standing: Standing) -> Path {
  "{version_path(folder, version)}/{standing.name}.csv"
}

fn version_of(name: Str) -> Int? { name.strip_prefix("v")?.to_int() }

pub fn create(folder: Path, ledger: Ledger) {
  proved require ledger.is_sealed()

  io.make_folders(folder)
  io.save_new(ledger_path(folder), ledger.encode()) catch io.Error { reason: :exists, .. } {
    fail Problem.already_started
  }
}

// Keeps other writers out until it's dropped. Readers don't need it.
pub fn lock(folder: Path) -> io.Lock {
  io.lock("{folder}/") catch io.Error { reason: :missing, .. } { fail Problem.no_split }
}

fn read_ledger(folder: Path) -> List<u8> {
  io.read(ledger_path(folder)) catch io.Error { reason: :missing, .. } { fail Problem.no_split }
}

// Returns none if the version's folder doesn't have this list.
fn read_list(folder: Path, version: Int, standing: Standing) -> List<u8>? {
  io.read(list_path(folder, version, standing)) catch io.Error {
    reason: :missing | :not_folder,
    ..,
  } {
    none
  }
}

spec fn is_list_of(ledger: Ledger, version: Int, standing: Standing, saved: [u8]) -> Bool {
  ledger.divide_at(version) returns divide and saved == lists.render(divide, standing).bytes
}

// Refuses a ledger that was put back from an older copy, which has forgotten what later versions
// trained on and the leaks that they found.
pub fn load(folder: Path) -> Ledger {
  // The ledger has every version that has a folder beside it.
  claim if succeeds {
    last io.list_names(listed) returned names and listed == folder and every name in names {
      if version_of(name) is some(version) { version <= result.changes.size }
    }
  }

  // Each of its lists is missing from the folder, or that or a later copy has the ledger's bytes.
  claim if succeeds {
    every standing: Standing {
      every version in 1..=result.changes.size {
        read_list(folder, version, standing) returned none
          or any read_list(place, newest, kind) returned some(saved) {
            place == folder
              and newest >= version
              and kind == standing
              and is_list_of(result, newest, standing, saved)
          }
      }
    }
  }

  // The names are read first, or a version that another run has just made would look forgotten.
  beside = io.list_names(folder) catch io.Error { reason: :missing, .. } { fail Problem.no_split }
  ledger = Ledger.decode(read_ledger(folder))
  for name in beside {
    if version_of(name) is some(version) and version > ledger.latest() {
      fail Problem.ledger_is_behind(version)
    }
  }

  ledger
}

// A version's lists have their own checksum, so damage elsewhere doesn't stop them being
// reproduced.
pub fn load_list(folder: Path, version: Int, standing: Standing) -> Text {
  ledger = Ledger.decode_unchecked(read_ledger(folder))
  lists.render(ledger.divide_at(version), standing)
}

pub fn save(folder: Path, ledger: Ledger) {
  proved require ledger.is_sealed()
  claim if succeeds {
    any io.save(_, saved, _) returned _ { is_saved_as(ledger, saved) }
  }

  io.save(ledger_path(folder), ledger.encode())
}

// A run that was killed may have left its last renames in memory only. Nothing may be built on
// them, or called done, until they'd survive a power cut.
pub fn sync(folder: Path, version: Int) {
  io.sync(folder)
  if io.exists(version_path(folder, version)) { io.sync(version_path(folder, version)) }
}

pub fn has_files(folder: Path, version: Int) -> Bool {
  Standing.all.all(standing => io.exists(list_path(folder, version, standing)))
    and io.exists("{version_path(folder, version)}/leaks.csv")
}

pub fn write_files(folder: Path, version: Int, divide: Divide, found: [Leak]) {
  target = version_path(folder, version)
  {
    io.make_folders(target)
    for standing in Standing.all {
      io.save(list_path(folder, version, standing), lists.render(divide, standing))
    }

    io.save("{target}/leaks.csv", leaks.render(found))
  } catch cause {
    fail Problem.files_not_written(version, cause)
  }
}
