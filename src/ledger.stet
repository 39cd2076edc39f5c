// The whole history of a split, from which every version is rebuilt. It's only ever added to.
import json { Json }
import ./cells { normalized }
import ./dataset { Change }
import ./divide { Divide, Standing }
import ./lists
import ./placement { Percent }
import ./seals

// Versions count from 1. Version 0 is the empty dataset before them.
pub type Ledger {
  pub readonly test_percent: Percent,
  pub readonly link_columns: List<Text>,
  pub readonly changes: List<Change> = [],
  checksums: List<Text> = [],  // Of each version's lists, as they were first written.
  // A checksum of all the other fields. The lists don't show a link until it causes a withdrawal,
  // so their checksums can't tell that one has been damaged.
  seal: Text,
} where changes.size == checksums.size

pub Ledger is Json {
  is_saved = true
  version = 2

  fn upgrade(take old: LedgerV1) -> Ledger {
    LedgerV1 { test_percent, link_columns, changes, checksums } = take old
    Ledger { test_percent, link_columns, changes, checksums, seal: never_sealed }
  }
}

// Marks a ledger from before there were seals, which has to be taken as it is.
const never_sealed = "never sealed"

type LedgerV1 {
  test_percent: Percent,
  link_columns: List<Text>,
  changes: List<Change> = [],
  checksums: List<Text> = [],
} where changes.size == checksums.size

pub LedgerV1 is Json

pub type Problem = no_such_version(version: Int, latest: Size) | damaged(Text)

pub fn Problem.message(self) -> Text {
  match self {
    :no_such_version(version, latest) =>
      "there's no version {version}: the split has {latest.with_noun("version", "versions")}"
    :damaged(reason) => "the ledger is damaged: {reason}"
  }
}

pub fn Ledger.new(test_percent: Percent, link_columns: [Text]) -> Ledger {
  claim result.is_sealed() and result.test_percent == test_percent and result.changes.is_empty()

  var ledger = Ledger { test_percent, link_columns: [], seal: seals.of(test_percent, [], [], []) }
  _ = ledger.link_by(link_columns)
  ledger
}

// Returns whether any of these columns is new. Earlier versions have no tags in it, so they stay.
pub fn Ledger.link_by(edit self, columns: [Text]) -> Bool {
  proved require @is_sealed()
  claim @is_sealed() and continues(self, old self) and @changes == old @changes
  claim result == (@link_columns != old @link_columns)
  claim every column in columns { @link_columns.has(normalized(column)) }

  count = @link_columns.size
  for column in columns { _ = @link_columns.push_unique(normalized(column)) }
  if @link_columns.size == count { return false }

  @seal = @expected_seal()
  true
}

pub fn Ledger.decode(saved: [u8]) -> Ledger {
  claim if succeeds { result.is_sealed() }

  // What was saved is read back as it was, and isn't refused.
  claim every ledger: Ledger {
    if is_saved_as(ledger, saved) and ledger.is_sealed() { succeeds and identical(result, ledger) }
  }

  var found = Ledger.decode_unchecked(saved)
  if found.seal == never_sealed { found.seal = found.expected_seal() }
  if not found.is_sealed() {
    // This has a more exact reason, if the lists are affected.
    _ = found.divide_at(found.latest())
    fail Problem.damaged("it has changed since it was saved")
  }

  found
}

// Doesn't look at the seal, so the links and settings may be damaged.
pub fn Ledger.decode_unchecked(saved: [u8]) -> Ledger {
  claim every ledger: Ledger {
    if is_saved_as(ledger, saved) { succeeds and identical(result, ledger) }
  }

  json.decode_saved<Ledger>(saved) catch e { fail Problem.damaged("{e}") }
}

pub fn Ledger.encode(self) -> Text {
  claim is_saved_as(self, result)

  json.encode(self) + "\n"
}

pub spec fn is_saved_as(ledger: Ledger, saved: [u8]) -> Bool {
  is_utf8(json.unmarked(saved)) and json.means_as_saved(json.unmarked(saved), ledger)
}

pub fn Ledger.latest(self) -> Size { @changes.size }

// Returns the divide that the next version would have, if it made this change.
pub fn Ledger.divide_with(self, change: Change) -> Divide {
  Divide.after(@changes + [change]) catch e { panic("a planned change is invalid: {e}") }
}

// Adds a version, and returns its divide.
pub fn Ledger.append(edit self, change: Change) -> Divide {
  claim @changes == if succeeds { old @changes + [change] } else { old @changes }
  claim continues(self, old self) and @link_columns == old @link_columns

  // The new version can be rebuilt.
  claim if succeeds {
    @is_sealed() and identical(@divide_at(@changes.size), result)
  }

  divide = @divide_with(change)
  checksum = lists.checksum(divide)
  @changes.push(change)
  @checksums.push(checksum)
  @seal = @expected_seal()
  divide
}

// Rebuilds a version. It fails rather than give other lists than the version first had.
pub fn Ledger.divide_at(self, version: Int) -> Divide {
  claim if succeeds {
    0 <= version <= @changes.size and identical(result, Divide.after(@changes[..version]))
  }

  if not (0 <= version <= @latest()) { fail Problem.no_such_version(version, @latest()) }
  divide = Divide.after(@changes[..version]) catch e {
    fail Problem.damaged(match e {
      :repeated_id => "it has two records with the same id"
      :unknown_record => "it refers to a record that it doesn't have"
    })
  }

  if version > 0 and lists.checksum(divide) != @checksums[version - 1] {
    fail Problem.damaged("the lists of version {version} don't match their checksum")
  }

  divide
}

pub fn Ledger.is_sealed(self) -> Bool { @seal == @expected_seal() }

fn Ledger.expected_seal(self) -> Text {
  seals.of(@test_percent, @link_columns, @changes, @checksums)
}

// Says that `later` has every version and setting of `earlier`, unchanged.
pub spec fn continues(later: Ledger, earlier: Ledger) -> Bool {
  earlier.changes.is_prefix_of(later.changes)
    and earlier.checksums.is_prefix_of(later.checksums)
    and earlier.link_columns.is_prefix_of(later.link_columns)
    and earlier.test_percent == later.test_percent
}

// A later ledger gives every version that an earlier one did, and doesn't alter a byte of its
// lists.
pub proof fn lists_are_reproduced(
  earlier: Ledger,
  later: Ledger,
  version: Int,
  standing: Standing,
) {
  require continues(later, earlier)

  claim if earlier.divide_at(version) returns first {
    lists.render(later.divide_at(version), standing) == lists.render(first, standing)
  }
}
