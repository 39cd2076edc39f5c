// The whole history of a split, from which every version is rebuilt. It's only ever added to.
import json { Json }
import xxh
import ./dataset { Change }
import ./descriptions { normalized }
import ./divide { Divide, Standing }
import ./lists
import ./placement { Percent }

// Versions count from 1. Version 0 is the empty dataset before them.
pub type Ledger {
  pub readonly test_percent: Percent,
  pub readonly link_columns: List<Text>,
  pub readonly changes: List<Change> = [],
  checksums: List<Text> = [],  // Of each version's lists, as they were first written.
  // A checksum of all the other fields. The lists don't show a link until it causes a withdrawal,
  // so their checksums can't tell that one has been damaged.
  seal: Text,
} where changes.size == checksums.size

pub Ledger is Json {
  is_saved = true
  version = 2

  // A ledger from before there were seals has to be taken as it is.
  fn upgrade(take old: LedgerV1) -> Ledger {
    LedgerV1 { test_percent, link_columns, changes, checksums } = take old
    var ledger = Ledger { test_percent, link_columns, changes, checksums, seal: "" }
    ledger.seal = ledger.expected_seal()
    ledger
  }
}

type LedgerV1 {
  test_percent: Percent,
  link_columns: List<Text>,
  changes: List<Change> = [],
  checksums: List<Text> = [],
} where changes.size == checksums.size

pub LedgerV1 is Json

pub type Problem = no_such_version(version: Int, latest: Size) | damaged(Text)

pub fn Ledger.new(test_percent: Percent, link_columns: [Text]) -> Ledger {
  var ledger = Ledger { test_percent, link_columns: [], seal: "" }
  _ = ledger.link_by(link_columns)
  ledger
}

// Returns whether any of these columns is new. Earlier versions have no tags in it, so they stay.
pub fn Ledger.link_by(edit self, columns: [Text]) -> Bool {
  count = @link_columns.size
  for column in columns { _ = @link_columns.push_unique(normalized(column)) }
  @seal = @expected_seal()
  @link_columns.size > count
}

pub fn Ledger.decode(saved: [u8]) -> Ledger {
  ledger = decode_unchecked(saved)
  if ledger.seal != ledger.expected_seal() {
    // This has a more exact reason, if the lists are affected.
    _ = ledger.divide_at(ledger.latest())
    fail Problem.damaged("it has changed since it was saved")
  }

  ledger
}

// A version's lists have their own checksum, so damage elsewhere doesn't stop them being
// reproduced.
pub fn decode_list(saved: [u8], version: Int, standing: Standing) -> Text {
  lists.render(decode_unchecked(saved).divide_at(version), standing)
}

fn decode_unchecked(saved: [u8]) -> Ledger {
  json.decode_saved<Ledger>(saved) catch e { fail Problem.damaged("{e}") }
}

pub fn Ledger.encode(self) -> Text { json.encode(self) + "\n" }

pub fn Ledger.latest(self) -> Size { @changes.size }

// Adds a version, and returns its divide.
pub fn Ledger.append(edit self, change: Change) -> Divide {
  claim @changes == if succeeds { old @changes + [change] } else { old @changes }

  divide = Divide.after(@changes + [change]) catch e { panic("a planned change is invalid: {e}") }
  checksum = lists.checksum(divide)
  @changes.push(change)
  @checksums.push(checksum)
  @seal = @expected_seal()
  divide
}

// Rebuilds a version. It fails rather than give other lists than the version first had.
pub fn Ledger.divide_at(self, version: Int) -> Divide {
  claim if succeeds {
    0 <= version <= @changes.size and identical(result, Divide.after(@changes[..version]))
  }

  if not (0 <= version <= @latest()) { fail Problem.no_such_version(version, @latest()) }
  divide = Divide.after(@changes[..version]) catch e {
    fail Problem.damaged(match e {
      :repeated_id => "it has two records with the same id"
      :unknown_record => "it refers to a record that it doesn't have"
    })
  }

  if version > 0 and lists.checksum(divide) != @checksums[version - 1] {
    fail Problem.damaged("the lists of version {version} don't match their checksum")
  }

  divide
}

// Ledgers hold this, so it can't change. It's for finding accidents, and won't stop a forger.
fn Ledger.expected_seal(self) -> Text {
  var seal = Seal {}
  seal.add_number(@test_percent)
  seal.add_texts(@link_columns)
  seal.add_texts(@checksums)
  for change in @changes { seal.add_change(change) }
  seal.hash.hex(16)
}

// Each value is hashed by itself, with the hash so far as its seed, so no two run together.
type Seal { hash: u64 = 0 }

fn Seal.add(edit self, value: [u8]) { @hash = xxh.xxh64(value, @hash) }

fn Seal.add_number(edit self, number: Size) { @add(u64(number).le_bytes()) }

fn Seal.add_texts(edit self, texts: [Text]) {
  @add_number(texts.size)
  for text in texts { @add(text) }
}

fn Seal.add_change(edit self, change: Change) {
  @add_number(change.arrivals.size)
  for record in change.arrivals {
    @add(record.id)
    @add(record.label)
    @add(record.side.name)
  }

  @add_number(change.tags.size)
  for tag in change.tags {
    @add_number(tag.record)
    @add(tag.column)
    @add(tag.value)
  }

  @add_number(change.corrections.size)
  for correction in change.corrections {
    @add_number(correction.record)
    @add(correction.label)
  }
}

// Adding versions doesn't alter a byte of an earlier version's lists.
pub proof fn lists_are_reproduced(
  earlier: Ledger,
  later: Ledger,
  version: Int,
  standing: Standing,
) {
  require earlier.changes.is_prefix_of(later.changes)

  claim if earlier.divide_at(version) returns first and later.divide_at(version) returns again {
    lists.render(again, standing) == lists.render(first, standing)
  }
}
