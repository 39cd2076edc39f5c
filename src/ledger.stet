// The whole history of a split, from which every version is rebuilt. It's only ever added to.
import json { Json }
import ./dataset { Change }
import ./descriptions { normalized }
import ./divide { Divide, Standing }
import ./lists
import ./placement { Percent }

// Versions count from 1. Version 0 is the empty dataset before them.
pub type Ledger {
  pub readonly test_percent: Percent,
  pub readonly link_columns: List<Text>,
  pub readonly changes: List<Change> = [],
  checksums: List<Text> = [],  // Of each version's lists, as they were first written.
} where changes.size == checksums.size

pub Ledger is Json { is_saved = true }

pub type Problem = no_such_version(version: Int, latest: Size) | damaged(Text)

pub fn Ledger.new(test_percent: Percent, link_columns: [Text]) -> Ledger {
  var ledger = Ledger { test_percent, link_columns: [] }
  _ = ledger.link_by(link_columns)
  ledger
}

// Returns whether any of these columns is new. Earlier versions have no tags in it, so they stay.
pub fn Ledger.link_by(edit self, columns: [Text]) -> Bool {
  count = @link_columns.size
  for column in columns { _ = @link_columns.push_unique(normalized(column)) }
  @link_columns.size > count
}

pub fn Ledger.decode(saved: [u8]) -> Ledger {
  json.decode_saved<Ledger>(saved) catch e { fail Problem.damaged("{e}") }
}

pub fn Ledger.encode(self) -> Text { json.encode(self) + "\n" }

pub fn Ledger.latest(self) -> Size { @changes.size }

// Adds a version, and returns its divide.
pub fn Ledger.append(edit self, change: Change) -> Divide {
  claim @changes == if succeeds { old @changes + [change] } else { old @changes }

  divide = Divide.after(@changes + [change]) catch e { panic("a planned change is invalid: {e}") }
  checksum = lists.checksum(divide)
  @changes.push(change)
  @checksums.push(checksum)
  divide
}

// Rebuilds a version. It fails rather than give other lists than the version first had.
pub fn Ledger.divide_at(self, version: Int) -> Divide {
  claim if succeeds {
    0 <= version <= @changes.size and identical(result, Divide.after(@changes[..version]))
  }

  if not (0 <= version <= @latest()) { fail Problem.no_such_version(version, @latest()) }
  divide = Divide.after(@changes[..version]) catch e {
    fail Problem.damaged(match e {
      :repeated_id => "it has two records with the same id"
      :unknown_record => "it refers to a record that it doesn't have"
    })
  }

  if version > 0 and lists.checksum(divide) != @checksums[version - 1] {
    fail Problem.damaged("the lists of version {version} don't match their checksum")
  }

  divide
}

// Adding versions doesn't alter a byte of an earlier version's lists.
pub proof fn lists_are_reproduced(
  earlier: Ledger,
  later: Ledger,
  version: Int,
  standing: Standing,
) {
  require earlier.changes.is_prefix_of(later.changes)

  claim if earlier.divide_at(version) returns first and later.divide_at(version) returns again {
    lists.render(again, standing) == lists.render(first, standing)
  }
}
