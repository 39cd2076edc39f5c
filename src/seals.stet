// The checksum of all that a ledger holds. Ledgers are saved with it, so it can't change. It's for
// finding accidents, and won't stop a forger.
import xxh
import ./dataset { Change }

pub fn of(test_percent: Size, link_columns: [Text], changes: [Change], checksums: [Text]) -> Text {
  var seal = Seal {}
  seal.add_number(test_percent)
  seal.add_texts(link_columns)
  seal.add_texts(checksums)
  for change in changes { seal.add_change(change) }
  seal.hash.hex(16)
}

// Each value is hashed by itself, with the hash so far as its seed, so no two run together.
type Seal { hash: u64 = 0 }

fn Seal.add(edit self, value: [u8]) { @hash = xxh.xxh64(value, @hash) }

fn Seal.add_number(edit self, number: Size) { @add(u64(number).le_bytes()) }

fn Seal.add_texts(edit self, texts: [Text]) {
  @add_number(texts.size)
  for text in texts { @add(text) }
}

fn Seal.add_change(edit self, change: Change) {
  @add_number(change.arrivals.size)
  for record in change.arrivals {
    @add(record.id)
    @add(record.label)
    @add(record.side.name)
  }

  @add_number(change.tags.size)
  for tag in change.tags {
    @add_number(tag.record)
    @add(tag.column)
    @add(tag.value)
  }

  @add_number(change.corrections.size)
  for correction in change.corrections {
    @add_number(correction.record)
    @add(correction.label)
  }
}
