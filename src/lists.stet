// The text of a version's lists. Ledgers hold checksums of this text, so its format can't change.
import codec
import csv
import sha256
import ./divide { Divide, Standing }

pub fn render(divide: Divide, standing: Standing) -> Text {
  render_records(divide, divide.list(standing))
}

pub fn render_records(divide: Divide, numbers: [Size]) -> Text {
  var writer = csv.Writer.for_programs(',', line_ending: :lf)
  writer.write_row(["id", "label"])
  for number in numbers {
    record = divide.dataset.records[number]
    writer.write_row([record.id, record.label])
  }

  writer.take_text()
}

// The same as `cat train.csv test.csv withdrawn.csv | sha256sum`.
pub fn checksum(divide: Divide) -> Text {
  var hash = sha256.Sha256.new()
  for standing in [Standing.train, :test, :withdrawn] { hash.add(render(divide, standing)) }
  codec.hex(hash.digest())
}
