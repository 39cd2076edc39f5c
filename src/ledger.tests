import ./dataset { Correction, Record }
import ./links { Tag }

// A ledger as the first release of this program saves it. Later ones have to read it the same way.
const saved = `{"test_percent":20,"link_columns":["plant"],"changes":[`
  + `{"arrivals":[{"id":"a","label":"oak, red","side":"train"},{"id":"b","label":"elm","side":"test"}],`
  + `"tags":[{"record":0,"column":"plant","value":"p"}],"corrections":[]},`
  + `{"arrivals":[],"tags":[{"record":1,"column":"plant","value":"p"}],"corrections":[]}],`
  + `"checksums":["4606cd8bfbaa2dd3aef2e373e95343867249305f00a2a31fd2b9f3aab6abadd1",`
  + `"be716ebec17da5cff0b8987c49a90d6e837fb078dbeba74f963a06ac144e60fb"]}`

// The same ledger, as it's saved now.
const sealed = `{"stet_version":2,` + saved[1..saved.size - 1] + `,"seal":"3283ed4738bbf680"}`

fn plant(record: Size) -> Tag { Tag { record, column: "plant", value: "p" } }

test "two versions are saved with their checksums" {
  var ledger = Ledger.new(20, ["plant"])
  arrivals: List<Record> = [
    Record { id: "a", label: "oak, red", side: :train },
    Record { id: "b", label: "elm", side: :test },
  ]
  _ = ledger.append(Change { arrivals, tags: [plant(0)] })
  _ = ledger.append(Change { tags: [plant(1)] })
  expect ledger.encode() == sealed + "\n"
}

test "each version is rebuilt as it was" {
  ledger = Ledger.decode(each(saved, sealed))
  expect lists.render(ledger.divide_at(1), :train) == "id,label\na,\"oak, red\"\n"
  expect lists.render(ledger.divide_at(1), :test) == "id,label\nb,elm\n"
  expect lists.render(ledger.divide_at(2), :test) == "id,label\n"
  expect lists.render(ledger.divide_at(2), :withdrawn) == "id,label\nb,elm\n"
  expect ledger.divide_at(3) fails :no_such_version(3, 2)
}

test "a ledger that has no seal gets one" { expect Ledger.decode(saved).encode() == sealed + "\n" }

test "a ledger that has been edited is refused" {
  (from, to) = each(("train", "test"), (`"b"`, `"a"`), ("elm", "ash"), (`"record":1`, `"record":2`))
  expect Ledger.decode(saved.replace(from, to)).divide_at(2) fails :damaged(_)
}

test "a ledger that has been cut short is refused" {
  whole = each(saved, sealed)
  for size in 0..whole.size { expect Ledger.decode(whole.bytes[..size]) fails :damaged(_) }
}

test "a bit that's flipped anywhere in a ledger is noticed" {
  var ledger = Ledger.decode(sealed)
  _ = ledger.append(Change { corrections: [Correction { record: 0, label: "ash" }] })
  _ = ledger.append(Change { corrections: [Correction { record: 0, label: "yew" }] })
  intact = ledger.encode()
  for at in 0..intact.size {
    for bit in 0..8 {
      var damaged = copy intact.bytes
      damaged[at] ^= u8(1 << bit)
      expect Ledger.decode(damaged) fails :damaged(_)
    }
  }
}

test "a ledger that has lost a link, a column or its seal is refused" {
  lost = each(
    `{"record":0,"column":"plant","value":"p"}`,
    `"stet_version":2,`,
    `,"seal":"3283ed4738bbf680"`,
  )
  expect Ledger.decode(sealed.replace(lost, "")) fails :damaged(_)
  expect Ledger.decode(sealed.replace(`["plant"]`, "[]")) fails :damaged(_)
}

test "a ledger's layout isn't part of its seal" {
  expect Ledger.decode(sealed.replace(`,"`, ",\r\n  \"")) == Ledger.decode(sealed)
}
