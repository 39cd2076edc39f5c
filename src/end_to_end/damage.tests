// A ledger that's damaged, out of date or from another split, and lists that have been changed.
import server/scenarios { CommandResult, read_file, remove_file, run_command, write_file }
import ../divide
import ../main { files_in, header, output_of, refusal, with_january, with_tool }

test "a damaged ledger is neither read nor replaced" with scenarios {
  with_january(() => {
    saved = read_file("split/ledger.json") else panic("January is saved")
    edited = saved.replace(`"side":"train"`, `"side":"test"`)
    write_file("split/ledger.json", edited)
    expect run_command(each("add feb", "list 1 test"))
      == refusal("the ledger is damaged: the lists of version 1 don't match their checksum")
    expect read_file("split/ledger.json") == edited
  })
}

test "a damaged link is noticed, though the lists are still right" with scenarios {
  with_january(() => {
    saved = read_file("split/ledger.json") else panic("January is saved")
    edited = saved.replace(`"value":"p2"`, `"value":"p9"`)
    write_file("split/ledger.json", edited)
    for command in ["add feb", "add feb --dry-run", "add jan", "compare 1 1", "status"] {
      expect run_command(command)
        == refusal("the ledger is damaged: it has changed since it was saved")
    }

    expect read_file("split/ledger.json") == edited
    expect read_file("split/v1/test.csv") == output_of("list 1 test")
  })
}

test "a ledger that has forgotten a version isn't added to" with scenarios {
  with_january(() => {
    backup = read_file("split/ledger.json") else panic("January is saved")
    _ = output_of("add feb")
    write_file("split/ledger.json", backup)
    expect run_command("add feb")
      == refusal("the ledger is older than the folder v2 beside it: restore the newest ledger.json")
  })
}

test "a ledger that has forgotten a leak isn't used for a comparison or a status" with scenarios {
  with_january(() => {
    _ = output_of("add feb")
    backup = read_file("split/ledger.json") else panic("February is saved")
    expect output_of("add march").contains("\n  d1 -[plant=p5]- h1 -[visit=v3]- c1\n")
    write_file("split/ledger.json", backup)
    expect run_command(each("compare 1 2", "status"))
      == refusal("the ledger is older than the folder v3 beside it: restore the newest ledger.json")
    expect read_file("split/v2/test.csv") == output_of("list 2 test")
  })
}

test "any newer folder shows that the ledger is an old copy" with scenarios {
  with_january(() => {
    write_file("split/v7/train.csv", "id,label\n")
    expect run_command("add feb")
      == refusal("the ledger is older than the folder v7 beside it: restore the newest ledger.json")
  })
}

fn disagreement(list: Str) -> CommandResult {
  refusal(
    "the ledger disagrees with {list} beside it: restore the right ledger.json or, "
      + "if that list was edited or damaged, delete it"
  )
}

test "a ledger from another split is refused, though it has as many versions" with scenarios {
  with_tool(() => {
    write_file("ours", "id,label,plant\na1,oak,p1\n")
    write_file("theirs", "id,label,plant\nb1,oak,p2\n")
    for command in ["init --link plant", "add ours", "-d s init --link plant", "-d s add theirs"] {
      _ = output_of(command)
    }

    other = read_file("s/ledger.json") else panic("the other split is saved")
    write_file("split/ledger.json", other)
    expect run_command(each("add ours", "add ours --dry-run", "status", "compare 1 1"))
      == disagreement("v1/train.csv")
    expect read_file("split/ledger.json") == other and read_file("split/v2/test.csv") is none
    expect output_of("list 1 train") == "id,label\nb1,oak\n"
  })
}

test "a list that was cut short is refused until it's deleted" with scenarios {
  with_january(() => {
    whole = read_file("split/v1/test.csv")
    write_file("split/v1/test.csv", "id,label\nb1,oak\n")
    expect run_command(each("add feb", "status", "compare 1 1")) == disagreement("v1/test.csv")
    remove_file("split/v1/test.csv")
    expect output_of("add feb").starts_with("Wrote the missing files of version 1\n")
    expect read_file("split/v1/test.csv") == whole
  })
}

test "the newest list is in the folder with the highest number that add wrote" with scenarios {
  with_january(() => {
    for month in 2..=10 {
      write_file("later", header + "n{month},oak,,\n")
      _ = output_of("add later")
    }

    for stray in ["v0", "v9", "v010", "v10.old"] { write_file("split/{stray}/train.csv", "x") }
    _ = output_of("status")
    remove_file("split/v10/train.csv")
    expect run_command("status") == disagreement("v9/train.csv")
  })
}

test "lists that only have the right checksum between them are refused" with scenarios {
  with_january(() => {
    write_file("split/v1/test.csv", output_of("list 1 test") + output_of("list 1 withdrawn"))
    write_file("split/v1/withdrawn.csv", "")
    expect run_command("status") == disagreement("v1/test.csv")
  })
}

// What may become of a list after it's written.
type Fate = kept | deleted | cut_short(u8) | flipped(u8) | extended | saved_with_crlf

fn Fate.apply(self, list: Str) -> List<u8>? {
  var bytes = copy list.bytes
  match self {
    :kept => {}
    :deleted => return none
    :cut_short(at) => bytes.truncate(Int(at) % list.size)
    :flipped(at) => bytes[Int(at) % list.size] ^= u8(1 << (at % 8))
    :extended => bytes.push('\n')
    :saved_with_crlf => bytes = list.replace("\n", "\r\n").into_bytes()
  }

  bytes
}

// Gives each version's copy of a list its fate, and returns the newest if that has been changed.
fn spoil(name: Str, fates: [Fate]) -> Text? {
  var changed: Text? = none
  for at, fate in fates {
    list = "v{at + 1}/{name}.csv"
    if fate.apply(output_of("list {at + 1} {name}")) is some(bytes) {
      write_file("split/{list}", bytes)
      changed = if fate is :kept { none } else { list }
    } else {
      remove_file("split/{list}")
    }
  }

  changed
}

test "a ledger is refused exactly if the newest copy of a list differs" (
  name: divide.Standing,
  fates: [Fate; 3],
  others_lost: [Bool; 3],
) with scenarios {
  set_time_limit(120s)
  with_january(() => {
    for month in ["feb", "march"] { _ = output_of("add {month}") }
    for other in divide.Standing.all.filter(other => other != name) {
      _ = spoil(other.name, others_lost.map(lost => if lost { Fate.deleted } else { Fate.kept }))
    }

    changed = spoil(name.name, fates)
    before = files_in("split")
    for command in [
      "status",
      "status 1",
      "compare 1 2",
      "screen april",
      "add april --dry-run",
      "add april",
    ] {
      outcome = run_command(command)
      if changed is some(list) {
        expect outcome == disagreement(list) and files_in("split") == before
      } else {
        expect outcome.exit_code == 0
      }
    }
  })
}
