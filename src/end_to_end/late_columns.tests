// Linking by another column, with `add --link`.
import server/scenarios { run_command, write_file }
import ../main {
  expect_refused, header, january_with_hash, output_of, refusal, with_january, with_split,
  with_tool,
}

test "a link column that's added later finds leaks, and is needed from then on" with scenarios {
  with_january(() => {
    write_file("hashes", january_with_hash("ff00", "FF00"))
    expect output_of("add hashes --link hash").contains("\n  d1 -[hash=ff00]- c1\n")
    expect output_of("list 1 withdrawn") == "id,label\n"
    expect run_command("add feb") == refusal("there's no column called 'hash'")
  })
}

test "a new link column is refused without the old records" with scenarios {
  with_split(header + "a1,oak,p1,\na2,oak,p1,\n", () => {
    expect_refused(
      "id,label,plant,visit,hash\nb1,oak,p2,,h1\n",
      " --link hash",
      "a new link column needs a row for every known record, but the file is missing 2 records, "
        + "starting with a1",
    )
  })
}

test "a new link column is accepted with every record, and links the new ones to them"
    with scenarios {
  with_tool(() => {
    write_file("first", "id,label,plant\na1,oak,p1\na2,oak,p1\n")
    write_file("all", "id,label,plant,hash\na1,oak,p1,h1\na2,oak,p1,\nb1,oak,p2,h1\n")
    _ = output_of("init --link plant")
    _ = output_of("add first")
    expect output_of("add all --link hash")
      == "Version 2: 3 train, 0 test, 0 withdrawn\nNew records: 1 to train, 0 to test\n"
        + "New link values on known records: 1\n"
        + "Labels: 1, with 1 missing from test and 0 from train\nNo new leaks\n"
  })
}

test "a new link column needs withdrawn records too, and one in use needs none" with scenarios {
  with_january(() => {
    _ = output_of("add feb")
    write_file(
      "hashes",
      january_with_hash("", "").replace("b1,oak,,,\n", "e1,oak,,,\nf1,oak,,,\ng1,fern,,,\n"),
    )
    expect run_command("add hashes --link plant --link hash").stderr
      .ends_with("missing 1 record, starting with b1\n")
    expect output_of("add april --link Plant").starts_with("Version 3: ")
  })
}

test "a link column is saved even if nothing else is new" with scenarios {
  with_january(() => {
    write_file("hashes", january_with_hash("", ""))
    expect output_of("add hashes --link hash").starts_with("Version 2: ")
    expect output_of("add hashes --link Hash") == "Nothing is new, so no version was made.\n"
    write_file("hashes", "id,label,plant,visit,hash\nc1,orchid,,,ff00\nd1,orchid,,,ff00\n")
    expect output_of("add hashes").contains("\n  d1 -[hash=ff00]- c1\n")
  })
}
