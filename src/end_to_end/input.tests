// Files that would make a false link or hide a real one: joined files, placeholders and spellings.
import server/scenarios { run_command, write_file }
import ../dataset
import ../ledger
import ../links
import ../main {
  expect_refused, february, header, output_of, refusal, with_january, with_split, with_tool,
}

test "columns that aren't used are named" with scenarios {
  with_tool(() => {
    _ = output_of("init --link plant")
    expect output_of("add jan").contains("\nColumns that don't link records: visit\n")
  })
}

test "two files that were joined with their headers are refused" with scenarios {
  with_january(() => {
    // Read by the first header, x's plant and visit would be swapped, and it would have no links.
    write_file("both", february + "id,label,visit,plant\nx,oak,v1,p1\n")
    expect run_command("add both")
      == refusal("line 5: this is a second header; add each file by itself")
  })
}

test "a spreadsheet's failed lookups don't cost the test set" with scenarios {
  with_january(() => {
    write_file("sheet", header + "x,oak,p1,#N/A\ny,oak,p3,#N/A\nz,orchid,p5,#N/A\n")
    expect run_command("add sheet") == refusal(
      "line 2: '#N/A' would link every record whose visit is unknown; leave the cell empty"
    )
  })
}

test "another language's spreadsheet error, or an invisible cell, costs no test record"
    with scenarios {
  (cell, shown) = each(
    ("#NV", "#NV"),
    ("#N/D", "#N/D"),
    ("#N/B", "#N/B"),
    ("Err:502", "Err:502"),
    ("\u{200b}", "<U+200B>"),
  )
  with_january(() => {
    reason = "'{shown}' would link every record whose visit is unknown; leave the cell empty"
    expect_refused(header + "x1,oak,p1,{cell}\nx2,oak,p3,{cell}\n", "", "line 2: {reason}")
    write_file("new", header + "f1,oak,p6,v5\nx1,oak,p1,{cell}\n")
    expect run_command("screen new") == refusal("line 3: {reason}")
  })
}

test "a spreadsheet's error is refused even if an earlier release took it in" with scenarios {
  cell = each("#nv", "err:502", "\u{200b}")
  var old_ledger = ledger.Ledger.new(20, ["plant", "visit"])
  _ = old_ledger.append(dataset.Change {
    arrivals: [dataset.Record { id: "a", label: "oak", side: :train }],
    tags: [links.Tag { record: 0, column: "visit", value: cell }],
  })

  with_tool(() => {
    write_file("split/ledger.json", old_ledger.encode())
    write_file("new", header + "a,oak,p1,{cell}\n")
    outcome = run_command("add new")
    expect outcome.exit_code == 1 and outcome.stderr.contains("' would link every record")

    // It's no spelling of a real visit.
    write_file("new", header + "a,oak,p1,0\n")
    expect output_of("add new").contains("Version 2: ")
  })
}

const same_way = "write it the same way each time"

test "a plant whose number is respelled isn't taken for another" with scenarios {
  plant = each("12.0", "012")
  with_split(header + "a1,oak,12,\n", () => {
    reason = "the plant '{plant}' is another spelling of '12'"
    expect_refused(header + "b1,oak,{plant},\n", "", "line 2: {reason}; {same_way}")
  })
}

test "an id whose accent is typed differently isn't taken for another" with scenarios {
  (was, now) = ("\u{e9}rable1.jpg", "e\u{301}rable1.jpg")
  with_split(header + "{was},maple,,\n", () => {
    reason = "the id '{now}' is another spelling of '{was}', with an accent typed differently"
    expect_refused(header + "{now},maple,,\n", "", "line 2: {reason}; {same_way}")
  })
}

test "a Turkish visit in capitals isn't taken for another" with scenarios {
  with_split(header + "a,oak,p1,Ayd\u{131}n-1\n", () => {
    expect_refused(
      header + "x,oak,p2,AYDIN-1\n",
      "",
      "line 2: the visit 'aydin-1' is another spelling of 'ayd\u{131}n-1'; {same_way}",
    )
  })
}

test "an invisible character doesn't make another plant or picture" with scenarios {
  (row, options, reason) = each(
    ("z1,oak,p1\u{200b},v2\n", "", "the plant 'p1<U+200B>' is another spelling of 'p1'"),
    ("\u{feff}a1,oak,,\n", " --test", "the id '<U+FEFF>a1' is another spelling of 'a1'"),
  )
  with_january(() => expect_refused(header + row, options, "line 2: {reason}; {same_way}"))
}

// An earlier release took these for two visits: a is trained on, and x is tested.
const ledger_with_two_spellings = `{"stet_version":2,"test_percent":20,`
  + `"link_columns":["plant","visit"],"changes":[`
  + `{"arrivals":[{"id":"a","label":"oak","side":"train"}],"tags":[`
  + `{"record":0,"column":"plant","value":"p1"},{"record":0,"column":"visit","value":"aydın-1"}`
  + `],"corrections":[]},{"arrivals":[{"id":"x","label":"oak","side":"test"}],"tags":[`
  + `{"record":1,"column":"plant","value":"p2"},{"record":1,"column":"visit","value":"aydin-1"}`
  + `],"corrections":[]}],"checksums":[`
  + `"030c36b61448abfe6ff89290b3bcf3b7260cb18689420d80cc558d95a7c49759",`
  + `"2bf8c3ccdbfb5402e577d9c3947d2f76fb6623d26bc0675bb528c2ef204a8ed1"],"seal":"202ca15def70ffea"}`

test "two spellings in an earlier release's ledger are accepted, and link as before"
    with scenarios {
  with_tool(() => {
    write_file("split/ledger.json", ledger_with_two_spellings)
    write_file("new", header + "y1,oak,#12,AYDIN-1\ny2,oak,#13,Ayd\u{131}n-1\ny3,oak,#13,Err:5b\n")
    expect output_of("add new").ends_with(
      "Version 3: 3 train, 2 test (40.0%), 0 withdrawn\nNew records: 2 to train, 1 to test\n"
        + "Labels: 1, with 0 missing from test and 0 from train\nNo new leaks\n"
    )
    expect output_of("list 2 test") == "id,label\nx,oak\n"
    expect output_of("list 3 test") == "id,label\nx,oak\ny1,oak\n"
  })
}
