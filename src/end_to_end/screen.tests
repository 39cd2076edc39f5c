// What `screen` keeps, holds back and refuses.
import server/scenarios { CommandResult, read_file, remove_file, run_command, write_file }
import ../main { files_in, header, january, output_of, with_january, with_tool }

fn screening_report(spared: Int, remaining: Int, kept: Int, chains: [Str]) -> Text {
  "Test records spared: {spared}\nNew leaks that remain: {remaining}\nRecords kept: {kept}\n"
    + "Records held back: {chains.size}\n"
    + chains.map(chain => "  {chain}\n").join("")
}

// Screens a text with and without --held, and expects that to change nothing.
fn expect_screened(text: Str, options: Str, kept: Str, held: Str, report: Str) {
  write_file("new", text)
  before = files_in("split")
  expect run_command("screen new{options}") == CommandResult { stdout: kept, stderr: report }
  expect run_command("screen new{options} --held") == CommandResult { stdout: held, stderr: report }
  expect files_in("split") == before
}

test "screen holds back a revisit, and add still takes it in" with scenarios {
  with_january(() => {
    chain = "b1 -[visit=v2]- e1 -[plant=p2]- a3"
    (kept, held) = ("f1,oak,p6,v5\n", "e1,oak,p2,v2\n")
    report = screening_report(1, 0, 1, [chain])
    expect_screened(header + held + kept, "", header + kept, header + held, report)
    expect output_of("add new")
      == "Version 2: 6 train, 2 test (25.0%), 1 withdrawn\nNew records: 1 to train, 1 to test\n"
        + "Labels: 2, with 0 missing from test and 0 from train\n"
        + "New leaks: 1 test record withdrawn\n  {chain}\n"
  })
}

test "screen keeps an export's columns and cells" with scenarios {
  with_january(() => {
    names = "Visit,ID,path,Plant,Label"
    expect_screened(
      "\u{feff}{names}\r\nv5,e1,\"img/e1.jpg\",P3,oak\r\nv6,e4,\"img/e4, left.jpg\",p3,oak\r\n"
        + "V5,e3,\"img/e3.jpg\",p6,oak\r\n,,,,\r\nv5,e2,img/e2.jpg,P2,oak\r\n",
      "",
      "{names}\nv6,e4,\"img/e4, left.jpg\",p3,oak\nV5,e3,img/e3.jpg,p6,oak\nv5,e2,img/e2.jpg,P2,oak\n",
      "{names}\nv5,e1,img/e1.jpg,P3,oak\n",
      screening_report(1, 0, 3, ["b1 -[plant=p3]- e1 -[visit=v5]- e2 -[plant=p2]- a3"]),
    )
  })
}

test "screen judges a record on all its rows, and holds it back whole" with scenarios {
  with_january(() => {
    (first, last) = ("g1,oak,p7,v7\n", "g1,oak,p3,v7\n")
    kept = "g2,oak,p7,v8\ng3,oak,p2,v8\ng4,orchid,p5,v7\n"
    chain = "b1 -[plant=p3]- g1 -[plant=p7]- g2 -[visit=v8]- g3 -[plant=p2]- a3"
    report = screening_report(2, 0, 3, [chain])
    expect_screened(header + first + kept + last, "", header + kept, header + first + last, report)
  })
}

test "screen keeps a known record, and the leak that it shows" with scenarios {
  with_january(() => {
    expect_screened(
      header + "h1,oak,p3,v1\nh2,orchid,p5,v2\nb1,oak,p2,v2\n",
      "",
      header + "h1,oak,p3,v1\nb1,oak,p2,v2\n",
      header + "h2,orchid,p5,v2\n",
      screening_report(1, 1, 2, ["d1 -[plant=p5]- h2 -[visit=v2]- b1 -[plant=p2]- a3"]),
    )
  })
}

test "screen takes a new link column and corrected labels" with scenarios {
  with_january(() => {
    names = "id,label,plant,visit,hash\n"
    known = "a1,oak,p1,v1,h1\na2,oak,p1,v1,h2\na3,beech,p2,v1,h3\nb1,oak,p3,v2,h4\n"
      + "c1,orchid,p4,v3,h5\nc2,orchid,p4,v3,h6\nd1,orchid,p5,v4,h7\n"
    (held, kept) = ("k1,oak,,v1,h4\n", "k2,orchid,,v9,h7\n")
    report = screening_report(1, 0, 8, ["b1 -[hash=h4]- k1 -[visit=v1]- a1"])
    options = " --link hash --relabel"
    expect_screened(
      names + known + held + kept,
      options,
      names + known + kept,
      names + held,
      report,
    )
  })
}

test "screen prints the header if there are no rows, and needs no version" with scenarios {
  with_tool(() => {
    _ = output_of("init --link plant --link visit")
    expect_screened(header, "", header, header, screening_report(0, 0, 0, []))
    expect_screened(january, "", january, header, screening_report(0, 0, 7, []))
  })
}

test "screen prints every chain, and none can drive the terminal" with scenarios {
  with_january(() => {
    rows = header + List.filled_by(12, at => "\"\u{1b}[1m\n{at + 10}\",oak,p2,v2\n").join("")
    chains =
      List.filled_by(12, at => "b1 -[visit=v2]- \u{fffd}[1m\u{fffd}{at + 10} -[plant=p2]- a3")
    report = screening_report(1, 0, 0, chains.map(chain => chain[..]))
    expect_screened(rows, "", header, rows, report)
  })
}

test "screen doesn't write a version's missing files" with scenarios {
  with_january(() => {
    remove_file("split/v1/leaks.csv")
    expect_screened(january, "", january, header, screening_report(0, 0, 7, []))
  })
}

fn expect_refused_as_dry_run(arguments: Str, reason: Str) {
  refused = run_command("add {arguments} --dry-run")
  expect (refused.exit_code, refused.stdout) == (1, "") and refused.stderr.contains(reason)
  for held in ["", " --held"] { expect run_command("screen {arguments}{held}") == refused }
}

test "screen refuses the files that a dry run does, even for a held-back row" with scenarios {
  with_january(() => {
    for (rows, reason) in [
      ("e1,oak,NA,v2\n", "line 4: 'NA' would link"),
      ("e1,elm,,\n", "line 4: e1 is labeled 'elm' here"),
      ("e1,oak,1,\ne1,oak,01,\n", "another spelling"),
      ("e1,oak\n", "line 4: "),
      ("a1,elm,,\n", "use --relabel"),
      ("id,label,plant,visit\n", "second header"),
    ] {
      write_file("new", header + "f1,oak,p6,v5\ne1,oak,p2,v2\n{rows}")
      expect_refused_as_dry_run("new", reason)
    }

    write_file("new", "id,label,plant,visit,hash\ne1,oak,p2,v2,\n")
    expect_refused_as_dry_run("new --link hash", "missing 7 records")
    expect_refused_as_dry_run("feb --link hash", "no column called 'hash'")
    expect_refused_as_dry_run("none", "no such file")
  })
}

test "screen refuses the splits that a dry run does" with scenarios {
  with_january(() => {
    expect_refused_as_dry_run("feb -d x", "no split in x")
    expect_refused_as_dry_run("feb -d jan", "folder")
    write_file("split/v7/train.csv", "id,label\n")
    expect_refused_as_dry_run("feb", "older than the folder v7")
    saved = read_file("split/ledger.json") else panic("January is saved")
    write_file("split/ledger.json", saved.replace(`"value":"p2"`, `"value":"p9"`))
    expect_refused_as_dry_run("feb", "changed since it was saved")
  })
}

test "screen refuses an unsealed ledger's earlier damage when a dry run does" with scenarios {
  with_january(() => {
    _ = output_of("add feb")
    saved = read_file("split/ledger.json") else panic("February is saved")
    unsealed = saved.replace(`"stet_version":2,`, "").cut_text(`,"seal"`).0 + "}"
    write_file("split/ledger.json", unsealed.replace(`"checksums":["`, `"checksums":["0`))
    expect_refused_as_dry_run("feb", "version 1 don't match")
  })
}
