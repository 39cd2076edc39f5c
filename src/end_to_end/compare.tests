// Which test records `compare` finds fair to two releases.
import server/scenarios { CommandResult, run_command, write_file }
import ../main { b2, header, january, output_of, refusal, with_january, with_split }

test "two versions are compared on what's unseen by both" with scenarios {
  with_split(january + b2, () => {
    _ = output_of("add feb")
    expect run_command(each("compare 1 2", "compare 2 1")) == CommandResult {
      stdout: "id,label\nd1,orchid\n",
      stderr: "As of version 2\nFair to compare on: 1\nLeft out as on only one test list: 3\n"
        + "Left out as since linked to their training: 0\n",
    }

    expect run_command("compare 1 3") == refusal("there's no version 3: the split has 2 versions")
    expect run_command("compare 1 2 --as-of 1")
      == refusal("--as-of can't be before either of the versions")
  })
}

test "a leak that's found after both versions counts against them" with scenarios {
  with_january(() => {
    _ = output_of("add feb")
    _ = output_of("add march")
    outcome = run_command("compare 1 2")
    expect outcome.stdout == "id,label\n" and outcome.stderr.ends_with("their training: 1\n")
    expect run_command("compare 1 2 --as-of 2").stdout == "id,label\nd1,orchid\n"
  })
}

test "a link to training that neither version had doesn't count against them" with scenarios {
  with_split(january + b2, () => {
    write_file("later", header + "g1,fern,p7,v7\n")
    _ = output_of("add later")
    write_file("later", header + "h1,fern,p7,v4\n")
    _ = output_of("add later")
    expect output_of("list 3 withdrawn") == "id,label\nd1,orchid\n"
    expect run_command("compare 1 1").stdout == "id,label\nb1,oak\nb2,oak\nd1,orchid\n"
    expect run_command("compare 1 2").stdout == "id,label\nb1,oak\nb2,oak\n"
  })
}

test "a label that only one version was trained on is pointed out" with scenarios {
  with_january(() => {
    write_file("later", header + "h1,moss,p8,v4\n")
    expect output_of("add later").contains("Labels: 3, with 0 missing from test and 1 from train\n")
    write_file("later", header + "h2,moss,p9,v9\n")
    _ = output_of("add later")
    expect run_command("compare 2 3").stderr.ends_with("only one was trained on: 1\n")
  })
}
