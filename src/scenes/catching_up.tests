// Sending waiting records late, with `pack --catch-up`.
import server/scenarios { CommandResult, run_command, write_file }
import ./days {
  day0, day1, day1_in_full, day2_first_half, day2_second_half, day2_waiting, day3, day3_catching_up,
  drifting, example_layout, flagged, more_to_come, sastrugi, stuck, tensioner, that_is_all,
}
import ./tool { acknowledge, acknowledged, code_in, deliver, set_limit, waiting, with_tool }

test "a late record goes with the next report, and base prints it under its own date"
    with scenarios {
  with_tool(() => {
    _ = deliver(day1)
    _ = run_command("pack day2 -n 1")
    sent = run_command("pack --catch-up", input: day3)
    expect sent.exit_code == 0 and sent.stdout.lines().size == 1
    expect sent.stderr == """
      traverse: report {code_in(sent.stdout)} has 1 record and 1 late record in 1 message, as differences from nuSVX
      traverse: 1 record is waiting\n
      """

    received = run_command("unpack", input: sent.stdout)
    expect received == acknowledged("{day3}report 2027-01-08\n{sastrugi}{that_is_all}", sent.stdout)
    expect waiting() == "report 2027-01-08\nroutine {sastrugi}"
    expect run_command("reply", input: received.stdout).exit_code == 0
    expect waiting() == ""
  })
}

test "a report's own waiting records are never late ones" with scenarios {
  with_tool(() => {
    _ = run_command("pack day2 -n 1")
    sent = run_command("pack day2 -n 2 --catch-up")
    expect sent.exit_code == 0
    expect sent.stdout == day2_first_half + day2_second_half
    expect run_command("queue") == CommandResult { stdout: day2_waiting }
    acknowledge(sent.stdout)
    expect run_command("queue") == CommandResult {}
  })
}

test "without the option, what's waiting changes no message or exit code" with scenarios {
  with_tool(() => {
    before = run_command("pack day1")
    _ = run_command("pack -n 1", input: day0)
    expect run_command("pack day1")
      == CommandResult { ..before, stderr: "{before.stderr}traverse: 4 records are waiting\n" }
  })
}

test "a late urgent record that doesn't fit holds back less urgent ones" with scenarios {
  with_tool(() => {
    _ = run_command("pack -n 1", input: day0)
    (extra, rationed) =
      each(("", ""), (flagged, "# Rationed: at least one routine record was left out.\n"))
    sent = run_command("pack --catch-up -n 1", input: "{day3}{extra}")
    expect sent.exit_code == 3
    expect sent.stderr.contains("left out an urgent record of 2027-01-06: {stuck}")
    expect run_command("unpack", input: sent.stdout)
      == acknowledged("{day3}{rationed}", sent.stdout)
  })
}

test "a waiting record that the layout can't read stays, and holds nothing back" with scenarios {
  with_tool(() => {
    _ = run_command("pack day2 -n 1")
    changed = example_layout.replace("record fault", "record damage").replace("clear cloudy", "")
    write_file("layout.txt", changed.replace("temp      number 1", "temp number"))
    expect run_command("pack", input: day3).exit_code == 0
    sent = run_command("pack --catch-up -n 1", input: day3)
    expect sent.exit_code == 3
    expect sent.stderr.contains("can't read a waiting record of 2027-01-08: important {tensioner}")
    expect run_command("unpack", input: sent.stdout)
      == acknowledged("{day3}report 2027-01-08\n{drifting}{sastrugi}{more_to_come}", sent.stdout)
    acknowledge(sent.stdout)
    expect waiting() == "report 2027-01-08\nimportant {tensioner}"
  })
}

test "a repeated ACK of one late record isn't taken for its equal's" with scenarios {
  with_tool(() => {
    set_limit(32)
    for altitude in 1..=2 {
      _ = run_command(
        "pack -n 1",
        input: "report 2027-01-08\nposition altitude={altitude}\n{sastrugi}{sastrugi}",
      )
    }

    set_limit(160)
    var sent = List<Text>()
    for left in reverse 1..=4 {
      latest = run_command("pack --catch-up --full -n 1", input: day3).stdout
      for earlier in sent { acknowledge(earlier) }
      expect waiting().count(sastrugi) == left
      acknowledge(latest)
      sent.push(latest)
    }

    expect waiting() == ""
  })
}

// ## What base is told

test "there's more to come while the ration leaves out any of a report's records" with scenarios {
  with_tool(() => {
    _ = run_command("pack day2 -n 1")
    sent = run_command("pack --catch-up -n 1", input: day3).stdout
    expect run_command("unpack", input: sent)
      == acknowledged("{day3}report 2027-01-08\n{tensioner}{drifting}{more_to_come}", sent)
    acknowledge(sent)
    expect waiting() == "report 2027-01-08\nroutine {sastrugi}"
  })
}

test "there's more to come until every message has arrived" with scenarios {
  with_tool(() => {
    _ = run_command("pack day2 -n 1")
    sent = run_command("pack --catch-up", input: day3).stdout
    request = run_command("unpack", input: sent.lines()[0]).stdout
    expect request
      == "{day3}# Incomplete: 1 of 2 messages arrived.\n"
        + "report 2027-01-08\n{tensioner}{drifting}{more_to_come}"
        + "# Send this to the convoy:\nNEED {code_in(sent)} 2\n"
    expect run_command("unpack", input: run_command("reply", input: request).stdout)
      == acknowledged("{day3}report 2027-01-08\n{tensioner}{drifting}{sastrugi}{that_is_all}", sent)
  })
}

test "late records that came before their baseline are printed once it arrives" with scenarios {
  with_tool(() => {
    expect run_command("unpack", input: day3_catching_up) == CommandResult {
      exit_code: 3,
      stdout: "# Send this to the convoy:\nFULL CALgj\n",
      stderr: "traverse: report CALgj of 2027-01-09 can't be read without an earlier report that "
        + "this log lacks\n",
    }

    late = acknowledged("{day3}report 2027-01-08\n{sastrugi}{that_is_all}", day3_catching_up)
    expect run_command("unpack", input: day1_in_full)
      == CommandResult { stdout: "{acknowledged(day1, day1_in_full).stdout}\n{late.stdout}" }
  })
}
