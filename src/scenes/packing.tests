// What `pack` prints, and when it takes differences from a baseline.
import server/scenarios { CommandResult, run_command, write_file }
import ../logbook { End }
import ./days { day1, day2, example_layout }
import ./tool { acknowledged, code_in, convoy_log, deliver, next_packing, with_tool }

test "packing a report twice gives the same messages, and logs them once" with scenarios {
  with_tool(() => {
    first = run_command("pack day1")
    expect first.exit_code == 0 and first.stdout.lines().size == 1
    log = convoy_log()
    expect run_command("pack", input: day1) == first
    expect convoy_log() == log
    expect log.lines().filter(line => not line.starts_with("queue "))
      == "{End.convoy.title}\n{first.stdout}".lines()
  })
}

test "a value that isn't in its field's format is packed as text, with a warning" with scenarios {
  with_tool(() => {
    report = "report 2027-01-10\n# From the cab\nfuel litres=unknown vehicle=T3\n"
      + "weather temp=-41 sky=whiteout\nurgent remark note=\"\\u221241 \\u00b0C, heater dead!\"\n"
    expect run_command("pack", input: report) == CommandResult {
      stdout: "1/1:gYEGw6HJsl0jC1C!2C2&Y%8%I41_&2%mC,_heater_dead#X;!0472unknown;!1B02-41;09DFU0E\n",
      stderr: """
        traverse: fuel litres=unknown isn't a number with 1 decimal place, so it's kept as text
        traverse: weather temp=-41 isn't a number with 1 decimal place, so it's kept as text
        traverse: report gYEGw has 3 records in 1 message, in full\n
        """,
    }
  })
}

test "rationing names what it leaves out, and exits with 3 if that's urgent" with scenarios {
  with_tool(() => {
    rationed = run_command("pack day2 -n 1")
    expect rationed.exit_code == 0 and rationed.stdout.lines().size == 1
    expect rationed.stdout.contains("Alternator_failed")
    expect rationed.stderr.contains(
      "left out: weather time=18:00 temp=-34.0 wind=18 sky=drifting\n"
    )

    long = "urgent remark note={"x".repeat(200)}"
    short_of_room = run_command("pack -n 1", input: "{day1}{long}")
    expect short_of_room.exit_code == 3 and short_of_room.stderr.contains("left out: {long}\n")
  })
}

test "a report that had no reply gets through when it's packed again" with scenarios {
  with_tool(() => {
    sent = run_command("pack day1").stdout
    (did_arrive, has_moved_on) = (each(false, true), each(false, true))
    pasted = if did_arrive { sent } else { sent.replace("noon", "moon") }
    expect run_command("unpack", input: pasted).stdout.is_empty() == not did_arrive
    if has_moved_on { _ = deliver(day2) }
    _ = deliver(day1)
  })
}

// ## The baseline

test "differences start once base has acknowledged a report, and are shorter" with scenarios {
  with_tool(() => {
    _ = run_command("unpack", input: run_command("pack day1").stdout)
    expect next_packing() == "in full"

    first = deliver(day1)
    expect next_packing() == "as differences from {code_in(first)}"
    expect next_packing("--full") == "in full"
    expect deliver(day2).size + 50 < run_command("pack day2 --full").stdout.size
  })
}

test "a late reply doesn't change the baseline" with scenarios {
  with_tool(() => {
    (first, second) = (deliver(day1), deliver(day2))
    _ = run_command("reply", input: "{each("ACK", "FULL")} {code_in(first)}")
    expect next_packing() == "as differences from {code_in(second)}"
  })
}

test "an old ACK doesn't bring back a baseline that base has since lost" with scenarios {
  with_tool(() => {
    first = deliver(day1)
    second = run_command("pack day2").stdout
    _ = run_command("reply", input: run_command("unpack --log new.log", input: second).stdout)
    _ = run_command("reply", input: "ACK {code_in(first)}")
    expect next_packing() == "in full"
  })
}

test "a base without the baseline asks for a full report, and doesn't use a similar one"
    with scenarios {
  with_tool(() => {
    first = deliver(day1)
    second = run_command("pack day2").stdout
    similar = run_command("pack --log other.log", input: day1.replace("812.5", "812.6")).stdout
    _ = run_command("unpack --log new.log", input: similar)

    received = run_command("unpack --log new.log", input: second)
    expect received.exit_code == 3
    expect received.stdout == "# Send this to the convoy:\nFULL {code_in(second)}\n"
    expect run_command("reply", input: received.stdout).exit_code == 3
    expect next_packing() == "in full"

    // The messages were kept, so they can be read if their baseline turns up.
    expect run_command("unpack --log new.log", input: first).stdout
      == "{acknowledged(day1, first).stdout}\n{acknowledged(day2, second).stdout}"
  })
}

test "the first report after a change of layout is sent in full" with scenarios {
  with_tool(() => {
    _ = deliver(day1)
    write_file("layout.txt", example_layout.replace("T1 T2", "T0 T1 T2"))
    expect next_packing() == "in full"
    _ = deliver(day2)
  })
}
