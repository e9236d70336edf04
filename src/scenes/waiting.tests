// How the records that a ration leaves out begin to wait, and stop.
import server/scenarios { CommandResult, run_command, write_file }
import ./days {
  day0, day0_waiting, day2, day2_rationed, day2_waiting, example_layout, flagged, sastrugi, stuck,
  tensioner,
}
import ./tool { acknowledge, code_in, deliver, refused, set_limit, waiting, with_tool }

fn set_weather(priority: Str) {
  write_file("layout.txt", example_layout.replace("weather routine", "weather {priority}"))
}

test "what a ration leaves out waits, with the oldest date first, and only once" with scenarios {
  with_tool(() => {
    expect run_command("queue") == CommandResult {}
    expect not run_command("pack day1").stderr.contains("waiting")

    later = run_command("pack day2 -n 1")
    expect later.exit_code == 0 and later.stderr.ends_with("traverse: 3 records are waiting\n")
    expect later.stdout == day2_rationed
    expect run_command("queue") == CommandResult { stdout: day2_waiting }

    earlier = run_command("pack -n 1", input: day0)
    expect earlier.exit_code == 3 and earlier.stderr.ends_with(" 7 records are waiting\n")
    expect earlier.stdout == "1/1:N4Rpy6HJsl0jC00!10pZ2gyah1tvXo2ry4tz9bUMJu\n"

    again = run_command("pack {each("", "-n 1")}", input: day0.replace("fuel ", "important fuel  "))
    expect again.stderr.ends_with(" 7 records are waiting\n")
    expect run_command("queue")
      == CommandResult { exit_code: 3, stdout: day0_waiting + day2_waiting }
  })
}

test "reports of one date wait apart, in the order in which they were first packed" with scenarios {
  with_tool(() => {
    _ = run_command("pack day2")
    _ = run_command("pack -n 1", input: day2.replace("20 km", "30 km"))
    _ = run_command("pack day2 -n 1")
    expect waiting() == day2_waiting + day2_waiting.replace("20 km", "30 km")
  })
}

test "a pack that's refused queues nothing, and still says what's waiting" with scenarios {
  with_tool(() => {
    _ = run_command("pack day2 -n 1")
    expect run_command("pack -n 1", input: "report 2027-01-06\n{stuck}") == refused(
      1,
      "no urgent record fits in the ration, so nothing was packed\n3 records are waiting",
    )
    expect waiting() == day2_waiting
  })
}

test "a record keeps its priority and its values through a change of layout" with scenarios {
  with_tool(() => {
    _ = run_command("pack day2 -n 1")
    changed = example_layout
      .replace("fault important", "fault routine")
      .replace("temp      number 1\n  wind      number", "wind text\n  temp number 2")
    write_file("layout.txt", changed)
    reordered = day2_waiting.replace("temp=-34.0 wind=18", "wind=18 temp=-34.0")
    expect waiting() == reordered
    _ = run_command("pack day2 -n 1")
    expect waiting() == reordered

    write_file("layout.txt", "limit 160\nrecord remark urgent\nnote text")
    expect run_command("queue") == CommandResult { stdout: day2_waiting }
  })
}

// ## Ending a wait

test "a record waits until there's a proper ACK of messages that carried it" with scenarios {
  with_tool(() => {
    rationed = run_command("pack day2 -n 1").stdout
    whole = run_command("pack day2").stdout
    code = code_in(whole)
    _ = run_command("reply", input: "NEED {code} 1-2\nFULL {code}\nNo ACK {code}\nACK {code}.")
    acknowledge(rationed)
    acknowledge(run_command("pack", input: "{day2}{flagged}").stdout)
    acknowledge(run_command("pack", input: day2.replace("01-08", "01-09")).stdout)
    expect waiting() == day2_waiting

    // It counts however late it comes, and whatever the layout is by then.
    write_file("layout.txt", each(example_layout, "limit 160\nrecord camp routine"))
    acknowledge(whole)
    expect run_command("queue") == CommandResult {}
  })
}

test "a record that base has acknowledged never waits again" with scenarios {
  with_tool(() => {
    if each(false, true) { _ = run_command("pack day2 -n 1") }
    sent = deliver(day2)
    _ = run_command("reply", input: "FULL {code_in(sent)}")
    again = run_command("pack day2 -n 1")
    expect again.stderr.contains("left out: {sastrugi}") and not again.stderr.contains("waiting")
    expect waiting() == ""
  })
}

test "messages that two reports share are acknowledged for both" with scenarios {
  with_tool(() => {
    corrected = day2.replace("20 km", "30 km")
    sent = run_command("pack day2 -n 1").stdout
    expect run_command("pack -n 1", input: corrected).stdout == sent
    set_limit(90)
    for report in [day2, corrected[..]] { _ = run_command("pack -n 1", input: report) }
    expect waiting().count("fuel") == 6
    acknowledge(sent)
    expect waiting() == day2_waiting + day2_waiting.replace("20 km", "30 km")
  })
}

test "dropping gives up one date's records, and repacking queues them again" with scenarios {
  with_tool(() => {
    _ = run_command("pack day2 -n 1")
    _ = run_command("pack -n 1", input: day0)
    expect run_command("queue --drop 2027-01-06") == CommandResult { stdout: day0_waiting }
    expect run_command("queue --drop 2027-01-06")
      == refused(1, "no record of 2027-01-06 is waiting")
    expect run_command("queue --drop 2027-02-30").exit_code == 2
    expect run_command("queue") == CommandResult { stdout: day2_waiting }

    _ = run_command("pack -n 1", input: day0)
    _ = run_command("pack -n 1", input: day2.replace("20 km", "30 km"))
    expect run_command("queue --drop 2027-01-08")
      == CommandResult { stdout: day2_waiting + day2_waiting.replace("20 km", "30 km") }
    expect waiting() == day0_waiting
  })
}

// ## A report and its correction

test "a report stays apart from its correction when the layout comes to agree with that"
    with scenarios {
  with_tool(() => {
    fixed = day2.replace("\nweather", "\n# Corrected\n\n  urgent\tweather")
    _ = run_command("pack day2 -n 1")
    _ = run_command("pack", input: fixed)
    set_weather("urgent")
    _ = run_command("pack day2 -n 1")
    acknowledge(run_command("pack", input: fixed).stdout)
    expect waiting() == day2_waiting
  })
}

test "a correction of a priority stays its own report when the layout comes to agree with it"
    with scenarios {
  with_tool(() => {
    fixed = day2.replace("\nweather", "\nurgent weather")
    both = "report 2027-01-08\nimportant {tensioner}routine {sastrugi}"
    _ = run_command("pack day2")
    sent = run_command("pack -n 1", input: fixed).stdout
    expect waiting() == both

    set_weather("urgent")
    again = run_command("pack -n 1", input: fixed)
    expect again.stdout == sent and again.stderr.ends_with(" 2 records are waiting\n")
    expect waiting() == both
    acknowledge(run_command("pack", input: fixed).stdout)
    expect waiting() == ""
  })
}
