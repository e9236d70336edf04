// An ACK that gives a date in place of a code.
import server/scenarios { CommandResult, run_command }
import ../samples { passed_over }
import ./days { day1, day2, day2_rationed_differences, day3, day3_catching_up, sastrugi }
import ./tool {
  acknowledge, await_reply, base_has_day1, code_in, convoy_log, deliver, expect_ignored,
  make_log_old, next_packing, no_reply, not_logged, stray_on_line, unclear, with_tool,
}

test "an ACK by date sets the baseline, and ends the wait of what that date's messages carried"
    with scenarios {
  with_tool(() => {
    _ = run_command("pack day1")
    expect run_command("reply", input: "  ACK 2027-01-07 by radio\n")
      == CommandResult { stderr: base_has_day1 }
    expect run_command("pack day2 -n 1").stdout == day2_rationed_differences
    late = run_command("pack --catch-up", input: day3).stdout
    expect late == day3_catching_up

    // The remark is of the eighth, but it went with the ninth.
    pasted = "ACK 2027-01-08\nACK 2027-01-10\nNo ACK 2027-01-09 yet\nNEED CALgj 1\n"
    expect run_command("reply", input: pasted) == CommandResult {
      exit_code: 3,
      stdout: late,
      stderr: "traverse: base has report uRZZe of 2027-01-08\n"
        + "traverse: line 2: {not_logged("2027-01-10")}\n"
        + "traverse: {stray_on_line(3, "2027-01-09")}",
    }

    expect run_command("queue") == CommandResult { stdout: "report 2027-01-08\nroutine {sastrugi}" }
    expect run_command("reply", input: "ACK 2027-01-09\n")
      == CommandResult { stderr: "traverse: base has report CALgj of 2027-01-09\n" }
    expect run_command("queue") == CommandResult {}
  })
}

test "a late ACK by date doesn't change the baseline" with scenarios {
  with_tool(() => {
    (_, second) = (deliver(day1), deliver(day2))
    expect run_command("reply", input: "ACK 2027-01-07") == CommandResult { stderr: base_has_day1 }
    expect next_packing() == "as differences from {code_in(second)}"
  })
}

test "an ACK by date is followed after packing the same messages again, or in an old log"
    with scenarios {
  with_tool(() => {
    for _ in 0..2 { _ = run_command("pack day1") }
    if each(false, true) { make_log_old() }
    expect run_command("reply", input: "ACK 2027-01-07") == CommandResult { stderr: base_has_day1 }
    expect next_packing() == "as differences from nuSVX"
  })
}

// ## When it isn't followed

test "an ACK of a date with no report changes nothing" with scenarios {
  with_tool(() => {
    _ = run_command("pack day2 -n 1")
    date = each("2027-01-07", "2027-01-09", "2026-01-08", "0000-01-01", "9999-12-31")
    expect_ignored("ACK {date}", not_logged(date))
  })
}

test "an ACK of a date that can't be read changes nothing, and its warning quotes it"
    with scenarios {
  with_tool(() => {
    _ = run_command("pack day1")
    day = each("2027-01-07.", "2027-01-070", "2027-1-7", "2027-02-30")
    expect_ignored(
      "ACK {day} by radio",
      "ignored a reply that's damaged, since '{day}' isn't a date as a report writes it",
    )

    expect_ignored("ACK 2027-", "ignored a reply that's damaged, or for another convoy")
  })
}

test "an ACK by date isn't followed if base could have either of two packings" with scenarios {
  with_tool(() => {
    _ = deliver(day1)
    first = run_command("pack day2 -n 1").stdout
    earlier_reply = each("", "ACK", "FULL")
    _ = run_command("reply", input: "{earlier_reply} {code_in(first)}")
    (options, report) = each(("", day2), ("--full -n 1", day2), ("", day2.replace("801", "810")))
    second = run_command("pack {options}", input: report).stdout
    expect_ignored("ACK 2027-01-08", unclear("2027-01-08", first, second))
    acknowledge(second)
  })
}

test "NEED and FULL don't take a date" with scenarios {
  with_tool(() => {
    _ = deliver(day1)
    expect_ignored(
      each("NEED 2027-01-07 1", "FULL 2027-01-07"),
      "ignored a reply that's damaged, or for another convoy",
    )
  })
}

// ## Stray ones

test "a stray ACK by date gets a warning with its date, and isn't followed" with scenarios {
  with_tool(() => {
    _ = await_reply()
    if each(false, true) { _ = run_command("pack day2 --full") }
    log = convoy_log()
    stray = each("No ACK 2027-01-08 yet", "Ack 2027-01-08", "Base:\"ACK  2027-01-08\".")
    expect run_command("reply", input: stray)
      == CommandResult { exit_code: 1, stderr: "{no_reply}{stray_on_line(1, "2027-01-08")}" }
    word = stray.words().first_where(word => word.starts_with("2027")) else panic("it has a date")
    expect run_command("reply", input: "ACK 2027-01-07 {stray}") == CommandResult {
      exit_code: 3,
      stderr: "{base_has_day1}traverse: {passed_over(1, word)}\ntraverse: {stray_on_line(1, "2027-01-08")}",
    }

    expect convoy_log() == log
  })
}

test "a date in a record, or in chat that's no ACK of a logged report, gets no warning"
    with scenarios {
  with_tool(() => {
    _ = await_reply()
    chat = each(
      "remark note=\"We had ACK 2027-01-08 twice\"",
      "We NEED 2027-01-08 in FULL 2027-01-08",
      "No ACK 2027-01-09 yet",
    )

    expect run_command("reply", input: "ACK 2027-01-07\n{chat}")
      == CommandResult { stderr: base_has_day1 }
  })
}
