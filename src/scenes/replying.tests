// What `reply` follows in a paste, and what it only warns of.
import server/scenarios { CommandResult, read_file, run_command, write_file }
import ../samples { passed_over }
import ./tool {
  acknowledged, await_reply, base_has_day1, code_in, convoy_log, next_packing, no_reply, set_limit,
  stray_on_line, warned, with_tool,
}

test "the convoy repeats just the parts that base asks for, once each" with scenarios {
  with_tool(() => {
    set_limit(90)
    sent = run_command("pack day2").stdout
    [first, second, third, fourth] = sent.lines() else panic("it takes four messages")
    request = run_command("unpack", input: second).stdout
    expect request.ends_with("\nNEED {code_in(sent)} 1,3-4\n")
    expect run_command("reply", input: request.repeat(2))
      == CommandResult { stdout: "{first}\n{third}\n{fourth}\n" }
  })
}

test "a reply that can't be followed sends nothing" with scenarios {
  with_tool(() => {
    code = code_in(run_command("pack day2").stdout)
    expect run_command("reply", input: "we can't ACK {code}")
      == CommandResult { exit_code: 1, stderr: "{no_reply}{stray_on_line(1, code)}" }
    expect run_command("reply", input: "we can't ACK it")
      == CommandResult { exit_code: 1, stderr: no_reply }
    expect run_command("reply", input: "ACK 00000")
      == warned("line 1: ignored a reply that's damaged, or for another convoy")
    expect next_packing() == "in full"

    reason = "those parts of report {code} of 2027-01-08 aren't in the log or are over the limit"
    expect run_command("reply", input: "NEED {code} 2-999999999")
      == warned("{reason}, so pack it again")
    set_limit(159)
    expect run_command("reply", input: "NEED {code} 1") == warned("{reason}, so pack it again")
  })
}

test "a record called NEED asks for nothing, though it's in base's output" with scenarios {
  with_tool(() => {
    write_file("layout.txt", "limit 60\nrecord NEED urgent\n  item text")
    report = "report 2027-01-08\nNEED item=\"{"spare track links, ".repeat(4)}\"\n"
    sent = run_command("pack --log ours", input: report).stdout
    received = run_command("unpack", input: sent)
    expect received == acknowledged(report, sent)
    expect run_command("reply --log ours", input: received.stdout)
      == CommandResult { stderr: "traverse: base has report {code_in(sent)} of 2027-01-08\n" }
    expect next_packing("--log ours") == "as differences from {code_in(sent)}"
  })
}

// ## Stray replies

test "a stray reply gets a warning, sends nothing and changes no baseline" with scenarios {
  with_tool(() => {
    _ = await_reply()
    log = read_file("convoy.log")
    pasted = each(
      "ACK nuSVX\n18:02 NEED Kcuz1 2\n",
      "ACK nuSVX NEED Kcuz1 2\n",
      "ACK nuSVX\nBase: FULL Kcuz1\n",
      "ACK nuSVX\nNeed Kcuz1 2\n",
      "ACK nuSVX\nBase:\"FULL  Kcuz1\".\n",
    )

    later = if pasted.lines().size == 1 { "traverse: {passed_over(1, "Kcuz1")}\n" } else { "" }
    expect run_command("reply", input: pasted) == CommandResult {
      exit_code: 3,
      stderr: "{base_has_day1}{later}traverse: {stray_on_line(pasted.lines().size)}",
    }

    expect read_file("convoy.log") == log
  })
}

test "a proper reply is followed beside a stray one, even one that repeats it" with scenarios {
  with_tool(() => {
    _ = await_reply()
    stray = each("No ACK Kcuz1 until that comes", "> NEED Kcuz1 2")
    expect run_command("reply", input: "NEED Kcuz1 2\n{stray}\n") == CommandResult {
      exit_code: 3,
      stdout: "2/2:Kcuz1nuSVX0jC0k0_km._Everyone_is_well.;a10pK\n",
      stderr: "traverse: {stray_on_line(2)}",
    }

    next = """
      report 2027-01-09
      position time=18:00 lat=-73.0112 lon=129.8840 altitude=2990 km=811.0
      fuel vehicle=T1 litres=795.5 hours=4231.0
      """
    expect run_command("pack", input: next).stdout
      == "1/1:GWGKynuSVX0jC0+!0F0uxTkWx1pHdy3!1J0sAzCfbAbT\n"
  })
}

test "a paste whose only reply is stray is refused, and that one is pointed out" with scenarios {
  with_tool(() => {
    _ = await_reply()
    expect run_command("reply", input: "18:02 NEED Kcuz1 2\n")
      == CommandResult { exit_code: 1, stderr: "{no_reply}{stray_on_line(1)}" }
  })
}

test "a record, other chat and a quoted message get no warning" with scenarios {
  with_tool(() => {
    sent = await_reply()
    pasted = """
      report 2027-01-08
      remark note="We had ACK nuSVX twice"
      # Incomplete: 1 of 2 messages arrived.
      # Send this to the convoy:
      NEED Kcuz1 2
      We need fresh figures. Are the tanks FULL today?
      > {sent.lines()[0]}
      """
    expect run_command("reply", input: pasted) == CommandResult { stdout: "{sent.lines()[1]}\n" }
  })
}

// ## Words after a reply

test "a part or a report that comes after a reply gets a warning, and isn't followed"
    with scenarios {
  with_tool(() => {
    _ = run_command("pack day1")
    _ = run_command("pack day2")
    (reply, rest, word) = each(
      ("NEED n6Oks 1", "2", "2"),
      ("NEED n6Oks 1", "- 2", "2"),
      ("NEED n6Oks 1", "and 2.", "2."),
      ("ACK 2027-01-07", "and 2027-01-08", "2027-01-08"),
      ("ACK nuSVX", "2027-01-08, over", "2027-01-08,"),
      ("ACK 2027-01-07", "n6Oks", "n6Oks"),
    )

    write_file("alone.log", convoy_log())
    alone = run_command("reply --log alone.log", input: reply)
    expect alone.exit_code == 0
    expect run_command("reply", input: "{reply} {rest}") == CommandResult {
      ..alone,
      exit_code: 3,
      stderr: "{alone.stderr}traverse: {passed_over(1, word)}\n",
    }

    expect read_file("alone.log") == convoy_log()
  })
}

test "a time, or the acknowledged report's own code or date, may come after a reply"
    with scenarios {
  with_tool(() => {
    _ = run_command("pack day1")
    _ = run_command("pack day2")
    reply = each(
      "NEED n6Oks 2 by 18:00",
      "NEED n6Oks 2 for T2 - é2",
      "ACK nuSVX 2027-01-07",
      "ACK 2027-01-07 nuSVX. 2 2027-01-09",
    )

    expect run_command("reply", input: reply).exit_code == 0
  })
}
