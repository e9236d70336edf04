// What base prints for a paste of messages.
import server/scenarios { CommandResult, run_command, write_file }
import ./days {
  day1, day1_in_full, day2, day2_first_half, day2_rationed, day2_second_half, drifting,
  example_layout, sastrugi, tensioner,
}
import ./tool { acknowledged, code_in, deliver, refused, set_limit, warned, with_tool }

test "messages are picked out of a paste, in any order and however often" with scenarios {
  with_tool(() => {
    set_limit(130)
    sent = run_command("pack day2").stdout
    [first, second, third] = sent.lines() else panic("it takes three messages")
    pasted =
      "From: convoy\r\n{third} Sent by satellite\r\n\r\n18:02\u{a0}{first}\n> {second} {third}"
    expect run_command("unpack", input: concat([pasted, " ", [0xff]])) == CommandResult {
      ..acknowledged(day2, sent),
      stderr: "traverse: lines with no message: 1\n",
    }
  })
}

// The two ends can't be updated together in mid-season, and their logs hold messages too.
test "messages of the first version can still be read" with scenarios {
  second = "1/2:Kcuz1nuSVX0jC0l!0F0yXFqYX1XBjX2!56372Alternator_failed,_need_a_spare;!1J0e7-6"
    + "!2M0m8-6!34BZZZO!4S!6W10q1F7!7E2Sastrugi_up_to_a_metre_high_for_the_last_2AnIK6\n"
    + "2/2:Kcuz1nuSVX0jC0k0_km._Everyone_is_well.;a10pK"
  with_tool(() => {
    expect run_command("unpack", input: day1_in_full) == acknowledged(day1, day1_in_full)
    expect run_command("unpack", input: second) == acknowledged(day2, second)
  })
}

test "pasting base's log prints every report in it again" with scenarios {
  with_tool(() => {
    (first, second) = (deliver(day1), deliver(day2))
    expect run_command("unpack base.log").stdout
      == "{acknowledged(day1, first).stdout}\n{acknowledged(day2, second).stdout}"
  })
}

test "base prints both reports for one date, and marks neither as the correction" with scenarios {
  with_tool(() => {
    corrected = day1.replace("812.5", "821.5")
    first = run_command("pack day1").stdout
    second = run_command("pack", input: corrected).stdout
    expect run_command("unpack", input: "{second}{first}") == CommandResult {
      stdout: "{acknowledged(corrected, second).stdout}\n{acknowledged(day1, first).stdout}",
    }
  })
}

// ## Loss and damage

test "base prints what arrived, asks for the rest, and remembers it" with scenarios {
  with_tool(() => {
    set_limit(130)
    sent = run_command("pack day2").stdout
    code = code_in(sent)
    expect run_command("unpack", input: sent.replace("noon", "moon")) == CommandResult {
      exit_code: 3,
      stdout: """
        report 2027-01-08
        position time=18:00 lat=-72.2530 lon=131.2117 altitude=2885 km=716.9
        fuel vehicle=T1 litres=801.0 hours=4221.5
        fuel vehicle=T2 litres=776.5 hours=3888.0
        fuel vehicle=sled litres=39480.0
        urgent fault vehicle=T1 state=stopped note="Alternator failed, need a spare"
        # Incomplete: 2 of 3 messages arrived.
        # Send this to the convoy:
        NEED {code} 2\n
        """,
      stderr: """
        traverse: line 2: ignored a damaged message
        traverse: report {code} of 2027-01-08 is incomplete\n
        """,
    }

    expect run_command("unpack", input: sent.lines()[1]) == acknowledged(day2, sent)
  })
}

test "base reads a report's last message alone, and the rest when its first comes" with scenarios {
  with_tool(() => {
    pasted = "From: convoy\r\n18:02 {day2_second_half.trim()} Sent by satellite\r\n"
    expect run_command("unpack", input: pasted) == CommandResult {
      exit_code: 3,
      stdout: "report 2027-01-08\n{drifting}{sastrugi}# Incomplete: 1 of 2 messages arrived.\n"
        + "# Send this to the convoy:\nNEED n6Oks 1\n",
      stderr: "traverse: lines with no message: 1\n"
        + "traverse: report n6Oks of 2027-01-08 is incomplete\n",
    }

    expect run_command("unpack", input: "> {day2_second_half}{day2_first_half}")
      == acknowledged(day2, day2_first_half)
  })
}

test "a message that lost its first character isn't passed over in silence" with scenarios {
  with_tool(() => {
    (first, second) = (run_command("pack day1").stdout, run_command("pack day2").stdout)
    expect run_command("unpack", input: "{first[1..]}{second}") == CommandResult {
      ..acknowledged(day2, second),
      exit_code: 3,
      stderr: "traverse: line 1: ignored a damaged message\n",
    }
  })
}

// ## Rations

test "base is told when a report was rationed" with scenarios {
  with_tool(() => {
    (priority, word) =
      each(("urgent", "URGENT"), ("important", "important"), ("routine", "routine"))
    sent = run_command("pack -n 1", input: "{day1}{priority} remark note={"x".repeat(200)}").stdout
    expect run_command("unpack", input: sent).stdout
      .contains("# Rationed: at least one {word} record")
  })
}

test "base exits with 3 if an urgent record was left out, and still acknowledges" with scenarios {
  with_tool(() => {
    sent = run_command("pack -n 1", input: "{day1}urgent remark note={"x".repeat(200)}").stdout
    received = run_command("unpack", input: sent)
    expect received.exit_code == 3 and received.stdout.ends_with("\nACK {code_in(sent)}\n")
    expect received.stderr
      == "traverse: report {code_in(sent)} of 2027-01-07 had an urgent record left out\n"
  })
}

test "a rationed report is acknowledged beside another's damaged message" with scenarios {
  with_tool(() => {
    sent = day2.replace(tensioner, "").replace(drifting, "").replace(sastrugi, "")
    note = "# Rationed: at least one important record was left out, and any routine ones.\n"
    pasted = day1_in_full.replace("noon", "moon") + day2_rationed
    expect run_command("unpack", input: pasted) == CommandResult {
      ..acknowledged(sent + note, day2_rationed),
      exit_code: 3,
      stderr: "traverse: line 1: ignored a damaged message\n",
    }
  })
}

// ## Layouts that differ

test "base reads nothing with the wrong layout" with scenarios {
  with_tool(() => {
    sent = run_command("pack day1").stdout
    write_file("other", example_layout.replace("number 4", "number 3"))
    expect run_command("unpack --layout other", input: sent)
      == warned("report {code_in(sent)} of 2027-01-07 was packed with a different layout")
    expect run_command("unpack", input: sent) == acknowledged(day1, sent)
    expect run_command("unpack day1") == refused(1, "there's no message in the input")
  })
}

// The proofs take one layout for both ends.
test "base may have its own limit and priorities" with scenarios {
  with_tool(() => {
    _ = deliver(day1)
    sent = run_command("pack day2").stdout
    write_file("own", example_layout.replace("160", "32").replace("fuel important", "fuel routine"))
    expect run_command("unpack --layout own", input: sent)
      == acknowledged(day2.replace("\nfuel", "\nimportant fuel"), sent)
  })
}
