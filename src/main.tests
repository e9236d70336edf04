// These tests run the real main on a simulated machine.
import server/scenarios {
  CommandResult, check_all_or_nothing, check_concurrent, read_file, run_command, write_file,
}
import ./scenes/days {
  day0, day0_waiting, day1, day1_in_full, day2, day2_first_half, day2_rationed,
  day2_rationed_differences, day2_second_half, day2_waiting, day3, day3_catching_up, drifting,
  example_layout, flagged, more_to_come, sastrugi, stuck, tensioner, that_is_all,
}
import ./scenes/tool {
  acknowledge, acknowledged, code_in, convoy_log, delete_lines, deliver, expect_ignored,
  make_log_old, not_logged, refused, set_limit, unclear, waiting, with_tool,
}

test "bad input is refused, and nothing is logged" with scenarios {
  with_tool(() => {
    expect run_command("pack day3") == refused(2, "day3: no such file or folder")
    expect run_command("pack", input: [0xff]) == refused(1, "the report isn't UTF-8 text")
    expect run_command("pack", input: "report 2027-01-08\nfool")
      == refused(1, "the report: line 2: the layout has no record called 'fool'")
    expect run_command("pack day1 --layout day2")
      == refused(1, "day2: line 1: a field has to follow a 'record' line")
    expect run_command("pack day1 -n 0").exit_code == 2
    expect read_file("convoy.log") is none
  })
}

test "a damaged log, or a file that isn't one, is never saved over" with scenarios {
  with_tool(() => {
    expect run_command("pack day1 --log day1") == refused(
      1,
      "day1: it isn't a convoy log. If it is, add this line above all the others:\n{End.convoy.title}",
    )
    expect read_file("day1") == day1

    damaged = "{End.convoy.title}\n{run_command("pack day1").stdout.replace("noon", "moon")}"
    write_file("convoy.log", damaged)
    expect run_command("pack day2")
      == refused(1, "convoy.log: line 2: it's damaged, and it's safe to delete this line")
    expect read_file("convoy.log") == damaged
  })
}

test "two packs at once are both logged" with scenarios {
  with_tool(() => check_concurrent("pack day1", "pack day2"))
}

test "whatever fails, a pack is logged wholly or not at all" with scenarios {
  with_tool(() => {
    _ = run_command("pack day1")
    check_all_or_nothing("pack day2")
  })
}

test "two pastes at once are both kept" with scenarios {
  with_tool(() => {
    sent = run_command("pack day2").stdout
    check_concurrent(
      "unpack",
      "unpack",
      first_input: sent.lines()[0],
      second_input: sent.lines()[1],
    )
  })
}

test "whatever fails, a paste is logged wholly or not at all" with scenarios {
  with_tool(() => check_all_or_nothing("unpack", input: run_command("pack day2").stdout))
}

test "a reply and a pack at once act as if one came first" with scenarios {
  with_tool(() => {
    code = code_in(run_command("pack day1").stdout)
    write_file("ack", "ACK {each(code[..], "2027-01-07")}")
    (first, second) = each(("reply ack", "pack day2"), ("pack day2", "reply ack"))
    check_concurrent(first, second)
  })
}

test "what a ration leaves out waits, with the oldest date first, and only once" with scenarios {
  with_tool(() => {
    expect run_command("queue") == CommandResult {}
    expect not run_command("pack day1").stderr.contains("waiting")

    later = run_command("pack day2 -n 1")
    expect later.exit_code == 0 and later.stderr.ends_with("traverse: 3 records are waiting\n")
    expect later.stdout == day2_rationed
    expect run_command("queue") == CommandResult { stdout: day2_waiting }

    earlier = run_command("pack -n 1", input: day0)
    expect earlier.exit_code == 3 and earlier.stderr.ends_with(" 7 records are waiting\n")
    expect earlier.stdout == "1/1:N4Rpy6HJsl0jC00!10pZ2gyah1tvXo2ry4tz9bUMJu\n"

    again = run_command("pack {each("", "-n 1")}", input: day0.replace("fuel ", "important fuel  "))
    expect again.stderr.ends_with(" 7 records are waiting\n")
    expect run_command("queue")
      == CommandResult { exit_code: 3, stdout: day0_waiting + day2_waiting }
  })
}

test "reports of one date wait apart, in the order in which they were first packed" with scenarios {
  with_tool(() => {
    _ = run_command("pack day2")
    _ = run_command("pack -n 1", input: day2.replace("20 km", "30 km"))
    _ = run_command("pack day2 -n 1")
    expect waiting() == day2_waiting + day2_waiting.replace("20 km", "30 km")
  })
}

test "a pack that's refused queues nothing, and still says what's waiting" with scenarios {
  with_tool(() => {
    _ = run_command("pack day2 -n 1")
    expect run_command("pack -n 1", input: "report 2027-01-06\n{stuck}") == refused(
      1,
      "no urgent record fits in the ration, so nothing was packed\n3 records are waiting",
    )
    expect waiting() == day2_waiting
  })
}

test "a record keeps its priority and its values through a change of layout" with scenarios {
  with_tool(() => {
    _ = run_command("pack day2 -n 1")
    changed = example_layout
      .replace("fault important", "fault routine")
      .replace("temp      number 1\n  wind      number", "wind text\n  temp number 2")
    write_file("layout.txt", changed)
    reordered = day2_waiting.replace("temp=-34.0 wind=18", "wind=18 temp=-34.0")
    expect waiting() == reordered
    _ = run_command("pack day2 -n 1")
    expect waiting() == reordered

    write_file("layout.txt", "limit 160\nrecord remark urgent\nnote text")
    expect run_command("queue") == CommandResult { stdout: day2_waiting }
  })
}

test "a waiting record that's damaged in the log is never used" with scenarios {
  with_tool(() => {
    _ = run_command("pack day2 -n 1")
    write_file("convoy.log", convoy_log().replace("wind=18", "wind=13"))
    expect run_command("queue")
      == refused(1, "convoy.log: line 5: {delete_and_repack}\n{repack_the_eighth}")
  })
}

test "two rationed packs at once both queue their records" with scenarios {
  with_tool(() => check_concurrent("pack -n 1", "pack day2 -n 1", first_input: day0))
}

test "whatever fails, no rationed pack is logged without its waiting records" with scenarios {
  with_tool(() => check_all_or_nothing("pack day2 -n 1"))
}

test "a record waits until there's a proper ACK of messages that carried it" with scenarios {
  with_tool(() => {
    rationed = run_command("pack day2 -n 1").stdout
    whole = run_command("pack day2").stdout
    code = code_in(whole)
    _ = run_command("reply", input: "NEED {code} 1-2\nFULL {code}\nNo ACK {code}\nACK {code}.")
    acknowledge(rationed)
    acknowledge(run_command("pack", input: "{day2}{flagged}").stdout)
    acknowledge(run_command("pack", input: day2.replace("01-08", "01-09")).stdout)
    expect waiting() == day2_waiting

    // It counts however late it comes, and whatever the layout is by then.
    write_file("layout.txt", each(example_layout, "limit 160\nrecord camp routine"))
    acknowledge(whole)
    expect run_command("queue") == CommandResult {}
  })
}

test "a record that base has acknowledged never waits again" with scenarios {
  with_tool(() => {
    if each(false, true) { _ = run_command("pack day2 -n 1") }
    sent = deliver(day2)
    _ = run_command("reply", input: "FULL {code_in(sent)}")
    again = run_command("pack day2 -n 1")
    expect again.stderr.contains("left out: {sastrugi}") and not again.stderr.contains("waiting")
    expect waiting() == ""
  })
}

test "messages that two reports share are acknowledged for both" with scenarios {
  with_tool(() => {
    corrected = day2.replace("20 km", "30 km")
    sent = run_command("pack day2 -n 1").stdout
    expect run_command("pack -n 1", input: corrected).stdout == sent
    set_limit(90)
    for report in [day2, corrected[..]] { _ = run_command("pack -n 1", input: report) }
    expect waiting().count("fuel") == 6
    acknowledge(sent)
    expect waiting() == day2_waiting + day2_waiting.replace("20 km", "30 km")
  })
}

test "whichever of the queue's lines is deleted, no report is taken for another" with scenarios {
  with_tool(() => {
    _ = deliver(day2.replace("20 km", "30 km"))
    delete_lines("queue {each("report", "carried", "acknowledged")}")
    _ = run_command("pack day2 -n 1 --full")
    expect waiting() == day2_waiting
  })
}

test "dropping gives up one date's records, and repacking queues them again" with scenarios {
  with_tool(() => {
    _ = run_command("pack day2 -n 1")
    _ = run_command("pack -n 1", input: day0)
    expect run_command("queue --drop 2027-01-06") == CommandResult { stdout: day0_waiting }
    expect run_command("queue --drop 2027-01-06")
      == refused(1, "no record of 2027-01-06 is waiting")
    expect run_command("queue --drop 2027-02-30").exit_code == 2
    expect run_command("queue") == CommandResult { stdout: day2_waiting }

    _ = run_command("pack -n 1", input: day0)
    _ = run_command("pack -n 1", input: day2.replace("20 km", "30 km"))
    expect run_command("queue --drop 2027-01-08")
      == CommandResult { stdout: day2_waiting + day2_waiting.replace("20 km", "30 km") }
    expect waiting() == day0_waiting
  })
}

test "an old log opens with nothing waiting, and an ACK of its messages counts" with scenarios {
  with_tool(() => {
    (rationed, whole) = (run_command("pack day2 -n 1").stdout, run_command("pack day2").stdout)
    others = [day2.replace(sastrugi, ""), day2.replace("801.0", "810.0"), "{day2}{flagged}"].map(
      report => run_command("pack", input: report).stdout
    )
    make_log_old()
    expect run_command("queue") == CommandResult {}

    set_limit(90)
    _ = run_command("pack day2 -n 1")
    for other in others { acknowledge(other) }
    expect waiting().count("fuel") == 3
    acknowledge(rationed)
    expect waiting() == day2_waiting
    acknowledge(whole)
    expect waiting() == ""
  })
}

test "a record that an old log shows to be acknowledged doesn't wait" with scenarios {
  with_tool(() => {
    _ = deliver(day2)
    if each(false, true) { _ = deliver(day1) }
    make_log_old()
    expect run_command("pack day2 -n 1 --full").stderr.contains("left out: {sastrugi}")
    expect waiting() == ""
  })
}

test "a late record goes with the next report, and base prints it under its own date"
    with scenarios {
  with_tool(() => {
    _ = deliver(day1)
    _ = run_command("pack day2 -n 1")
    sent = run_command("pack --catch-up", input: day3)
    expect sent.exit_code == 0 and sent.stdout.lines().size == 1
    expect sent.stderr == """
      traverse: report {code_in(sent.stdout)} has 1 record and 1 late record in 1 message, as differences from nuSVX
      traverse: 1 record is waiting\n
      """

    received = run_command("unpack", input: sent.stdout)
    expect received == acknowledged("{day3}report 2027-01-08\n{sastrugi}{that_is_all}", sent.stdout)
    expect waiting() == "report 2027-01-08\nroutine {sastrugi}"
    expect run_command("reply", input: received.stdout).exit_code == 0
    expect waiting() == ""
  })
}

test "a report's own waiting records are never late ones" with scenarios {
  with_tool(() => {
    _ = run_command("pack day2 -n 1")
    sent = run_command("pack day2 -n 2 --catch-up")
    expect sent.exit_code == 0
    expect sent.stdout == day2_first_half + day2_second_half
    expect run_command("queue") == CommandResult { stdout: day2_waiting }
    acknowledge(sent.stdout)
    expect run_command("queue") == CommandResult {}
  })
}

test "without the option, what's waiting changes no message or exit code" with scenarios {
  with_tool(() => {
    before = run_command("pack day1")
    _ = run_command("pack -n 1", input: day0)
    expect run_command("pack day1")
      == CommandResult { ..before, stderr: "{before.stderr}traverse: 4 records are waiting\n" }
  })
}

test "a late urgent record that doesn't fit holds back less urgent ones" with scenarios {
  with_tool(() => {
    _ = run_command("pack -n 1", input: day0)
    (extra, rationed) =
      each(("", ""), (flagged, "# Rationed: at least one routine record was left out.\n"))
    sent = run_command("pack --catch-up -n 1", input: "{day3}{extra}")
    expect sent.exit_code == 3
    expect sent.stderr.contains("left out an urgent record of 2027-01-06: {stuck}")
    expect run_command("unpack", input: sent.stdout)
      == acknowledged("{day3}{rationed}", sent.stdout)
  })
}

test "there's more to come while the ration leaves out any of a report's records" with scenarios {
  with_tool(() => {
    _ = run_command("pack day2 -n 1")
    sent = run_command("pack --catch-up -n 1", input: day3).stdout
    expect run_command("unpack", input: sent)
      == acknowledged("{day3}report 2027-01-08\n{tensioner}{drifting}{more_to_come}", sent)
    acknowledge(sent)
    expect waiting() == "report 2027-01-08\nroutine {sastrugi}"
  })
}

test "there's more to come until every message has arrived" with scenarios {
  with_tool(() => {
    _ = run_command("pack day2 -n 1")
    sent = run_command("pack --catch-up", input: day3).stdout
    request = run_command("unpack", input: sent.lines()[0]).stdout
    expect request
      == "{day3}# Incomplete: 1 of 2 messages arrived.\n"
        + "report 2027-01-08\n{tensioner}{drifting}{more_to_come}"
        + "# Send this to the convoy:\nNEED {code_in(sent)} 2\n"
    expect run_command("unpack", input: run_command("reply", input: request).stdout)
      == acknowledged("{day3}report 2027-01-08\n{tensioner}{drifting}{sastrugi}{that_is_all}", sent)
  })
}

test "a waiting record that the layout can't read stays, and holds nothing back" with scenarios {
  with_tool(() => {
    _ = run_command("pack day2 -n 1")
    changed = example_layout.replace("record fault", "record damage").replace("clear cloudy", "")
    write_file("layout.txt", changed.replace("temp      number 1", "temp number"))
    expect run_command("pack", input: day3).exit_code == 0
    sent = run_command("pack --catch-up -n 1", input: day3)
    expect sent.exit_code == 3
    expect sent.stderr.contains("can't read a waiting record of 2027-01-08: important {tensioner}")
    expect run_command("unpack", input: sent.stdout)
      == acknowledged("{day3}report 2027-01-08\n{drifting}{sastrugi}{more_to_come}", sent.stdout)
    acknowledge(sent.stdout)
    expect waiting() == "report 2027-01-08\nimportant {tensioner}"
  })
}

test "a repeated ACK of one late record isn't taken for its equal's" with scenarios {
  with_tool(() => {
    set_limit(32)
    for altitude in 1..=2 {
      _ = run_command(
        "pack -n 1",
        input: "report 2027-01-08\nposition altitude={altitude}\n{sastrugi}{sastrugi}",
      )
    }

    set_limit(160)
    var sent = List<Text>()
    for left in reverse 1..=4 {
      latest = run_command("pack --catch-up --full -n 1", input: day3).stdout
      for earlier in sent { acknowledge(earlier) }
      expect waiting().count(sastrugi) == left
      acknowledge(latest)
      sent.push(latest)
    }

    expect waiting() == ""
  })
}

test "an ACK by date isn't followed if base could have messages that were deleted from the log"
    with scenarios {
  with_tool(() => {
    rationed = run_command("pack day2 -n 1").stdout
    write_file("convoy.log", convoy_log().replace(rationed, ""))
    expect_ignored("ACK 2027-01-08", not_logged("2027-01-08"))

    whole = run_command("pack day2").stdout
    expect_ignored("ACK 2027-01-08", unclear("2027-01-08", whole, rationed))
    expect waiting() == day2_waiting

    _ = run_command("pack day1")
    expect run_command("reply", input: "ACK 2027-01-07").exit_code == 0
  })
}

const delete_and_repack =
  "it's damaged, so delete this line, and pack any report that it names again"

const repack_the_eighth =
  "whatever it names, pack these dates' reports again until base has them: 2027-01-08"

fn delete_line(number: Int) {
  var lines = convoy_log().lines().map(line => "{line}\n")
  _ = lines.remove(number - 1)
  write_file("convoy.log", lines.join(""))
}

test "a waiting record's line isn't called safe to delete if its first word is damaged"
    with scenarios {
  with_tool(() => {
    acknowledge(run_command("pack day2 -n 1").stdout)
    start = "{each("qveue", "#ueue")} waiting 2027-01-08 0 4"
    damaged = convoy_log().replace("queue waiting 2027-01-08 0 4", start)
    write_file("convoy.log", damaged)
    expect run_command("queue")
      == refused(1, "convoy.log: line 4: {delete_and_repack}\n{repack_the_eighth}")
    expect convoy_log() == damaged

    delete_line(4)
    _ = run_command("pack day2 -n 1 --full")
    expect waiting() == day2_waiting
  })
}

test "a record whose line was deleted waits again, even if packing its report again sends it"
    with scenarios {
  with_tool(() => {
    acknowledge(run_command("pack day2 -n 1").stdout)
    delete_line(4)
    sent = run_command("pack day2 {each("", "-n 1")}")
    expect not sent.stderr.contains("left out: {tensioner}")
    expect waiting().starts_with("report 2027-01-08\nimportant {tensioner}")
    acknowledge(sent.stdout)
    expect not waiting().contains(tensioner)
  })
}

test "a line is only safe to delete if it held just a message, or is base's" with scenarios {
  with_tool(() => {
    _ = run_command("unpack", input: run_command("pack day2 -n 1").stdout)
    log = convoy_log()
    safe = "line 2: it's damaged, and it's safe to delete this line"
    write_file("convoy.log", log.replace("spare", "spire"))
    expect run_command("queue") == refused(1, "convoy.log: {safe}")
    write_file("base.log", "{End.base.title}\nqveue waiting 2027-01-08 0\n")
    expect run_command("unpack day1") == refused(1, "base.log: {safe}")

    (before, some(after)) = log.cut_text("spare") else panic("it's in the message")
    write_file(
      "convoy.log",
      each(
        log.replace("\nqueue report", "queue report"),
        "{before}{after.cut_text("uiiiiUrr ").1 else panic("it's in the report's line")}",
        "{before}",
        log.replace("queue waiting 2027-01-08 0 4", "ACK rsO9+"),
      ),
    )
    expect run_command("queue").stderr.contains(delete_and_repack)
  })
}

test "a log's last line needs no line end" with scenarios {
  with_tool(() => {
    _ = run_command("pack day2 -n 1")
    write_file("convoy.log", convoy_log().trim_end())
    expect run_command("queue") == CommandResult { stdout: day2_waiting }
  })
}

test "a comment in the log is passed over" with scenarios {
  with_tool(() => {
    _ = run_command("pack day2 -n 1")
    comment = each("#", "#checked", "# the queue report of 2027-01-08 was sent again later")
    write_file("convoy.log", "{convoy_log()}{comment}\n")
    expect run_command("queue") == CommandResult { stdout: day2_waiting }
  })
}

test "a log whose first line is damaged or gone is refused with the line to type back"
    with scenarios {
  with_tool(() => {
    _ = run_command("unpack", input: run_command("pack day2 -n 1").stdout)
    (name, command) = each(("convoy", "queue"), ("base", "unpack convoy.log"))
    (path, title) = ("{name}.log", "# traverse {name} log, version 1")
    expected = run_command(command)
    rest = (read_file(path) else panic("there's a log")).trim_prefix("{title}\n")
    damaged = "{each("", "# traverse lxg, version 1\n")}{rest}"
    write_file(path, damaged)
    refusal = run_command(command)
    expect refusal.exit_code == 1 and refusal.stdout == "" and read_file(path) == damaged
    expect refusal.stderr.contains("it isn't a {name} log") and refusal.stderr.contains(title)

    write_file(path, "{title}\n{damaged}")
    expect run_command(command) == expected
  })
}

fn maybe_deleted(date: Str) -> Text {
  "ignored an ACK of {date}, which could mean messages that were deleted from the log, "
    + "so ask base for the code"
}

test "an ACK by date isn't followed if a deleted set of that date held just a late record"
    with scenarios {
  with_tool(() => {
    eighth = "report 2027-01-08\nposition km=716.9\nurgent remark note={1.zero_pad(126)}\n"
    fault = "fault vehicle=T2 state=limping\n"
    ninth = "report 2027-01-09\n{fault}"
    acknowledge(run_command("pack -n 1", input: eighth).stdout)
    expect code_in(run_command("pack --catch-up -n 1", input: ninth).stdout) == "bMvIG"
    second = run_command("pack", input: ninth).stdout
    delete_line(3)

    expect_ignored("ACK 2027-01-09", maybe_deleted("2027-01-09"))
    expect waiting().ends_with("report 2027-01-09\nimportant {fault}")

    // The fault only waits because of the deleted set, so that can't be another date's.
    _ = run_command("pack day1")
    expect run_command("reply", input: "ACK 2027-01-07").exit_code == 0
    acknowledge(second)
    expect not waiting().contains(fault)
  })
}

test "no ACK by date is followed if a deleted set could have been packed for any date"
    with scenarios {
  with_tool(() => {
    _ = run_command("pack day2 -n 1")
    late = run_command("pack --catch-up -n 1", input: "report 2027-01-09").stdout
    first = run_command("pack day1").stdout
    write_file("convoy.log", convoy_log().replace(late, ""))
    expect_ignored("ACK 2027-01-07", maybe_deleted("2027-01-07"))
    acknowledge(first)

    expect run_command("pack --catch-up -n 1 --full", input: "report 2027-01-09").stdout == late
    expect run_command("reply", input: "ACK 2027-01-07").exit_code == 0
  })
}

fn set_weather(priority: Str) {
  write_file("layout.txt", example_layout.replace("weather routine", "weather {priority}"))
}

test "a report stays apart from its correction when the layout comes to agree with that"
    with scenarios {
  with_tool(() => {
    fixed = day2.replace("\nweather", "\n# Corrected\n\n  urgent\tweather")
    _ = run_command("pack day2 -n 1")
    _ = run_command("pack", input: fixed)
    set_weather("urgent")
    _ = run_command("pack day2 -n 1")
    acknowledge(run_command("pack", input: fixed).stdout)
    expect waiting() == day2_waiting
  })
}

test "a correction of a priority stays its own report when the layout comes to agree with it"
    with scenarios {
  with_tool(() => {
    fixed = day2.replace("\nweather", "\nurgent weather")
    both = "report 2027-01-08\nimportant {tensioner}routine {sastrugi}"
    _ = run_command("pack day2")
    sent = run_command("pack -n 1", input: fixed).stdout
    expect waiting() == both

    set_weather("urgent")
    again = run_command("pack -n 1", input: fixed)
    expect again.stdout == sent and again.stderr.ends_with(" 2 records are waiting\n")
    expect waiting() == both
    acknowledge(run_command("pack", input: fixed).stdout)
    expect waiting() == ""
  })
}

test "a report whose line was deleted from the log is the same one when it's packed again"
    with scenarios {
  with_tool(() => {
    sent = run_command("pack day2 -n 1").stdout
    acknowledge(sent)
    delete_lines("queue report")
    again = run_command("pack day2 -n 1 --full")
    expect again.stdout == sent and again.stderr.ends_with(" 3 records are waiting\n")
    expect waiting() == day2_waiting

    late = run_command("pack --catch-up --full", input: day3).stdout
    expect run_command("unpack", input: late)
      == acknowledged("{day3}report 2027-01-08\n{tensioner}{drifting}{sastrugi}{that_is_all}", late)
  })
}

test "a correction isn't taken for a report whose line was deleted" with scenarios {
  with_tool(() => {
    acknowledge(run_command("pack day2 -n 1").stdout)
    delete_lines("queue report")
    correction = each(
      day2.replace("801.0", "810.0"),
      day2.replace("20 km", "30 km"),
      day2.replace(sastrugi, ""),
      day2.replace("\nremark", "\nimportant remark"),
      "{day2}{flagged}",
    )

    acknowledge(run_command("pack", input: correction).stdout)
    _ = run_command("pack day2 -n 1 --full")
    expect waiting() == day2_waiting
  })
}

test "an ACK of messages that can't be compared doesn't count for a report whose line was deleted"
    with scenarios {
  with_tool(() => {
    acknowledge(run_command("pack day2 -n 1").stdout)
    delete_lines("queue report")
    write_file("layout.txt", "{example_layout.replace("160", "90")}  author text\n")
    _ = run_command("pack -n 1", input: day2.replace("801.0", "810.0"))
    expect waiting().contains("litres=810.0") and waiting().count(sastrugi) == 1
  })
}

test "late records that came before their baseline are printed once it arrives" with scenarios {
  with_tool(() => {
    expect run_command("unpack", input: day3_catching_up) == CommandResult {
      exit_code: 3,
      stdout: "# Send this to the convoy:\nFULL CALgj\n",
      stderr: "traverse: report CALgj of 2027-01-09 can't be read without an earlier report that "
        + "this log lacks\n",
    }

    late = acknowledged("{day3}report 2027-01-08\n{sastrugi}{that_is_all}", day3_catching_up)
    expect run_command("unpack", input: day1_in_full)
      == CommandResult { stdout: "{acknowledged(day1, day1_in_full).stdout}\n{late.stdout}" }
  })
}

test "only what an old log's acknowledged ration left out waits when it's packed again"
    with scenarios {
  with_tool(() => {
    messages = day1_in_full + day2_rationed_differences
    write_file("convoy.log", "{End.convoy.title}\n{messages}ACK uRZZe\n")
    again = run_command("pack day2 -n 1 --full")
    expect again.exit_code == 0 and again.stdout == day2_rationed
    expect again.stderr.ends_with("traverse: 1 record is waiting\n")
    expect_ignored("ACK 2027-01-08", unclear("2027-01-08", day2_rationed_differences, again.stdout))
  })
}
