// Logs that are damaged, have lost lines, or are from before the queue.
import server/scenarios { CommandResult, read_file, run_command, write_file }
import ../logbook { End }
import ./days {
  day1, day1_in_full, day2, day2_rationed, day2_rationed_differences, day2_waiting, day3, drifting,
  example_layout, flagged, sastrugi, tensioner, that_is_all,
}
import ./tool {
  acknowledge, acknowledged, code_in, convoy_log, delete_lines, deliver, expect_ignored,
  make_log_old, not_logged, refused, set_limit, unclear, waiting, with_tool,
}

const delete_and_repack =
  "it's damaged, so delete this line, and pack any report that it names again"

const repack_the_eighth =
  "whatever it names, pack these dates' reports again until base has them: 2027-01-08"

fn delete_line(number: Int) {
  var lines = convoy_log().lines().map(line => "{line}\n")
  _ = lines.remove(number - 1)
  write_file("convoy.log", lines.join(""))
}

fn maybe_deleted(date: Str) -> Text {
  "ignored an ACK of {date}, which could mean messages that were deleted from the log, "
    + "so ask base for the code"
}

test "a comment in the log is passed over" with scenarios {
  with_tool(() => {
    _ = run_command("pack day2 -n 1")
    comment = each("#", "#checked", "# the queue report of 2027-01-08 was sent again later")
    write_file("convoy.log", "{convoy_log()}{comment}\n")
    expect run_command("queue") == CommandResult { stdout: day2_waiting }
  })
}

test "a log's last line needs no line end" with scenarios {
  with_tool(() => {
    _ = run_command("pack day2 -n 1")
    write_file("convoy.log", convoy_log().trim_end())
    expect run_command("queue") == CommandResult { stdout: day2_waiting }
  })
}

// ## A damaged line

test "a damaged log, or a file that isn't one, is never saved over" with scenarios {
  with_tool(() => {
    expect run_command("pack day1 --log day1") == refused(
      1,
      "day1: it isn't a convoy log. If it is, add this line above all the others:\n{End.convoy.title}",
    )
    expect read_file("day1") == day1

    damaged = "{End.convoy.title}\n{run_command("pack day1").stdout.replace("noon", "moon")}"
    write_file("convoy.log", damaged)
    expect run_command("pack day2")
      == refused(1, "convoy.log: line 2: it's damaged, and it's safe to delete this line")
    expect read_file("convoy.log") == damaged
  })
}

test "a log whose first line is damaged or gone is refused with the line to type back"
    with scenarios {
  with_tool(() => {
    _ = run_command("unpack", input: run_command("pack day2 -n 1").stdout)
    (name, command) = each(("convoy", "queue"), ("base", "unpack convoy.log"))
    (path, title) = ("{name}.log", "# traverse {name} log, version 1")
    expected = run_command(command)
    rest = (read_file(path) else panic("there's a log")).trim_prefix("{title}\n")
    damaged = "{each("", "# traverse lxg, version 1\n")}{rest}"
    write_file(path, damaged)
    refusal = run_command(command)
    expect refusal.exit_code == 1 and refusal.stdout == "" and read_file(path) == damaged
    expect refusal.stderr.contains("it isn't a {name} log") and refusal.stderr.contains(title)

    write_file(path, "{title}\n{damaged}")
    expect run_command(command) == expected
  })
}

test "a waiting record that's damaged in the log is never used" with scenarios {
  with_tool(() => {
    _ = run_command("pack day2 -n 1")
    write_file("convoy.log", convoy_log().replace("wind=18", "wind=13"))
    expect run_command("queue")
      == refused(1, "convoy.log: line 5: {delete_and_repack}\n{repack_the_eighth}")
  })
}

test "a waiting record's line isn't called safe to delete if its first word is damaged"
    with scenarios {
  with_tool(() => {
    acknowledge(run_command("pack day2 -n 1").stdout)
    start = "{each("qveue", "#ueue")} waiting 2027-01-08 0 4"
    damaged = convoy_log().replace("queue waiting 2027-01-08 0 4", start)
    write_file("convoy.log", damaged)
    expect run_command("queue")
      == refused(1, "convoy.log: line 4: {delete_and_repack}\n{repack_the_eighth}")
    expect convoy_log() == damaged

    delete_line(4)
    _ = run_command("pack day2 -n 1 --full")
    expect waiting() == day2_waiting
  })
}

test "a line is only safe to delete if it held just a message, or is base's" with scenarios {
  with_tool(() => {
    _ = run_command("unpack", input: run_command("pack day2 -n 1").stdout)
    log = convoy_log()
    safe = "line 2: it's damaged, and it's safe to delete this line"
    write_file("convoy.log", log.replace("spare", "spire"))
    expect run_command("queue") == refused(1, "convoy.log: {safe}")
    write_file("base.log", "{End.base.title}\nqveue waiting 2027-01-08 0\n")
    expect run_command("unpack day1") == refused(1, "base.log: {safe}")

    (before, some(after)) = log.cut_text("spare") else panic("it's in the message")
    write_file(
      "convoy.log",
      each(
        log.replace("\nqueue report", "queue report"),
        "{before}{after.cut_text("uiiiiUrr ").1 else panic("it's in the report's line")}",
        "{before}",
        log.replace("queue waiting 2027-01-08 0 4", "ACK rsO9+"),
      ),
    )
    expect run_command("queue").stderr.contains(delete_and_repack)
  })
}

// ## Deleted lines of the queue

test "whichever of the queue's lines is deleted, no report is taken for another" with scenarios {
  with_tool(() => {
    _ = deliver(day2.replace("20 km", "30 km"))
    delete_lines("queue {each("report", "carried", "acknowledged")}")
    _ = run_command("pack day2 -n 1 --full")
    expect waiting() == day2_waiting
  })
}

test "a record whose line was deleted waits again, even if packing its report again sends it"
    with scenarios {
  with_tool(() => {
    acknowledge(run_command("pack day2 -n 1").stdout)
    delete_line(4)
    sent = run_command("pack day2 {each("", "-n 1")}")
    expect not sent.stderr.contains("left out: {tensioner}")
    expect waiting().starts_with("report 2027-01-08\nimportant {tensioner}")
    acknowledge(sent.stdout)
    expect not waiting().contains(tensioner)
  })
}

test "a report whose line was deleted from the log is the same one when it's packed again"
    with scenarios {
  with_tool(() => {
    sent = run_command("pack day2 -n 1").stdout
    acknowledge(sent)
    delete_lines("queue report")
    again = run_command("pack day2 -n 1 --full")
    expect again.stdout == sent and again.stderr.ends_with(" 3 records are waiting\n")
    expect waiting() == day2_waiting

    late = run_command("pack --catch-up --full", input: day3).stdout
    expect run_command("unpack", input: late)
      == acknowledged("{day3}report 2027-01-08\n{tensioner}{drifting}{sastrugi}{that_is_all}", late)
  })
}

test "a correction isn't taken for a report whose line was deleted" with scenarios {
  with_tool(() => {
    acknowledge(run_command("pack day2 -n 1").stdout)
    delete_lines("queue report")
    correction = each(
      day2.replace("801.0", "810.0"),
      day2.replace("20 km", "30 km"),
      day2.replace(sastrugi, ""),
      day2.replace("\nremark", "\nimportant remark"),
      "{day2}{flagged}",
    )

    acknowledge(run_command("pack", input: correction).stdout)
    _ = run_command("pack day2 -n 1 --full")
    expect waiting() == day2_waiting
  })
}

test "an ACK of messages that can't be compared doesn't count for a report whose line was deleted"
    with scenarios {
  with_tool(() => {
    acknowledge(run_command("pack day2 -n 1").stdout)
    delete_lines("queue report")
    write_file("layout.txt", "{example_layout.replace("160", "90")}  author text\n")
    _ = run_command("pack -n 1", input: day2.replace("801.0", "810.0"))
    expect waiting().contains("litres=810.0") and waiting().count(sastrugi) == 1
  })
}

// ## Deleted sets of messages

test "an ACK by date isn't followed if base could have messages that were deleted from the log"
    with scenarios {
  with_tool(() => {
    rationed = run_command("pack day2 -n 1").stdout
    write_file("convoy.log", convoy_log().replace(rationed, ""))
    expect_ignored("ACK 2027-01-08", not_logged("2027-01-08"))

    whole = run_command("pack day2").stdout
    expect_ignored("ACK 2027-01-08", unclear("2027-01-08", whole, rationed))
    expect waiting() == day2_waiting

    _ = run_command("pack day1")
    expect run_command("reply", input: "ACK 2027-01-07").exit_code == 0
  })
}

test "an ACK by date isn't followed if a deleted set of that date held just a late record"
    with scenarios {
  with_tool(() => {
    eighth = "report 2027-01-08\nposition km=716.9\nurgent remark note={1.zero_pad(126)}\n"
    fault = "fault vehicle=T2 state=limping\n"
    ninth = "report 2027-01-09\n{fault}"
    acknowledge(run_command("pack -n 1", input: eighth).stdout)
    expect code_in(run_command("pack --catch-up -n 1", input: ninth).stdout) == "bMvIG"
    second = run_command("pack", input: ninth).stdout
    delete_line(3)

    expect_ignored("ACK 2027-01-09", maybe_deleted("2027-01-09"))
    expect waiting().ends_with("report 2027-01-09\nimportant {fault}")

    // The fault only waits because of the deleted set, so that can't be another date's.
    _ = run_command("pack day1")
    expect run_command("reply", input: "ACK 2027-01-07").exit_code == 0
    acknowledge(second)
    expect not waiting().contains(fault)
  })
}

test "no ACK by date is followed if a deleted set could have been packed for any date"
    with scenarios {
  with_tool(() => {
    _ = run_command("pack day2 -n 1")
    late = run_command("pack --catch-up -n 1", input: "report 2027-01-09").stdout
    first = run_command("pack day1").stdout
    write_file("convoy.log", convoy_log().replace(late, ""))
    expect_ignored("ACK 2027-01-07", maybe_deleted("2027-01-07"))
    acknowledge(first)

    expect run_command("pack --catch-up -n 1 --full", input: "report 2027-01-09").stdout == late
    expect run_command("reply", input: "ACK 2027-01-07").exit_code == 0
  })
}

// ## A log from before the queue

test "an old log opens with nothing waiting, and an ACK of its messages counts" with scenarios {
  with_tool(() => {
    (rationed, whole) = (run_command("pack day2 -n 1").stdout, run_command("pack day2").stdout)
    others = [day2.replace(sastrugi, ""), day2.replace("801.0", "810.0"), "{day2}{flagged}"].map(
      report => run_command("pack", input: report).stdout
    )
    make_log_old()
    expect run_command("queue") == CommandResult {}

    set_limit(90)
    _ = run_command("pack day2 -n 1")
    for other in others { acknowledge(other) }
    expect waiting().count("fuel") == 3
    acknowledge(rationed)
    expect waiting() == day2_waiting
    acknowledge(whole)
    expect waiting() == ""
  })
}

test "a record that an old log shows to be acknowledged doesn't wait" with scenarios {
  with_tool(() => {
    _ = deliver(day2)
    if each(false, true) { _ = deliver(day1) }
    make_log_old()
    expect run_command("pack day2 -n 1 --full").stderr.contains("left out: {sastrugi}")
    expect waiting() == ""
  })
}

test "only what an old log's acknowledged ration left out waits when it's packed again"
    with scenarios {
  with_tool(() => {
    messages = day1_in_full + day2_rationed_differences
    write_file("convoy.log", "{End.convoy.title}\n{messages}ACK uRZZe\n")
    again = run_command("pack day2 -n 1 --full")
    expect again.exit_code == 0 and again.stdout == day2_rationed
    expect again.stderr.ends_with("traverse: 1 record is waiting\n")
    expect_ignored("ACK 2027-01-08", unclear("2027-01-08", day2_rationed_differences, again.stdout))
  })
}
