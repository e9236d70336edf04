// What the scenes share. Each runs the real main on a simulated machine.
import server/scenarios { CommandResult, read_file, run_command, write_file }
import ../main
import ./days { day1, day2, example_layout }

pub fn with_tool(scene: fn()) {
  scenarios.run(
    main.main,
    autostart: false,
    files: [("layout.txt", example_layout), ("day1", day1), ("day2", day2)],
    scene,
  )
}

pub fn set_limit(limit: Int) {
  write_file("layout.txt", example_layout.replace("160", "{limit}"))
}

pub fn convoy_log() -> Text { read_file("convoy.log") else panic("there's a log") }

// Deletes each line of the convoy's log that begins like this.
pub fn delete_lines(start: Str) {
  kept = convoy_log().lines().filter(line => not line.starts_with(start))
  write_file("convoy.log", "{kept.join("\n")}\n")
}

// Leaves the log as it would have been written before there was a queue.
pub fn make_log_old() { delete_lines("queue ") }

// ## What a run should give

pub fn refused(exit_code: u8, reason: Str) -> CommandResult {
  CommandResult { exit_code, stderr: "traverse: {reason}\n" }
}

// A run that goes ahead, and has nothing to print but a warning.
pub fn warned(warning: Str) -> CommandResult {
  CommandResult { exit_code: 3, stderr: "traverse: {warning}\n" }
}

// A message's report code comes straight after its numbers.
pub fn code_in(messages: Str) -> Text { (messages.cut(':').1 else panic("it's a message"))[..5] }

pub fn acknowledged(report: Str, messages: Str) -> CommandResult {
  CommandResult { stdout: "{report}# Send this to the convoy:\nACK {code_in(messages)}\n" }
}

pub const no_reply = "traverse: no line of the input begins with ACK, NEED or FULL\n"

pub const base_has_day1 = "traverse: base has report nuSVX of 2027-01-07\n"

pub fn stray_on_line(number: Int, code: Str = "Kcuz1") -> Text {
  "line {number}: didn't follow a reply about report {code}. "
    + "If base meant it, paste it at the start of a line, with ACK, NEED or FULL in capitals\n"
}

pub fn not_logged(date: Str) -> Text {
  "ignored an ACK of {date}, since the log has no report of that date"
}

pub fn unclear(date: Str, first: Str, second: Str) -> Text {
  "ignored an ACK of {date}, which could mean report {code_in(first)} or {code_in(second)}, "
    + "so ask base for the code"
}

// ## Steps

// Takes a report to base and its acknowledgement back, and returns the messages.
pub fn deliver(report: Str) -> Text {
  sent = run_command("pack", input: report).stdout
  received = run_command("unpack", input: sent)
  expect received == acknowledged(report, sent)
  expect run_command("reply", input: received.stdout).exit_code == 0
  sent
}

pub fn acknowledge(messages: Str) {
  expect run_command("reply", input: "ACK {code_in(messages)}").exit_code == 0
}

// Base has acknowledged day1 as nuSVX, and day2 has gone as Kcuz1. Returns day2's messages.
pub fn await_reply() -> Text {
  _ = deliver(day1)
  run_command("pack day2").stdout
}

// How the next report would be packed, such as "in full".
pub fn next_packing(options: Str = "") -> Text {
  summary = run_command("pack {options}", input: "report 2027-01-09").stderr
  (summary.cut(',').1 else panic("it's a summary")).trim()
}

pub fn waiting() -> Text { run_command("queue").stdout }

// Checks that a reply gets this warning, and does nothing else.
pub fn expect_ignored(reply: Str, warning: Str) {
  log = convoy_log()
  expect run_command("reply", input: reply) == warned("line 1: {warning}")
  expect convoy_log() == log
}
