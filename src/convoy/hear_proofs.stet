// Why acting on a paste a line at a time meets `hear`'s claims.
part of hear

// An ACK by date stands for the ACK of a logged report just when base could mean no other.
pub proof fn an_ack_is_never_a_guess(line: Str, log: Logbook) {
  claim if date_in(line) is some(date) {
    every code: Code {
      is_only_one_of(date, code, log)
        == (reply_in(line, log) == Reply { code, request: :ack } and log.archive.reports.has(code))
    }
  }

  claim if reply_in(line, log) is some(Reply { code, request: :ack })
      and log.archive.reports.has(code) {
    surely_acknowledges(line, code, log)
  }

  if date_in(line) is some(date) {
    codes = log.codes_meant_by(date)
    prove if codes.size > 1 {
      codes[0] != codes[1] and log.could_mean(date, codes[0]) and log.could_mean(date, codes[1])
    }
  }
}

proof fn more_lines_meet_it_too(
  reply: Reply?,
  lines: [Text],
  more: [Text],
  archive: Archive,
  limit: Limit,
) {
  require is_met(reply, lines, archive, limit) and every line in lines { more.has(line) }
  claim is_met(reply, more, archive, limit)
}
