// A log from before the queue doesn't say which records its messages carried, or list the ones that
// base acknowledged. This works that out, so that an ACK of those messages counts like any other.
import ../archive { Archive }
import ../code { Code }
import ../difference { position_of }
import ../layout { Layout }
import ../logbook { Logbook }
import ../parts { Parts }
import ../pieces { whole_records }
import ../queue { Queue }
import ../report { Report }
import ../unpack { Outcome }

// Any report that differences were taken from had been acknowledged, and so has the baseline.
pub fn restore_acknowledgements(edit log: Logbook) {
  if not log.queue.acknowledged.is_empty() { return }
  for code in log.archive.baseline_codes() { log.queue.acknowledge(code) }
  if log.acknowledged() is some(code) { log.queue.acknowledge(code) }
}

// The code and position of each of the report's records in messages that the queue doesn't know.
pub fn carried_before(
  report: Report,
  archive: Archive,
  queue: Queue,
  layout: Layout,
) -> List<(Code, Size)> {
  known = Set.of(queue.carried.map(((code, _), _) => code))
  unknown =
    archive.sets.filter((code, parts) => parts.heading.date == report.date and not known.has(code))
  if unknown.is_empty() { return [] }

  outcomes = archive.rebuild(layout)
  var carried = List<(Code, Size)>()
  for code, parts in unknown {
    for position in positions_in(report, parts, outcomes[code]) { carried.push((code, position)) }
  }

  carried
}

// Returns no positions unless the messages could have been packed from this report.
fn positions_in(report: Report, parts: Parts, outcome: Outcome) -> List<Size> {
  :whole(records, _, _) = outcome else return []
  positions = whole_records(parts.runs()[0]).filter_map(chars => position_of(chars)).sorted()
  is_match = positions.filter_map(position => copy report.records.get(position)) == records
    and (records.size == report.records.size) == (parts.heading.highest_left_out is none)
  if is_match { positions } else { [] }
}
