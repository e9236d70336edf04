// What the rest of the convoy's log shows of the lines that it has lost.
import time
import ./code { Code }
import ./logbook { Logbook }
import ./queue { Place }

// The logged sets of messages of a date from which a ration left something out.
fn rationed_sets(log: Logbook, date: time.Date) -> List<Code> {
  log.archive.codes_dated(date)
    .filter(code => log.archive.reports[code].heading.left_out is not none)
}

// The dates of the reports that the queue may have lost a part of. A record that was dropped looks
// just like one whose line is gone.
pub fn dates_to_pack_again(log: Logbook) -> List<time.Date> {
  var dates = Set<time.Date>()
  for origin, size in log.queue.report_sizes() {
    sets = rationed_sets(log, origin.date)
    is_whole = size is some(count) and every position in 0..count {
      place = Place { origin, position }
      sets.all(code => log.queue.carries(code, place))
        or log.queue.waiting.has(place)
        or log.queue.is_delivered(place)
    }

    if not is_whole { dates.add(origin.date) }
  }

  dates.keys().sorted()
}
