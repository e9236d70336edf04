// What the rest of the convoy's log shows of the lines that it has lost.
import time
import ./code { Code }
import ./logbook { Logbook }
import ./parts { Parts }
import ./pieces { whole_records }
import ./queue { Origin, Place }
import ./wire { all_mark, more_mark }

// The logged sets of messages of a date from which a ration left something out.
fn rationed_sets(log: Logbook, date: time.Date) -> List<Code> {
  log.archive.codes_dated(date)
    .filter(code => log.archive.reports[code].heading.left_out is not none)
}

// The dates of the reports that the queue may have lost a part of. A record that was dropped looks
// just like one whose line is gone.
pub fn dates_to_pack_again(log: Logbook) -> List<time.Date> {
  var dates = Set<time.Date>()
  for origin, size in log.queue.report_sizes() {
    sets = rationed_sets(log, origin.date)
    is_whole = size is some(count) and every position in 0..count {
      place = Place { origin, position }
      sets.all(code => log.queue.carries(code, place))
        or log.queue.waiting.has(place)
        or log.queue.is_delivered(place)
    }

    if not is_whole { dates.add(origin.date) }
  }

  dates.keys().sorted()
}

// The positions of a report's records that should wait and don't. A ration's records are only ever
// dropped together, so while one of them waits, so should the rest, unless base has them.
pub fn lost_positions(log: Logbook, origin: Origin, size: Size) -> List<Size> {
  sets = rationed_sets(log, origin.date)

  // For each waiting record, the sets that could be the one that made it wait.
  var causes = Set<List<Code>>()
  for place, _ in log.queue.waiting {
    if place.origin == origin {
      causes.add(sets.filter(code => not log.queue.carries(code, place)))
    }
  }

  List.filled_by(size, position => Size(position)).filter(position => {
    place = Place { origin, position }
    not log.queue.waiting.has(place)
      and causes.any(
        cause => not cause.is_empty() and not cause.any(code => log.queue.carries(code, place))
      )
      and not log.queue.is_delivered(place)
  })
}

// The dates that are known to have lost a set of messages, and whether a lost set has no known
// date.
pub data DeletedSets { dates: Set<time.Date>, has_undated: Bool }

pub fn DeletedSets.may_be_of(self, date: time.Date) -> Bool { @has_undated or @dates.has(date) }

// The records that a deleted set carried don't give its date, since they may all have been late.
pub fn DeletedSets.of(log: Logbook) -> DeletedSets {
  codes = named_codes(log).filter(code => not log.archive.reports.has(code))
  var suspects = log.queue.waiting.keys()
  for (code, origin), positions in log.queue.carried {
    if codes.has(code) {
      suspects.append(positions.map(position => Place { origin, position }))
    }
  }

  // If no logged set left such a record out, a deleted set of its own date left it out or sent it.
  var dates = Set<time.Date>()
  for group in suspects.chunks_by(place => place.origin.date) {
    date = group[0].origin.date
    sets = rationed_sets(log, date)
    if group.any(place => sets.all(code => log.queue.carries(code, place))) { dates.add(date) }
  }

  // Each of those dates accounts for one of the codes. An empty report's set may have left none.
  has_undated = codes.size > dates.size
  DeletedSets { dates: dates.union(dates_of_reports_with_no_set(log)), has_undated }
}

fn named_codes(log: Logbook) -> Set<Code> {
  var codes = Set.of(log.queue.carried.map(((code, _), _) => code)).union(log.queue.acknowledged)
  for _, parts in log.archive.reports {
    if parts.heading.basis is :report(code) { codes.add(code) }
  }

  if log.verdict is some(verdict) { codes.add(verdict.code) }
  codes
}

fn dates_of_reports_with_no_set(log: Logbook) -> Set<time.Date> {
  sizes = log.queue.report_sizes()
  var dates = Set<time.Date>()
  for origin, size in sizes {
    // A set that carried nothing of its date could be any report's, if both or neither are empty.
    has_set = log.archive.codes_dated(origin.date).any(code => {
      log.queue.carried.has((code, origin))
        or (is_of_empty_report(log.archive.reports[code]) == (size == 0)
          and not sizes.any(
            (other, _) => other.date == origin.date and log.queue.carried.has((code, other))
          ))
    })

    if not has_set { dates.add(origin.date) }
  }

  dates
}

fn is_of_empty_report(parts: Parts) -> Bool {
  parts.heading.left_out is none and parts.runs().all(run => {
    whole_records(run).all(chars => chars.first() == all_mark or chars.first() == more_mark)
  })
}
