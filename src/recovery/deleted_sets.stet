// Finds the dates of the sets of messages that were deleted from the convoy's log, since base may
// mean one of those when it acknowledges by date.
import time
import ../code { Code }
import ../late { is_late }
import ../logbook { Logbook }
import ../parts { Parts }
import ../pieces { whole_records }
import ../queue { Place }
import ./rationed { Rationed }

// The dates that are known to have lost a set of messages, and whether any lost set has no known
// date.
pub data DeletedSets { dates: Set<time.Date>, has_undated: Bool }

pub fn DeletedSets.may_be_of(self, date: time.Date) -> Bool { @has_undated or @dates.has(date) }

// The records that a deleted set carried don't give its date, since they may all have been late.
pub fn DeletedSets.of(log: Logbook) -> DeletedSets {
  codes = named_codes(log).filter(code => not log.archive.reports.has(code))
  var places = log.queue.waiting.keys()
  for (code, origin), positions in log.queue.carried {
    if codes.has(code) {
      places.append(positions.map(position => Place { origin, position }))
    }
  }

  // If no logged set left such a record out, a deleted set of its own date left it out or sent it.
  rationed = Rationed.of(log)
  dates = Set.of(
    places.filter(place => rationed.without(place, log).is_empty()).map(place => place.origin.date)
  )

  // Each of those dates accounts for one of the codes. A report with no set may not, since an empty
  // one's set leaves no code behind.
  has_undated = codes.size > dates.size
  DeletedSets { dates: dates.union(dates_of_reports_with_no_set(log)), has_undated }
}

fn named_codes(log: Logbook) -> Set<Code> {
  var codes = Set.of(log.queue.carried.map(((code, _), _) => code)).union(log.queue.acknowledged)
  codes.extend(log.archive.baseline_codes())
  if log.verdict is some(verdict) { codes.add(verdict.code) }
  codes
}

fn dates_of_reports_with_no_set(log: Logbook) -> Set<time.Date> {
  sets = log.archive.codes_by_date(_ => true)
  carried_dates = Set.of(log.queue.carried.map(((code, origin), _) => (code, origin.date)))
  var dates = Set<time.Date>()
  for origin, size in log.queue.report_sizes() {
    // A set that carried nothing of its date could be any report's, if both or neither are empty.
    has_set = sets.get(origin.date) is some(codes) and codes.any(code => {
      log.queue.carried.has((code, origin))
        or (not carried_dates.has((code, origin.date))
          and is_of_empty_report(log.archive.reports[code]) == (size == 0))
    })

    if not has_set { dates.add(origin.date) }
  }

  dates
}

fn is_of_empty_report(parts: Parts) -> Bool {
  parts.heading.left_out is none
    and parts.runs().all(run => whole_records(run).all(chars => is_late(chars)))
}
