// Finds the dates of the sets of messages that were deleted from the convoy's log, since base may
// mean one of those when it acknowledges by date.
import time
import ../code { Code }
import ../late { is_late }
import ../logbook { Logbook }
import ../parts { Parts }
import ../pieces { whole_records }
import ../queue { Place }
import ./rationed { Rationed }

// The dates that are known to have lost a set of messages, and whether any lost set has no known
// date.
pub data DeletedSets { dates: Set<time.Date>, has_undated: Bool }

pub fn DeletedSets.may_be_of(self, date: time.Date) -> Bool { @has_undated or @dates.has(date) }

pub fn DeletedSets.of(log: Logbook) -> DeletedSets {
  codes = named_codes(log).filter(code => not log.archive.sets.has(code))
  dates = dates_of_unexplained_records(codes, log)

  // A set has just one date, so each of these dates accounts for a different one of the codes. Any
  // code beyond those could be of any date.
  has_undated = codes.size > dates.size

  // These dates aren't counted above, since an empty report's set leaves no code behind.
  DeletedSets { dates: dates.union(dates_of_reports_with_no_set(log)), has_undated }
}

// A record that waits was left out by a set of its own date. One that a deleted set carried was
// either left out like that, and then sent late, or else the deleted set was of its date. So in
// each case, if no logged set could have left the record out, its date has lost a set.
fn dates_of_unexplained_records(deleted: Set<Code>, log: Logbook) -> Set<time.Date> {
  var places = log.queue.waiting.keys()
  for (code, origin), positions in log.queue.carried {
    if deleted.has(code) {
      places.append(positions.map(position => Place { origin, position }))
    }
  }

  rationed = Rationed.of(log)
  unexplained = places.filter(place => rationed.without(place, log).is_empty())
  Set.of(unexplained.map(place => place.origin.date))
}

// Every code that the log mentions, other than as a message's own.
fn named_codes(log: Logbook) -> Set<Code> {
  var codes = Set.of(log.queue.carried.map(((code, _), _) => code)).union(log.queue.acknowledged)
  codes.extend(log.archive.baseline_codes())
  if log.verdict is some(verdict) { codes.add(verdict.code) }
  codes
}

// Each report in the queue was packed into at least one set.
fn dates_of_reports_with_no_set(log: Logbook) -> Set<time.Date> {
  sets = log.archive.codes_by_date(_ => true)
  carried_dates = Set.of(log.queue.carried.map(((code, origin), _) => (code, origin.date)))
  var dates = Set<time.Date>()
  for origin, size in log.queue.report_sizes() {
    // A set that carried nothing of its date could be any report's, if both or neither are empty.
    has_set = sets.get(origin.date) is some(codes) and codes.any(code => {
      log.queue.carried.has((code, origin))
        or (not carried_dates.has((code, origin.date))
          and is_of_empty_report(log.archive.sets[code]) == (size == 0))
    })

    if not has_set { dates.add(origin.date) }
  }

  dates
}

fn is_of_empty_report(parts: Parts) -> Bool {
  parts.heading.highest_left_out is none
    and parts.runs().all(run => whole_records(run).all(chars => is_late(chars)))
}
