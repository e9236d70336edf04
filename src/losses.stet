// What the rest of the convoy's log shows of the lines that it has lost.
import time
import ./code { Code }
import ./late { is_late }
import ./logbook { Logbook }
import ./parts { Parts }
import ./pieces { whole_records }
import ./queue { Origin, Place }

// The codes of each date's logged sets of messages.
fn sets_by_date(log: Logbook, is_wanted: fn(Parts) -> Bool) -> Map<time.Date, List<Code>> {
  var sets = Map<time.Date, List<Code>>()
  for code, parts in log.archive.reports {
    if is_wanted(parts) { sets.get_or_insert(parts.heading.date, []).push(code) }
  }

  sets
}

// The logged sets of messages from which a ration left something out.
data Rationed { sets: Map<time.Date, List<Code>> }

fn Rationed.of(log: Logbook) -> Rationed {
  Rationed { sets: sets_by_date(log, parts => parts.heading.left_out is not none) }
}

// Those that may have left this record out.
fn Rationed.without(self, place: Place, log: Logbook) -> List<Code> {
  codes = @sets.get(place.origin.date) else return []
  codes.filter(code => not log.queue.carries(code, place))
}

// ## Lost records

fn is_unaccounted_for(place: Place, log: Logbook) -> Bool {
  not log.queue.waiting.has(place) and not log.queue.is_delivered(place)
}

// The dates of the reports that the queue may have lost a part of. That includes those with a
// dropped record, which looks just like one whose line is gone.
pub fn dates_to_pack_again(log: Logbook) -> List<time.Date> {
  rationed = Rationed.of(log)
  var dates = Set<time.Date>()
  for origin, size in log.queue.report_sizes() {
    is_whole = size is some(count) and every position in 0..count {
      place = Place { origin, position }
      rationed.without(place, log).is_empty() or not is_unaccounted_for(place, log)
    }

    if not is_whole { dates.add(origin.date) }
  }

  dates.keys().sorted()
}

// The positions of a report's records that should wait and don't. A ration's records are only ever
// dropped together, so while one of them waits, so should the rest, unless base has them.
pub fn lost_positions(log: Logbook, origin: Origin, size: Size) -> List<Size> {
  rationed = Rationed.of(log)

  // For each waiting record, the sets that could be the one that made it wait.
  var causes = Set<List<Code>>()
  for place, _ in log.queue.waiting {
    if place.origin == origin { causes.add(rationed.without(place, log)) }
  }

  causes.retain(codes => not codes.is_empty())
  List.filled_by(size, position => Size(position)).filter(position => {
    place = Place { origin, position }
    causes.any(codes => not codes.any(code => log.queue.carries(code, place)))
      and is_unaccounted_for(place, log)
  })
}

// ## Lost messages

// The dates that are known to have lost a set of messages, and whether any lost set has no known
// date.
pub data DeletedSets { dates: Set<time.Date>, has_undated: Bool }

pub fn DeletedSets.may_be_of(self, date: time.Date) -> Bool { @has_undated or @dates.has(date) }

// The records that a deleted set carried don't give its date, since they may all have been late.
pub fn DeletedSets.of(log: Logbook) -> DeletedSets {
  codes = named_codes(log).filter(code => not log.archive.reports.has(code))
  var places = log.queue.waiting.keys()
  for (code, origin), positions in log.queue.carried {
    if codes.has(code) {
      places.append(positions.map(position => Place { origin, position }))
    }
  }

  // If no logged set left such a record out, a deleted set of its own date left it out or sent it.
  rationed = Rationed.of(log)
  dates = Set.of(
    places.filter(place => rationed.without(place, log).is_empty()).map(place => place.origin.date)
  )

  // Each of those dates accounts for one of the codes. A report with no set may not, since an empty
  // one's set leaves no code behind.
  has_undated = codes.size > dates.size
  DeletedSets { dates: dates.union(dates_of_reports_with_no_set(log)), has_undated }
}

fn named_codes(log: Logbook) -> Set<Code> {
  var codes = Set.of(log.queue.carried.map(((code, _), _) => code)).union(log.queue.acknowledged)
  codes.extend(log.archive.baseline_codes())
  if log.verdict is some(verdict) { codes.add(verdict.code) }
  codes
}

fn dates_of_reports_with_no_set(log: Logbook) -> Set<time.Date> {
  sets = sets_by_date(log, _ => true)
  carried_dates = Set.of(log.queue.carried.map(((code, origin), _) => (code, origin.date)))
  var dates = Set<time.Date>()
  for origin, size in log.queue.report_sizes() {
    // A set that carried nothing of its date could be any report's, if both or neither are empty.
    has_set = sets.get(origin.date) is some(codes) and codes.any(code => {
      log.queue.carried.has((code, origin))
        or (not carried_dates.has((code, origin.date))
          and is_of_empty_report(log.archive.reports[code]) == (size == 0))
    })

    if not has_set { dates.add(origin.date) }
  }

  dates
}

fn is_of_empty_report(parts: Parts) -> Bool {
  parts.heading.left_out is none
    and parts.runs().all(run => whole_records(run).all(chars => is_late(chars)))
}
