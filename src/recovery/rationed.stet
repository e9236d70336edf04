// Which logged messages could explain a record's wait. Both deleted records and deleted sets are
// found by asking that.
import time
import ../code { Code }
import ../logbook { Logbook }
import ../queue { Place }

// The logged sets of messages from which a ration left something out.
pub data Rationed { sets: Map<time.Date, List<Code>> }

pub fn Rationed.of(log: Logbook) -> Rationed {
  Rationed { sets: log.archive.codes_by_date(parts => parts.heading.highest_left_out is not none) }
}

// Those that may have left this record out.
pub fn Rationed.without(self, place: Place, log: Logbook) -> List<Code> {
  codes = @sets.get(place.origin.date) else return []
  codes.filter(code => not log.queue.carries(code, place))
}
