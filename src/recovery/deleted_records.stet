// Finds the records that should be waiting, but whose `queue waiting` lines were deleted.
import time
import ../code { Code }
import ../logbook { Logbook }
import ../queue { Origin, Place }
import ./rationed { Rationed }

fn is_unaccounted_for(place: Place, log: Logbook) -> Bool {
  not log.queue.waiting.has(place) and not log.queue.is_delivered(place)
}

// The dates of the reports that the queue may have lost a part of. That includes those with a
// dropped record, which looks just like one whose line is gone.
pub fn dates_to_pack_again(log: Logbook) -> List<time.Date> {
  rationed = Rationed.of(log)
  var dates = Set<time.Date>()
  for origin, size in log.queue.report_sizes() {
    is_whole = size is some(count) and every position in 0..count {
      place = Place { origin, position }
      rationed.without(place, log).is_empty() or not is_unaccounted_for(place, log)
    }

    if not is_whole { dates.add(origin.date) }
  }

  dates.keys().sorted()
}

// The positions of a report's records that should wait and don't. A ration's records are only ever
// dropped together, so while one of them waits, so should the rest, unless base has them.
pub fn lost_positions(log: Logbook, origin: Origin, size: Size) -> List<Size> {
  rationed = Rationed.of(log)

  // For each waiting record, the sets that could be the one that made it wait.
  var causes = Set<List<Code>>()
  for place, _ in log.queue.waiting {
    if place.origin == origin { causes.add(rationed.without(place, log)) }
  }

  causes.retain(codes => not codes.is_empty())
  List.filled_by(size, position => Size(position)).filter(position => {
    place = Place { origin, position }
    causes.any(codes => not codes.any(code => log.queue.carries(code, place)))
      and is_unaccounted_for(place, log)
  })
}
