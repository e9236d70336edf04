// Recognizes a report whose `queue report` line was deleted, by what the log still has of its
// records: those that wait, and those in messages that today's layout can read.
import ../archive { Archive }
import ../code { Code }
import ../layout { Layout }
import ../queue { Origin, Queue }
import ../report { Record, Report }
import ../unpack { Outcome }

// A record of such a report. It's none if it waits, and the layout can't read it.
data Remnant { position: Size, record: Record? }

// Returns the report's origin in the queue, if it's one whose line was deleted.
pub fn reclaim(edit queue: Queue, report: Report, layout: Layout, archive: Archive) -> Origin? {
  claim if result is some(origin) { origin.date == report.date }

  unnamed = queue.report_sizes()
    .filter((origin, size) => origin.date == report.date and size is none)
    .keys()
  if unnamed.is_empty() { return none }

  outcomes = archive.rebuild(layout)
  var candidates = List<(Origin, List<Remnant>)>()
  for origin in unnamed {
    remnants = remnants_of(origin, queue, outcomes, layout)
    if not remnants.is_empty()
        and remnants.all(remnant => remnant.is_in(report, layout))
        and could_have_size(origin, report.records.size, queue, archive) {
      candidates.push((origin, remnants))
    }
  }

  // Several only fit if they differ in their priorities, so take the nearest.
  (origin, remnants) = try candidates.max_by(((_, found)) => {
    found.all(remnant => remnant.record == report.records[remnant.position])
  })

  // The report may be a correction of a record that couldn't be compared, and an ACK of the old
  // value mustn't count for the new one.
  queue.set_aside_unconfirmed(origin, Set.of(remnants.map(remnant => remnant.position)))
  origin
}

// A priority that's left to the layout may have changed with it.
fn Remnant.is_in(self, report: Report, layout: Layout) -> Bool {
  @record is some(earlier)
    and report.records.get(@position) is some(record)
    and (record.kind, record.values) == (earlier.kind, earlier.values)
    and (record.priority == earlier.priority
      or record.priority == layout.kinds[record.kind].priority)
}

fn remnants_of(
  origin: Origin,
  queue: Queue,
  outcomes: Map<Code, Outcome>,
  layout: Layout,
) -> List<Remnant> {
  var remnants = List<Remnant>()
  for place, waiting in queue.waiting {
    if place.origin == origin {
      remnants.push(Remnant { position: place.position, record: waiting.record(layout) })
    }
  }

  for (code, other), positions in queue.carried {
    if other != origin { continue }
    some(:whole(own, late, _)) = outcomes.get(code) else continue
    records = late.first_where(group => group.origin == origin)?.records else own
    if records.size != positions.size { continue }  // Some were set aside.
    for index, position in positions.keys().sorted() {
      remnants.push(Remnant { position, record: records[index] })
    }
  }

  remnants
}

// Packing has each record wait or notes that it was carried. So the positions that are noted count
// the report's records, unless the log shows that some have since been dropped or lost.
fn could_have_size(origin: Origin, size: Size, queue: Queue, archive: Archive) -> Bool {
  noted = noted_positions(origin, queue)
  has_gap = noted.any(position => position >= noted.size)
  if has_gap or lacks_what_was_left_out(origin, queue, archive) {
    noted.all(position => position < size)
  } else {
    size == noted.size
  }
}

fn noted_positions(origin: Origin, queue: Queue) -> Set<Size> {
  var noted = Set<Size>()
  for place, _ in queue.waiting {
    if place.origin == origin { noted.add(place.position) }
  }

  for (_, other), positions in queue.carried {
    if other == origin { noted.add_all(positions) }
  }

  noted
}

// Whether a set that carried some of the report says that it left out a record of some priority,
// and no waiting record could be that one.
fn lacks_what_was_left_out(origin: Origin, queue: Queue, archive: Archive) -> Bool {
  waiting = queue.waiting.filter((place, _) => place.origin == origin)
  queue.carried.any(((code, other), _) => {
    other == origin
      and archive.sets.get(code)?.heading.highest_left_out is some(priority)
      and not waiting.any(
        (place, record) => record.priority == priority and not queue.carries(code, place)
      )
  })
}
