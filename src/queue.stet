// The records that rations have left out, which wait on the convoy until base has them.
part queue_log

import time
import ./archive { Archive }
import ./code { Code }
import ./identity { Identity, RecordPriority }
import ./layout { Layout, Priority }
import ./recovery/deleted_reports
import ./report { Draft, Record, parse_record }

// Names a report. `number` counts the reports of its date that were first packed before it.
pub data Origin { date: time.Date, number: Size }

// Names one record of a report, so that equal records are told apart.
pub data Place { origin: Origin, position: Size }

// The queue's order.
pub fn Place.rank(self) -> (time.Date, Size, Size) { (@origin.date, @origin.number, @position) }

// A record waits as text, so that it outlives a change of layout. `text` has no priority in front.
pub data Waiting { priority: Priority, text: Text }

pub fn Waiting.of(record: Record, layout: Layout) -> Waiting {
  // It reads back exactly, with the priority that it had.
  claim if record.is_as_read(layout) { result.record(layout) == record }

  bare = Record { ..record, priority: layout.kinds[record.kind].priority }
  Waiting { priority: record.priority, text: bare.line(layout) }
}

// Returns none if the layout can't read it.
pub fn Waiting.record(self, layout: Layout) -> Record? {
  claim if result is some(record) { record.priority == @priority and record.suits(layout) }

  line = parse_record(@text, layout) catch _ { return none }
  Record { ..line.record, priority: @priority }
}

pub fn Waiting.line(self, layout: Layout) -> Text {
  current = if @record(layout) is some(record) { Waiting.of(record, layout) } else { self }
  "{@priority.name} {current.text}"
}

pub data Late { place: Place, record: Record }

// What's waiting, in the queue's order: the records that the layout can read, and the others.
pub data Backlog { readable: List<Late> = [], unreadable: List<Place> = [] }

pub spec fn Backlog.has(self, place: Place) -> Bool {
  @unreadable.has(place) or any late in @readable { late.place == place }
}

pub type Queue {
  // Every report that has been packed.
  origins: Set<Origin>,

  // What they were packed as, oldest first. A report has no identity if that line of the log was
  // deleted, and several if it was written with other priorities that came to the same thing.
  identities: Set<(Origin, Identity)>,
  pub readonly waiting: Map<Place, Waiting>,

  // The positions of a report's records that went in the messages with a code.
  pub readonly carried: Map<(Code, Origin), Set<Size>>,
  pub readonly acknowledged: Set<Code>,
}

pub fn Queue.new() -> Queue {
  Queue { origins: Set(), identities: Set(), waiting: Map(), carried: Map(), acknowledged: Set() }
}

pub fn Queue.carries(self, code: Code, place: Place) -> Bool {
  @carried.get((code, place.origin)) is some(positions) and positions.has(place.position)
}

// Whether base has acknowledged any messages that carried the record.
pub fn Queue.is_delivered(self, place: Place) -> Bool {
  @acknowledged.any(code => @carries(code, place))
}

// How many records each report has, unless its `queue report` line was deleted.
pub fn Queue.report_sizes(self) -> Map<Origin, Size?> {
  var sizes = Map<Origin, Size?>()
  for origin in @origins { sizes[origin] = none }
  for (origin, identity) in @identities { sizes[origin] = identity.record_count() }
  sizes
}

// Finds the report among those packed before, or else adds it.
pub fn Queue.register(edit self, draft: Draft, layout: Layout, archive: Archive) -> Origin {
  claim result.date == draft.report.date

  Draft { report, written_priorities } = draft

  // A change of layout can make two reports equal, and then only their texts tell them apart. Each
  // text leaves an identity that it fits, so it finds the same report ever after.
  identity = Identity.of(report.records, layout)
  if @first_known(report.date, known => known.could_be_written_as(identity, written_priorities))
      is some(origin) {
    return origin
  }

  origin = deleted_reports.reclaim(edit self, report, layout, archive)
    else @first_known(report.date, known => known.matches(identity))
    else @new_origin(report.date)
  @identities.add((origin, identity))
  origin
}

fn Queue.first_known(self, date: time.Date, is_it: fn(Identity) -> Bool) -> Origin? {
  claim if result is some(origin) { origin.date == date }

  for (origin, identity) in @identities {
    if origin.date == date and is_it(identity) { return origin }
  }

  none
}

fn Queue.new_origin(edit self, date: time.Date) -> Origin {
  var number: Size = 0
  for origin in @origins {
    if origin.date == date { number = max(number, origin.number + 1) }
  }

  @origins.add(Origin { date, number })
  Origin { date, number }
}

pub fn Queue.carry(edit self, code: Code, place: Place) {
  claim every other_code: Code {
    every other: Place {
      @carries(other_code, other)
        == ((old self).carries(other_code, other) or (other_code == code and other == place))
    }
  }

  @carried.get_or_insert((code, place.origin), Set()).add(place.position)
}

// Moves the notes that a report's records were carried to a spare number, but for the confirmed
// ones. An ACK of those messages then no longer counts for the others.
pub fn Queue.set_aside_unconfirmed(edit self, origin: Origin, confirmed: Set<Size>) {
  doubtful =
    @carried.filter(((_, other), positions) => other == origin and not confirmed.has_all(positions))
  if doubtful.is_empty() { return }
  spare = @new_origin(origin.date)
  for (code, _), positions in doubtful {
    @carried[(code, spare)] = positions.difference(confirmed)
    @carried[(code, origin)].retain_all(confirmed)
  }

  @carried.retain((_, positions) => not positions.is_empty())
}

// Has a record wait, unless it does already or base has it.
pub fn Queue.hold(edit self, place: Place, take record: Waiting) {
  if not @waiting.has(place) and not @is_delivered(place) { @waiting[place] = record }
}

pub fn Queue.acknowledge(edit self, code: Code) {
  claim every place: Place {
    @waiting.get(place) == if @carries(code, place) { none } else { (old @waiting).get(place) }
  }

  @acknowledged.add(code)
  delivered = Set.of(@waiting.keys().filter(place => @carries(code, place)))
  @waiting.retain((place, _) => not delivered.has(place))
}

pub fn Queue.drop_date(edit self, date: time.Date) {
  @waiting.retain((place, _) => place.origin.date != date)
}

// The places of the waiting records, in the queue's order.
pub fn Queue.places(self) -> List<Place> {
  claim every place: Place { result.has(place) == @waiting.has(place) }

  @waiting.keys().sorted_by(place => place.rank())
}

spec fn Queue.reads_as(self, place: Place, record: Record?, layout: Layout) -> Bool {
  @waiting.get(place) is some(waiting) and waiting.record(layout) == record
}

// What's waiting of every report but one.
pub fn Queue.backlog(self, own: Origin, layout: Layout) -> Backlog {
  claim every place: Place {
    result.has(place) == (@waiting.has(place) and place.origin != own)
  }

  claim every late in result.readable { @reads_as(late.place, late.record, layout) }
  claim every place in result.unreadable { @reads_as(place, none, layout) }

  var backlog = Backlog {}
  places = @places()
  for index, place in places {
    invariant every other: Place {
      backlog.has(other) == (places[..index].has(other) and other.origin != own)
    }

    if place.origin == own { continue }
    if @waiting[place].record(layout) is some(record) {
      backlog.readable.push(Late { place, record })
    } else {
      backlog.unreadable.push(place)
    }
  }

  backlog
}

// Lists some waiting records, each under its report's date.
pub fn Queue.lines(self, places: [Place], layout: Layout) -> List<Text> {
  var lines = List<Text>()
  for group in places.chunks_by(place => place.origin) {
    lines.push("report {group[0].origin.date}")
    for place in group { lines.push(@waiting[place].line(layout)) }
  }

  lines
}
