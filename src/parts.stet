// The messages of one set that have arrived so far.
part proofs/parts

import ./code { Code }
import ./message { Count, Heading, Message }
import ./pieces { Piece }

pub type Parts { pub readonly code: Code, pub readonly heading: Heading, pieces: Map<Count, Piece> }
  claim every part, _ in @pieces { part <= @heading.total }

// A conflict has a report's code, but disagrees with a message of it that's already here.
pub type Arrival = added | repeat | conflict

// Some consecutive part numbers, with both ends included.
pub data Span { first: Count, last: Count } where first <= last

pub fn Parts.new(code: Code, heading: Heading) -> Parts { Parts { code, heading, pieces: Map() } }

pub spec fn Parts.has_part(self, part: Count) -> Bool { @pieces.has(part) }

pub spec fn Parts.lacks(self, part: Count) -> Bool {
  part <= @heading.total and not @has_part(part)
}

pub spec fn Parts.holds(self, message: Message) -> Bool {
  message.code == @code
    and message.heading == @heading
    and @pieces.get(message.part) == message.piece
}

pub spec fn Parts.contradicts(self, message: Message) -> Bool {
  message.code != @code
    or message.heading != @heading
    or (@has_part(message.part) and not @holds(message))
}

pub fn Parts.add(edit self, message: Message) -> Arrival {
  claim if result is not :added { identical(self, old self) }
  claim @code == old @code and @heading == old @heading

  // Every message is kept unless it's a conflict, so the order in which they arrive doesn't matter.
  claim (result is :conflict) == (old self).contradicts(message)
  claim every other: Message {
    @holds(other) == ((old self).holds(other) or (other == message and result is not :conflict))
  }

  if message.code != @code or message.heading != @heading { return :conflict }
  if @pieces.get(message.part) is some(held) {
    return if held == message.piece { :repeat } else { :conflict }
  }

  @pieces[message.part] = message.piece
  :added
}

pub fn Parts.count(self) -> Size { @pieces.size }

pub fn Parts.is_complete(self) -> Bool {
  claim result == every part in 1..=@heading.total { @has_part(part) }

  proof full_count_leaves_no_gap(@pieces.keys().sorted(), @heading.total)
  @pieces.size == @heading.total
}

pub fn Parts.message(self, part: Count) -> Message? {
  claim (result is not none) == @has_part(part)
  claim if result is some(message) { @holds(message) and message.part == part }

  Message { code: @code, heading: @heading, part, piece: try @pieces.get(part) }
}

// In the order of their numbers.
pub fn Parts.messages(self) -> List<Message> {
  @pieces.keys().sorted().filter_map(part => @message(part))
}

// Whether the run is the pieces of consecutive parts, of which `first` is the first.
pub spec fn Parts.has_run(self, run: [Piece], first: Int) -> Bool {
  1 <= first
    and first + run.size <= @heading.total + 1
    and every index, piece in run { @pieces.get(first + index) == piece }
}

// The pieces in order, with a new list after each gap.
pub fn Parts.runs(self) -> List<List<Piece>> {
  claim every run in result {
    any first in 1..=@heading.total { @has_run(run, first) }
  }

  claim if @is_complete() {
    result.size == 1 and result[0].size == @heading.total and @has_run(result[0], 1)
  }

  arrived = @pieces.keys().sorted()
  var runs = List<List<Piece>>()
  spec var firsts = List<Int>()
  proof full_count_leaves_no_gap(arrived, @heading.total)
  for index, part in arrived {
    invariant firsts.size == runs.size and (runs.size == 0) == (index == 0)
    invariant every at, run in runs { run.size >= 1 and @has_run(run, firsts[at]) }
    invariant index == 0
      or firsts[runs.size - 1] + runs[runs.size - 1].size == arrived[index - 1] + 1
    invariant if @is_complete() and index > 0 { runs.size == 1 and firsts[0] == 1 }

    prove if part > 1 and @pieces.has(part - 1) { index > 0 and arrived[index - 1] == part - 1 }
    spec firsts = if part == 1 or not @pieces.has(part - 1) { firsts + [part] } else { firsts }
    if part == 1 or not @pieces.has(part - 1) { runs.push([]) }
    runs[runs.size - 1].push(@pieces[part])
  }

  runs
}

pub spec fn covers(spans: [Span], part: Int) -> Bool {
  any span in spans { span.first <= part <= span.last }
}

pub fn Parts.missing(self) -> List<Span> {
  // It lists every part that hasn't arrived, and no other.
  claim every part: Count { covers(result, part) == @lacks(part) }

  arrived = @pieces.keys().sorted()
  var spans = List<Span>(), next = 1
  for index, part in arrived {
    invariant next == if index == 0 { 1 } else { arrived[index - 1] + 1 }
    invariant every other: Count {
      covers(spans, other) == (other < next and not arrived.has(other))
    }

    if next < part { spans.push(Span { first: next, last: part - 1 }) }
    next = part + 1
  }

  if next <= @heading.total { spans.push(Span { first: next, last: @heading.total }) }
  spans
}
