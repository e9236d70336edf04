// The messages of one report that have arrived so far.
import ./code { Code }
import ./message { Count, Heading, Message }
import ./pieces { Piece }

pub type Parts { pub readonly code: Code, pub readonly heading: Heading, pieces: Map<Count, Piece> }
  claim every part, _ in @pieces { part <= @heading.total }

// A conflict has a report's code, but disagrees with a message of it that's already here.
pub type Arrival = added | repeat | conflict

// Some consecutive part numbers, with both ends included.
pub data Span { first: Count, last: Count } where first <= last

pub fn Parts.new(code: Code, heading: Heading) -> Parts { Parts { code, heading, pieces: Map() } }

pub fn Parts.add(edit self, message: Message) -> Arrival {
  claim if result is not :added { identical(self, old self) }

  if message.code != @code or message.heading != @heading { return :conflict }
  if @pieces.get(message.part) is some(held) {
    return if held == message.piece { :repeat } else { :conflict }
  }

  @pieces[message.part] = message.piece
  :added
}

pub fn Parts.count(self) -> Size { @pieces.size }

pub fn Parts.is_complete(self) -> Bool { @pieces.size == @heading.total }

pub fn Parts.message(self, part: Count) -> Message? {
  Message { code: @code, heading: @heading, part, piece: try @pieces.get(part) }
}

// In the order of their numbers.
pub fn Parts.messages(self) -> List<Message> {
  @pieces.keys().sorted().filter_map(part => @message(part))
}

// The pieces in order, with a new list after each gap.
pub fn Parts.runs(self) -> List<List<Piece>> {
  var runs = List<List<Piece>>()
  for part in @pieces.keys().sorted() {
    if part == 1 or not @pieces.has(part - 1) { runs.push([]) }
    runs[runs.size - 1].push(@pieces[part])
  }

  runs
}

spec fn covers(spans: [Span], part: Int) -> Bool {
  any span in spans { span.first <= part <= span.last }
}

pub fn Parts.missing(self) -> List<Span> {
  // It lists every part that hasn't arrived, and no other.
  claim every part: Count {
    covers(result, part) == (part <= @heading.total and not @pieces.has(part))
  }

  arrived = @pieces.keys().sorted()
  var spans = List<Span>(), next = 1
  for index, part in arrived {
    invariant next == if index == 0 { 1 } else { arrived[index - 1] + 1 }
    invariant every other: Count {
      covers(spans, other) == (other < next and not arrived.has(other))
    }

    if next < part { spans.push(Span { first: next, last: part - 1 }) }
    next = part + 1
  }

  if next <= @heading.total { spans.push(Span { first: next, last: @heading.total }) }
  spans
}
