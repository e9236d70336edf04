// Cuts spelled records into a piece for each message, and finds them again in whichever pieces
// arrive. A record may run on from one piece to the next, so no room is wasted.
part proofs/pieces

import ./wire { record_mark }

// `is_continued` says that the piece ends partway through a record.
pub data Piece { chars: List<u8>, is_continued: Bool }

// How many characters a spelled record takes up.
pub fn cost(record: [u8]) -> Size { record.size + 1 }

spec fn marked(records: [List<u8>]) -> List<u8> {
  records.flat_map(record => [record_mark] + record)
}

pub spec fn stream_of(pieces: [Piece]) -> List<u8> { pieces.flat_map(piece => piece.chars) }

// Whether the pieces are the records and nothing else, and each says truly if a record runs on.
pub spec fn are_cut_from(pieces: [Piece], records: [List<u8>]) -> Bool {
  opaque

  stream_of(pieces) == marked(records) and every index, piece in pieces {
    piece.is_continued
      == (marked(records).get(stream_of(pieces[..index + 1]).size) is some(next)
        and next != record_mark)
  }
}

// There's always a piece, so that a report with no records can be sent.
pub fn cut(records: [List<u8>], room: Int) -> List<Piece> {
  require room >= 1
  claim every piece in result { piece.chars.size <= room }
  claim result.size == max(records.sum(record => record.size + 1).ceil_div(room), 1)
  claim result.flat_map(piece => piece.chars) == marked(records)
  claim not result[result.size - 1].is_continued
  claim are_cut_from(result, records)

  stream = join_marked(records)
  var pieces = List<Piece>(), at = 0
  while stream.size - at > room {
    invariant at == pieces.size * room and (at < stream.size or at == 0)
    invariant pieces.flat_map(piece => piece.chars) == stream[..at]
    invariant every index, piece in pieces {
      piece.is_continued
        == (stream.get(stream_of(pieces[..index + 1]).size) is some(next) and next != record_mark)
    }

    end = at + room
    pieces.push(Piece { chars: stream[at..end], is_continued: stream[end] != record_mark })
    at = end
  }

  pieces.push(Piece { chars: stream[at..], is_continued: false })
  pieces
}

fn join_marked(records: [List<u8>]) -> List<u8> {
  claim result == marked(records) and result.size == records.sum(record => record.size + 1)

  var stream = List<u8>()
  for record in records {
    stream.push(record_mark)
    stream.extend(record)
  }

  stream
}

pub spec fn records_in(run: [Piece]) -> List<List<u8>> {
  records = unmarked(stream_of(run))
  is_cut_short = run.last() is some(last) and last.is_continued and not records.is_empty()
  if is_cut_short { records[..records.size - 1] } else { records }
}

// Returns the records that lie wholly within a run of consecutive pieces.
pub fn whole_records(run: [Piece]) -> List<List<u8>> {
  claim result == records_in(run)

  var records = split_marked(run.flat_map(piece => piece.chars))
  if run.last() is some(last) and last.is_continued { _ = records.pop() }
  records
}

// What comes before the first mark is the end of a record whose start was lost.
spec fn unmarked(stream: [u8]) -> List<List<u8>> {
  char = stream.last() else return []
  records = unmarked(stream[..stream.size - 1])
  if char == record_mark { return records + [[]] }
  last = records.last() else return []
  records[..records.size - 1] + [last + [char]]
}

fn split_marked(stream: [u8]) -> List<List<u8>> {
  claim result == unmarked(stream)

  var records = List<List<u8>>()
  for char in stream {
    if char == record_mark {
      records.push([])
    } else if edit records.last() is some(record) {
      record.push(char)
    }
  }

  records
}
