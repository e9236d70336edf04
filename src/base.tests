import ./convoy/send { SendOptions, send }
import ./samples { Line, as_draft, generated_report, sample_layout }

fn messages_for(lines: [Line]) -> List<Text> {
  var log = Logbook(:convoy)
  send(edit log, sample_layout(41), as_draft(generated_report(lines)), SendOptions {}).lines
}

// The time comes first because a byte-order mark at the very start of the input is no damage.
fn is_reported_as_damaged(text: Str) -> Bool {
  var log = Logbook(:base)
  output = receive(edit log, sample_layout(), "18:02 {text}") catch _ { return false }
  output.needs_attention and output.notes.has("line 1: ignored a damaged message")
}

test "base warns of any message with a character lost, changed or added" (
  lines: List<Line>,
  which: u8,
  char: Char,
) {
  messages = messages_for(lines)
  sent = messages[which % messages.size]
  for at in 0..sent.size {
    expect is_reported_as_damaged("{sent[..at]}{sent[at + 1..]}")
    if char.is_space() { continue }  // That makes two words, as in the next test.
    changed = "{sent[..at]}{char}{sent[at + 1..]}"
    expect is_reported_as_damaged(changed) == (changed != sent)
    expect is_reported_as_damaged("{sent[..at]}{char}{sent[at..]}")
  }
}

// With no numbers and no record mark, what's left of a message is like any other long word.
test "base warns of a first message that's broken in two, or has lost its numbers" (line: Line) {
  sent = messages_for([line])[0]
  for at in 0..sent.size {
    expect is_reported_as_damaged("{sent[..at]} {sent[at + 1..]}")
  }

  expect is_reported_as_damaged(sent.cut(':').1 else panic("it's a message"))
}
