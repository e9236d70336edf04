// Something that's wrong with the input, in words for whoever has to mend it.
pub data Problem { message: Text }

pub fn refuse(take message: Text) -> never { fail Problem { message } }

// Passes on each line that isn't blank or a comment, and adds its number to any problem.
pub fn each_line(text: Str, handle: fn(Str) fails Problem) {
  for index, untrimmed in text.lines() {
    line = untrimmed.trim()
    if line.is_empty() or line.starts_with("#") { continue }
    handle(line) catch problem { refuse("line {index + 1}: {problem.message}") }
  }
}
