// Splits a layout or a report into numbered lines, without its blank lines and comments.
import ./problem { Problem, refuse }
import ./proofs/words { is_word }

// Whether it's one line that's neither trimmed nor skipped when it's read.
pub spec fn is_kept_whole(line: [u8]) -> Bool {
  line.size > 0
    and is_word(line[..1])
    and is_word(line[line.size - 1..])
    and line[0] != '#'
    and not line.has('\n')
}

pub data NumberedLine { number: Int, text: Str }

pub fn NumberedLine.blame(self, problem: Problem) -> never {
  refuse("line {@number}: {problem.message}")
}

// Each line that isn't blank or a comment.
pub fn content_lines(text: Str) -> List<NumberedLine> {
  spec all = text.lines()
  claim if every line in all { is_kept_whole(line) } {
    result.size == all.size and every index, line in all { result[index].text == line }
  }

  var lines = List<NumberedLine>()
  for index, untrimmed in text.lines() {
    invariant if every line in all { is_kept_whole(line) } {
      lines.size == index and every done in 0..index { lines[done].text == all[done] }
    }

    line = untrimmed.trim()
    if not line.is_empty() and not line.starts_with("#") {
      lines.push(NumberedLine { number: index + 1, text: line })
    }
  }

  lines
}

// Passes on each line that isn't blank or a comment, and adds its number to any problem.
pub fn each_line(text: Str, handle: fn(Str) fails Problem) {
  for line in content_lines(text) {
    handle(line.text) catch problem { line.blame(problem) }
  }
}
