// Says how to mend a log that has a damaged line, from what the line may have held.
import ../logbook { Logbook }
import ../message { looks_like_message }
import ../queue { Queue, is_queue_line }
import ./deleted_records { dates_to_pack_again }

// `at` is the line's index in the text, and `log` has all of the text's undamaged lines.
pub fn advice(text: Str, at: Size, log: Logbook) -> Text {
  lines = text.lines()
  is_cut_short = at == lines.size - 1 and not text.ends_with("\n")
  if log.end is :base
      or (not is_cut_short and held_only_a_message(lines[at], lines[..at], log.queue)) {
    return "it's damaged, and it's safe to delete this line"
  }

  // The line's own date may be what's damaged, so this gives the dates that the others point to.
  repack = "it's damaged, so delete this line, and pack any report that it names again"
  dates = dates_to_pack_again(log).map(date => "{date}")
  if dates.is_empty() { return repack }
  "{repack}\nwhatever it names, pack these dates' reports again until base has them: {dates.join(", ")}"
}

// A message is one word, and comes before the queue. Damage that ran on from it into the queue
// would have taken a `queue report` line, since those come first.
fn held_only_a_message(damaged: Str, lines_above: [Str], queue: Queue) -> Bool {
  damaged.words().list() is [word]
    and looks_like_message(word)
    and not lines_above.any(line => is_queue_line(line))
    and queue.report_sizes().all((_, size) => size is not none)
}
