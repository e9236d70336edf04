// The `queue` command.
import time
import ../layout { Layout }
import ../output { Output }
import ../problem { refuse }
import ../queue { Place, Queue }

pub fn list_waiting(queue: Queue, layout: Layout) -> Output {
  claim result.needs_attention == any _, record in queue.waiting { record.priority is :urgent }

  Output {
    lines: queue.lines(queue.places(), layout),
    needs_attention: queue.waiting.any((_, record) => record.priority is :urgent),
  }
}

// Gives up a date's waiting records, and prints them.
pub fn drop_waiting(edit queue: Queue, layout: Layout, date: time.Date) -> Output {
  claim succeeds == any place, _ in old queue.waiting { place.origin.date == date }
  claim every place: Place {
    queue.waiting.get(place)
      == if place.origin.date == date { none } else { (old queue.waiting).get(place) }
  }

  dropped = queue.places().filter(place => place.origin.date == date)
  if dropped.is_empty() { refuse("no record of {date} is waiting") }
  output = Output { lines: queue.lines(dropped, layout) }
  queue.drop_date(date)
  output
}
