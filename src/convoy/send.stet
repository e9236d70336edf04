// The `pack` command.
import ../archive { Archive }
import ../baseline { Baseline }
import ../code { Code }
import ../layout { Layout }
import ../logbook { Logbook }
import ../message { Count, max_count }
import ../output { Output }
import ../pack { Packed, pack }
import ../problem { refuse }
import ../queue { Backlog, Origin, Place, Queue, Waiting }
import ../recovery/deleted_records
import ../recovery/old_log
import ../report { Draft, Report }
import ./wording

// By default there's no ration, differences are used if there's a baseline, and nothing goes late.
pub data SendOptions {
  max_messages: Count = max_count,
  in_full: Bool = false,
  catch_up: Bool = false,
}

// Packs a report, keeps its messages in case base asks for them again, and queues what's left out.
pub fn send(edit log: Logbook, layout: Layout, draft: Draft, options: SendOptions) -> Output {
  // No line that's to be sent is over the limit, and there are no more than the ration.
  claim if succeeds {
    result.lines.size <= options.max_messages
      and every line in result.lines { line.size <= layout.limit }
  }

  // Differences are only taken from the acknowledged report.
  claim before pack(_, _, used, _, _) {
    if used.basis is :report(code) { (old log).acknowledged() == code }
  }

  // The lines are the messages that `pack` made of this report, so its claims are about them.
  claim before pack(given, given_layout, _, ration, _) {
    given == draft.report and given_layout == layout and ration == options.max_messages
  }

  claim if succeeds {
    last pack returned packed
      and result.lines.size == packed.messages.size
      and (every index, line in result.lines { line.bytes == packed.messages[index].chars() })
  }

  // The late records are the queue's, and there are none unless it's catching up.
  claim before pack(_, _, _, _, given) {
    if options.catch_up {
      last Queue.backlog returned waiting and given == waiting
    } else {
      given == Backlog {}
    }
  }

  claim before Queue.backlog(_, excluded, _) {
    last Queue.register returned own and excluded == own
  }

  // It asks for attention just when an urgent record is left out, or a late one can't be read.
  claim if succeeds {
    last pack returned packed
      and result.needs_attention
        == (packed.unsent.any(item => item.record.priority is :urgent)
          or (last Queue.backlog returned waiting and not waiting.unreadable.is_empty()))
  }

  // The queue is told of these messages, as this report's, so `queue_unsent`'s claims hold of them.
  claim if succeeds { queue_unsent returned _ }
  claim before queue_unsent(_, given, given_origin, _) {
    last pack returned packed
      and last Queue.register returned own
      and given == packed
      and given_origin == own
  }

  // What's left out waits, unless base has it. Whatever was waiting still is, even if it's sent.
  claim if succeeds {
    last pack returned packed and last Queue.register returned own and every item in packed.unsent {
      log.queue.waiting.has(item.place(own)) or log.queue.is_delivered(item.place(own))
    }
  }

  claim every place, record in old log.queue.waiting { log.queue.waiting.get(place) == record }

  // It refuses nothing that `pack` accepts, unless the log has another report with the same code.
  claim if fails { pack failed _ or Archive.add returned :conflict }

  // Each message is logged, so that it can be sent again.
  claim if succeeds {
    last pack returned packed and every message in packed.messages { log.archive.holds(message) }
  }

  // Sending a report doesn't acknowledge it.
  claim log.verdict == old log.verdict

  report = draft.report
  earlier = if options.in_full { none } else { acknowledged_baseline(log, layout) }
  baseline = earlier else Baseline.of_layout(layout)
  origin = log.queue.register(draft, layout, log.archive)
  for (code, position) in old_log.carried_before(report, log.archive, log.queue, layout) {
    log.queue.carry(code, Place { origin, position })
  }

  lost = deleted_records.lost_positions(log, origin, report.records.size)
  backlog = if options.catch_up { log.queue.backlog(origin, layout) } else { Backlog {} }
  packed = pack(report, layout, baseline, options.max_messages, backlog) catch problem {
    refuse(wording.not_packed(problem.message, log.queue))
  }

  for index, message in packed.messages {
    invariant every done in packed.messages[..index] { log.archive.holds(done) }

    if log.archive.add(message) is :conflict {
      refuse(wording.not_packed(wording.same_code, log.queue))
    }
  }

  queue_again(edit log.queue, lost, report, origin, layout)
  queue_unsent(edit log.queue, packed, origin, layout)
  Output {
    lines: packed.messages.map(message => message.text()),
    notes: report.warnings(layout)
      + wording.pack_notes(packed, baseline, backlog, log.queue, layout),
    needs_attention: packed.unsent.any(item => item.record.priority is :urgent)
      or not backlog.unreadable.is_empty(),
  }
}

// Has the records whose lines were deleted from the log wait again, even if they're being sent.
fn queue_again(
  edit queue: Queue,
  positions: [Size],
  report: Report,
  origin: Origin,
  layout: Layout,
) {
  claim every place, record in old queue.waiting { queue.waiting.get(place) == record }

  for position in positions {
    queue.hold(Place { origin, position }, Waiting.of(report.records[position], layout))
  }
}

// Notes which records the messages carry, and has the others wait.
fn queue_unsent(edit queue: Queue, packed: Packed, own: Origin, layout: Layout) {
  claim every code: Code {
    every place: Place {
      queue.carries(code, place)
        == ((old queue).carries(code, place)
          or (code == packed.code and any item in packed.sent { item.place(own) == place }))
    }
  }

  claim every item in packed.unsent {
    queue.waiting.has(item.place(own)) or queue.is_delivered(item.place(own))
  }

  claim every place, record in old queue.waiting { queue.waiting.get(place) == record }

  // A record only begins to wait if it was left out, and base has never acknowledged it.
  claim every place, record in queue.waiting {
    (old queue.waiting).has(place)
      or (not queue.is_delivered(place) and any item in packed.unsent {
        item.place(own) == place and record == Waiting.of(item.record, layout)
      })
  }

  for index, item in packed.sent {
    invariant every code: Code {
      every place: Place {
        queue.carries(code, place)
          == ((old queue).carries(code, place)
            or (code == packed.code
              and any done in packed.sent[..index] { done.place(own) == place }))
      }
    }

    queue.carry(packed.code, item.place(own))
  }

  for item in packed.unsent { queue.hold(item.place(own), Waiting.of(item.record, layout)) }
}

// Returns none if there isn't one, or it can't be rebuilt, as after a change of layout.
fn acknowledged_baseline(log: Logbook, layout: Layout) -> Baseline? {
  code = try log.acknowledged()
  outcomes = log.archive.rebuild(layout)
  if outcomes.get(code) is some(:whole(_, _, baseline)) { baseline } else { none }
}
