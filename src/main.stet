// The command line. This is the only module that reads or writes anything.
import cli
import io
import time
import ./base
import ./convoy/hear { hear }
import ./convoy/queue_command { drop_waiting, list_waiting }
import ./convoy/send { SendOptions, send }
import ./layout { Layout }
import ./logbook { End, Logbook }
import ./message { Count, max_count }
import ./output { Output }
import ./problem { Problem, refuse }
import ./report { Draft }

// Nothing is printed until the log is saved, so base never acknowledges a report that it hasn't
// kept, and the convoy never sends one that it couldn't repeat.
claim before io.write_stdout(_) { io.update returned _ }

// Packs a convoy's daily report into short messages, and rebuilds it at base.
data Options {
  layout: cli.File?,  // the layout that both ends share (default: layout.txt)
  log: cli.File?,     // where this end keeps its messages (default: convoy.log or base.log)
  command: Command,
}

type Command =
  | pack(report: cli.File?, PackOptions)  // on the convoy: print the messages for a report
  | unpack(messages: cli.File?)  // at base: print the report in pasted messages, and a reply
  | reply(replies: cli.File?)  // on the convoy: follow base's reply, and print any messages again
  | queue(QueueOptions)  // on the convoy: print the records that are waiting to be sent

data PackOptions {
  max_messages: Count?,  // use at most N messages, and leave out the least urgent records
  full: Bool,            // use no differences from an earlier report
  catch_up: Bool,        // send other reports' waiting records too
}

data QueueOptions {
  drop: time.Date?,  // give up the waiting records of this date
}

Options is cli.Cli { command as "COMMAND" }
PackOptions is cli.Cli { max_messages as "-n --max-messages N" }
QueueOptions is cli.Cli { drop as "--drop DATE" }

fn main() -> u8 {
  options = cli.read<Options>("traverse") catch e { return cli.report(e) }
  run(options) catch failure {
    (exit_code, reason): (u8, Text) = match failure {
      Problem(problem) => (1, problem.message)
      io.Error(error) => (2, "{error.unquoted()}")
    }

    io.print_error("traverse: {reason}")
    exit_code
  }
}

fn run(options: Options) -> u8 {
  // So that no other way of printing gets around the claim at the top of this file.
  claim never uses Console except [io.write_stdout]

  layout = read_layout(options.layout?.path() else "layout.txt")
  output = match options.command {
    :pack(file, how) => {
      draft = read_report(file, layout)
      sending = SendOptions {
        max_messages: how.max_messages else max_count,
        in_full: how.full,
        catch_up: how.catch_up,
      }

      with_log(options.log, :convoy, (edit log) => send(edit log, layout, draft, sending))
    }
    :reply(file) => {
      pasted = read_input(file).utf8_lossy()
      with_log(options.log, :convoy, (edit log) => hear(edit log, layout, pasted))
    }
    :queue(how) => with_log(options.log, :convoy, (edit log) => {
      date = how.drop else return list_waiting(log.queue, layout)
      drop_waiting(edit log.queue, layout, date)
    })
    :unpack(file) => {
      pasted = read_input(file).utf8_lossy()
      with_log(options.log, :base, (edit log) => base.receive(edit log, layout, pasted))
    }
  }

  io.write_stdout(output.lines.map(line => "{line}\n").join(""))
  for note in output.notes { io.print_error("traverse: {note}") }
  if output.needs_attention { 3 } else { 0 }
}

fn read_layout(path: Path) -> Layout {
  text = io.read_text(path)
  Layout.parse(text) catch problem { refuse("{path.display()}: {problem.message}") }
}

fn read_input(file: cli.File?) -> List<u8> { io.reader_or_stdin(file?.path()).read_all() }

fn read_report(file: cli.File?, layout: Layout) -> Draft {
  text = read_input(file).into_text() else refuse("the report isn't UTF-8 text")
  Draft.parse(text, layout) catch problem { refuse("the report: {problem.message}") }
}

// Other runs wait their turn, and the log stays as it was if `change` fails.
fn with_log(file: cli.File?, end: End, change: fn(edit Logbook) -> Output fails Problem) -> Output {
  path = file?.path() else default_log(end)
  var output = Output {}
  io.update(path, saved => {
    var log = Logbook.parse((saved else []).utf8_lossy(), end) catch problem {
      refuse("{path.display()}: {problem.message}")
    }

    output = change(edit log)
    log.contents()
  })

  output
}

fn default_log(end: End) -> Path {
  match end {
    :convoy => "convoy.log"
    :base => "base.log"
  }
}
