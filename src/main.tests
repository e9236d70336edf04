// The command line: input that's refused, runs at the same time, and runs that are cut short.
// Each command's other end-to-end tests are in scenes/.
import server/scenarios {
  check_all_or_nothing, check_concurrent, read_file, run_command, write_file,
}
import ./scenes/days { day0 }
import ./scenes/tool { code_in, refused, with_tool }

test "bad input is refused, and nothing is logged" with scenarios {
  with_tool(() => {
    expect run_command("pack day3") == refused(2, "day3: no such file or folder")
    expect run_command("pack", input: [0xff]) == refused(1, "the report isn't UTF-8 text")
    expect run_command("pack", input: "report 2027-01-08\nfool")
      == refused(1, "the report: line 2: the layout has no record called 'fool'")
    expect run_command("pack day1 --layout day2")
      == refused(1, "day2: line 1: a field has to follow a 'record' line")
    expect run_command("pack day1 -n 0").exit_code == 2
    expect read_file("convoy.log") is none
  })
}

// ## Runs at the same time

test "two packs at once are both logged" with scenarios {
  with_tool(() => check_concurrent("pack day1", "pack day2"))
}

test "two rationed packs at once both queue their records" with scenarios {
  with_tool(() => check_concurrent("pack -n 1", "pack day2 -n 1", first_input: day0))
}

test "two pastes at once are both kept" with scenarios {
  with_tool(() => {
    sent = run_command("pack day2").stdout
    check_concurrent(
      "unpack",
      "unpack",
      first_input: sent.lines()[0],
      second_input: sent.lines()[1],
    )
  })
}

test "a reply and a pack at once act as if one came first" with scenarios {
  with_tool(() => {
    code = code_in(run_command("pack day1").stdout)
    write_file("ack", "ACK {each(code[..], "2027-01-07")}")
    (first, second) = each(("reply ack", "pack day2"), ("pack day2", "reply ack"))
    check_concurrent(first, second)
  })
}

// ## Crashes, power cuts and failing disks

test "whatever fails, a pack is logged wholly or not at all" with scenarios {
  with_tool(() => {
    _ = run_command("pack day1")
    check_all_or_nothing("pack day2")
  })
}

test "whatever fails, no rationed pack is logged without its waiting records" with scenarios {
  with_tool(() => check_all_or_nothing("pack day2 -n 1"))
}

test "whatever fails, a paste is logged wholly or not at all" with scenarios {
  with_tool(() => check_all_or_nothing("unpack", input: run_command("pack day2").stdout))
}
