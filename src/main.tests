// These tests run the real main on a simulated machine.
import server/scenarios {
  CommandResult, check_all_or_nothing, check_concurrent, read_file, run_command, write_file,
}

const example_layout: Str = embed "../example/layout.txt"
const day1: Str = embed "../example/day1.txt"
const day2: Str = embed "../example/day2.txt"

fn with_tool(scene: fn()) {
  scenarios.run(
    main,
    autostart: false,
    files: [("layout.txt", example_layout), ("day1", day1), ("day2", day2)],
    scene,
  )
}

fn refused(exit_code: u8, reason: Str) -> CommandResult {
  CommandResult { exit_code, stderr: "traverse: {reason}\n" }
}

test "packing a report twice gives the same messages, and logs them once" with scenarios {
  with_tool(() => {
    first = run_command("pack day1")
    expect first.exit_code == 0 and first.stdout.lines().size == 1
    expect run_command("pack", input: day1) == first
    expect read_file("convoy.log") == "{End.convoy.title}\n{first.stdout}"
  })
}

test "rationing names what it leaves out, and exits with 3 if that's urgent" with scenarios {
  with_tool(() => {
    rationed = run_command("pack day2 -n 1")
    expect rationed.exit_code == 0 and rationed.stdout.lines().size == 1
    expect rationed.stdout.contains("Alternator_failed")
    expect rationed.stderr.contains(
      "left out: weather time=18:00 temp=-34.0 wind=18 sky=drifting\n"
    )

    long = "urgent remark note={"x".repeat(200)}"
    short_of_room = run_command("pack -n 1", input: "{day1}{long}")
    expect short_of_room.exit_code == 3 and short_of_room.stderr.contains("left out: {long}\n")
  })
}

test "bad input is refused, and nothing is logged" with scenarios {
  with_tool(() => {
    expect run_command("pack day3") == refused(2, "day3: no such file or folder")
    expect run_command("pack", input: [0xff]) == refused(1, "the report isn't UTF-8 text")
    expect run_command("pack", input: "report 2027-01-08\nfool")
      == refused(1, "the report: line 2: the layout has no record called 'fool'")
    expect run_command("pack day1 --layout day2")
      == refused(1, "day2: line 1: a field has to follow a 'record' line")
    expect run_command("pack day1 -n 0").exit_code == 2
    expect read_file("convoy.log") is none
  })
}

test "a damaged log, or a file that isn't one, is never saved over" with scenarios {
  with_tool(() => {
    expect run_command("pack day1 --log day1") == refused(1, "day1: it isn't a convoy log")
    expect read_file("day1") == day1

    damaged = "{End.convoy.title}\n{run_command("pack day1").stdout.replace("noon", "moon")}"
    write_file("convoy.log", damaged)
    expect run_command("pack day2")
      == refused(1, "convoy.log: line 2: it's damaged, and it's safe to delete this line")
    expect read_file("convoy.log") == damaged
  })
}

test "two packs at once are both logged" with scenarios {
  with_tool(() => check_concurrent("pack day1", "pack day2"))
}

test "whatever fails, a pack is logged wholly or not at all" with scenarios {
  with_tool(() => {
    _ = run_command("pack day1")
    check_all_or_nothing("pack day2")
  })
}
