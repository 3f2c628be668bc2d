// These tests run the real main on a simulated machine.
import server/scenarios { CommandResult, run_command }

fn with_tool(scene: fn()) { scenarios.run(main, autostart: false, scene) }

const stories = embed "../stories/"
const traces = embed "../test/traces/"

test "each story prints its trace" with scenarios {
  (name, story) = stories[each(0..stories.size)]
  (_, trace) = traces.first_where(((traced, _)) => traced == name) else panic("it has no trace")
  with_tool(() => {
    scenarios.write_file("story", story)
    expect run_command("play story") == CommandResult { stdout: trace.utf8_lossy() }
  })
}

test "an empty script leaves the record empty" with scenarios {
  with_tool(() => {
    expect run_command("play -")
      == CommandResult { stdout: "\nThe official record is empty.\nEvery rule held.\n" }
  })
}

test "each rate reaches its own fault" with scenarios {
  (option, sign) = each(
    ("--loss", "[lost]"),
    ("--delay", "[delayed"),
    ("--repeat", "[repeated"),
    ("--crash", "crashes"),
  )
  with_tool(() => {
    result = run_command("play - {option} 100", input: "look room 4B")
    expect result.exit_code == 0
    expect ["[lost]", "[delayed", "[repeated", "crashes"].all(
      word => result.stdout.contains(word) == (word == sign)
    )
  })
}

test "a made-up day is rough, unless the options calm it" with scenarios {
  with_tool(() => {
    rough = run_command("day --seed 3")
    expect rough.exit_code == 0 and rough.stdout.ends_with("Every rule held.\n")
    expect rough.stdout.contains("crashes")
    expect not run_command("day --seed 3 --crash 0").stdout.contains("crashes")
  })
}

test "a sweep runs the very days that day prints" with scenarios {
  with_tool(() => {
    traces_of_days = ["9223372036854775807", "-9223372036854775808"].map(
      seed => run_command("day --seed={seed}").stdout
    )
    crashes = traces_of_days.sum(trace => trace.count("crashes"))
    totals = run_command("sweep 2 --seed 9223372036854775807")
    expect totals.exit_code == 0 and totals.stdout.starts_with("In 2 days:\n")
    expect totals.stdout.contains(" {crashes}  crashes\n")
  })
}

test "bad input runs nothing, and exits with 2" with scenarios {
  with_tool(() => {
    expect run_command("play -", input: "look room 4B\nwait\n")
      == CommandResult { exit_code: 2, stderr: "rollcall: line 2: expected wait TIME\n" }
    expect run_command("play x")
      == CommandResult { exit_code: 2, stderr: "rollcall: \"x\": no such file or folder\n" }
    expect run_command("play - --loss 101").exit_code == 2
    expect run_command("sweep 0").exit_code == 2
  })
}
