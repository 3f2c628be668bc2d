// These tests run the real main on a simulated machine.
import server/scenarios { CommandResult, run_command }
import ./device { Device }
import ./faults { Node, latency }
import ./helpers { Fault, calm_run, roll }

fn with_tool(scene: fn()) { scenarios.run(main, autostart: false, scene) }

const readme: [u8] = embed "../README.md"
const stories = embed "../stories/"
const traces = embed "../test/traces/"

fn trace_named(name: Str) -> Text {
  (_, trace) = traces.first_where(((traced, _)) => traced == name) else panic("it has no trace")
  trace.utf8_lossy()
}

test "each story prints its trace" with scenarios {
  (name, story) = stories[each(0..stories.size)]
  with_tool(() => {
    scenarios.write_file("story", story)
    expect run_command("play story") == CommandResult { stdout: trace_named(name) }
  })
}

test "README.md shows a story, its command and its whole trace" {
  name = "delayed-morning-roll.txt"
  (_, story) = stories.first_where(((told, _)) => told == name) else panic("there's no such story")
  unindented = readme.utf8_lossy().replace("\n    ", "\n")
  for shown in [story.utf8_lossy(), "tmp/main play stories/{name}\n", trace_named(name)] {
    expect unindented.contains("\n{shown}\n")
  }
}

test "a seed gives the days that it always has" with scenarios {
  (command, name) = each(("day --seed 7", "day-7.txt"), ("sweep 3 --seed 7", "sweep-3-from-7.txt"))
  with_tool(() => {
    expect run_command(command) == CommandResult { stdout: trace_named(name) }
  })
}

test "a script that was saved on Windows plays the same" with scenarios {
  story = stories[each(0..stories.size)].1.utf8_lossy()
  with_tool(() => {
    scenarios.write_file("story", "\u{feff}" + story.replace("\n", "\r\n"))
    expect run_command("play story") == run_command("play -", input: story)
  })
}

test "a script whose lines end in a bare CR plays as it does with line feeds" with scenarios {
  with_tool(() => {
    scenarios.write_file("morning.txt", "# morning\rlose room\r\nsubmit room 4B ada=absent\r")
    result = run_command("play morning.txt")
    expect result.stdout.ends_with("  4B at revision 1: ada=absent\nEvery rule held.\n")
    expect result == run_command("play -", input: "lose room\nsubmit room 4B ada=absent\n")
  })
}

test "an empty script leaves the record empty" with scenarios {
  with_tool(() => {
    expect run_command("play -")
      == CommandResult { stdout: "\nThe official record is empty.\nEvery rule held.\n" }
  })
}

test "each list of marks is sorted by device and then roll, byte for byte" with scenarios {
  (pupil, heading) = each(("ben", "Still to resolve"), ("ada", "Lost to somebody else's mark"))
  places = ["b x", "a y", "é x", "a Z", "a-b x", "B x"]
  story = ["x", "y", "Z"].map(name => "submit office {name} ada=present\n").join("")
    + "wait 1s\n"
    + places.map(place => "submit {place} {pupil}=absent\n").join("")
  lines = ["B x", "a Z", "a y", "a-b x", "b x", "é x"].map(place => "  {place}: {pupil}=absent\n")
  with_tool(() => {
    expect run_command("play -", input: story).stdout
      .ends_with("\n{heading}:\n{lines.join("")}Every rule held.\n")
  })
}

test "the ending has no heading for a list that's empty" with scenarios {
  (mark, lost) =
    each(("present", ""), ("absent", "Lost to somebody else's mark:\n  room 4B: ada=absent\n"))
  story = "submit office 4B ada=present\nwait 1s\nsubmit room 4B ada={mark}\n"
  with_tool(() => {
    expect run_command("play -", input: story).stdout
      .ends_with("\n  4B at revision 1: ada=present\n{lost}Every rule held.\n")
  })
}

test "each rate reaches its own fault" with scenarios {
  (option, sign) = each(
    ("--loss", "[lost]"),
    ("--delay", "[delayed"),
    ("--repeat", "[repeated"),
    ("--crash", "crashes"),
  )
  with_tool(() => {
    result = run_command("play - {option} 100", input: "look room 4B")
    expect result.exit_code == 0
    expect ["[lost]", "[delayed", "[repeated", "crashes"].all(
      word => result.stdout.contains(word) == (word == sign)
    )
  })
}

test "the seed decides which faults strike a script" with scenarios {
  with_tool(() => {
    traces_of_runs = [5, 5, 6].map(
      seed => run_command("play - --delay 100 --seed {seed}", input: "look room 4B").stdout
    )
    expect traces_of_runs[0] == traces_of_runs[1] and traces_of_runs[0] != traces_of_runs[2]
  })
}

test "a made-up day is rough, unless the options calm it" with scenarios {
  with_tool(() => {
    rough = run_command("day --seed 3")
    expect rough.exit_code == 0 and rough.stdout.ends_with("Every rule held.\n")
    expect rough.stdout.contains("crashes")
    expect not run_command("day --seed 3 --crash 0").stdout.contains("crashes")
  })
}

test "a made-up day lists its lost marks, and a sweep doesn't" with scenarios {
  with_tool(() => {
    expect run_command("day --seed 2").stdout.contains("\nLost to somebody else's mark:\n  ")
    expect not run_command("sweep 1 --seed 2").stdout.contains("Lost")
  })
}

test "a sweep runs the very days that day prints" with scenarios {
  with_tool(() => {
    traces_of_days = ["9223372036854775807", "-9223372036854775808"].map(
      seed => run_command("day --seed={seed}").stdout
    )
    crashes = traces_of_days.sum(trace => trace.count("crashes"))
    totals = run_command("sweep 2 --seed 9223372036854775807")
    expect totals.exit_code == 0 and totals.stdout.starts_with("In 2 days:\n")
    expect totals.stdout.contains(" {crashes}  crashes\n")
    resolutions = traces_of_days.sum(trace => trace.count("  resolves "))
    expect resolutions > 0
    expect totals.stdout.ends_with(" {resolutions}  resolutions saved\nEvery rule held.\n")
  })
}

// A run with nothing in it, which breaks two rules unless it's sound.
fn forged_run(is_sound: Bool) -> History {
  var history = calm_run([])
  if is_sound { return history }
  history.has_gone_quiet = false
  history.devices.push(Device.recover("lab", [:saw("4B", roll(1, "+ada"))]))
  history
}

const broken_rules = """
  BROKEN: the nodes were still busy long after the last fault
  BROKEN: a device shows a roll that the record never held

  """

test "a run that breaks rules names each of them, and exits with 1" with scenarios {
  command = each("play -", "day")
  Simulator.run.answer_next(forged_run(false))
  with_tool(() => {
    expect run_command(command)
      == CommandResult { exit_code: 1, stdout: "\nThe official record is empty.\n{broken_rules}" }
  })
}

test "a sweep stops at the first day that breaks a rule, and gives its seed" with scenarios {
  good_days = each(0..3)
  for day in 0..=good_days { Simulator.run.answer_next(forged_run(day < good_days)) }
  with_tool(() => {
    stdout = "On the day with --seed {7 + good_days}:\n{broken_rules}"
    expect run_command("sweep 3 --seed 7") == CommandResult { exit_code: 1, stdout }
  })

  expect Simulator.run.calls.map(call => call.args.seed) == [7, 8, 9][..good_days + 1]
}

test "bad input runs nothing, and exits with 2" with scenarios {
  with_tool(() => {
    expect run_command("play -", input: "look room 4B\nwait\n")
      == CommandResult { exit_code: 2, stderr: "rollcall: line 2: expected wait TIME\n" }
    expect run_command("play -", input: "lose recrod\nsubmit room 4B ada=absent\nwait 24h1s\n")
      == CommandResult {
        exit_code: 2,
        stderr: "rollcall: line 3: expected a time from 0s to 24h, such as 250ms or 1m30s\n",
      }

    expect run_command("play x")
      == CommandResult { exit_code: 2, stderr: "rollcall: \"x\": no such file or folder\n" }
    expect run_command("play - --loss 101").exit_code == 2
    expect run_command("sweep 0").exit_code == 2
  })
}

test "a script with a misspelt or misleading name plays nothing, and exits with 2" with scenarios {
  has_space = "a name can't have any kind of space in it, such as a no-break space"
  (story, message): (Text, Text) = each(
    (
      "lose room\nlose recrod\nsubmit room 4B ada=absent\n",
      "line 2: expected record, or the device of a submit, look or inject step, but found recrod",
    ),
    (
      "submit room 4B ada=absent\nresolve room 4B\nresolve rooom 4B\n",
      "line 3: expected the device of a submit, look or inject step, but found rooom",
    ),
    (
      "look room 4B\nsubmit room 4B ada=absent #7=absent ben=absent\n",
      "line 2: a name can't begin with #, and a space after it makes a comment",
    ),
    (
      "submit office 4B ada=present\nwait 1s\nsubmit room 4B \u{a0}ada=absent\nwait 1s\nresolve room 4B\n",
      "line 3: {has_space}",
    ),
    ("submit room 4B ada=absent\nlook office 4B\u{3000}\n", "line 2: {has_space}"),
  )
  with_tool(() => {
    expect run_command("play -", input: story)
      == CommandResult { exit_code: 2, stderr: "rollcall: {message}\n" }
  })
}

table OtherLine  | words: Str {
  comment        | "# lose room"
  submit         | "submit room 4B ada=absent"
  correct        | "submit desk 4B ada=present"
  resolve        | "resolve room 4B"
  inject         | "inject desk 1 4B 0 ben=absent"
  room_offline   | "offline room 1s"
  record_offline | "offline record 1s"
  crash          | "crash room 1s"
  wait           | "wait 2s"
}

type PlannedFault = Fault where it.waits
type Target = room | desk | record
type DrawnLine = plan(PlannedFault, Target) | other(OtherLine)

fn DrawnLine.words(self) -> Text {
  match self {
    :plan(fault, target) => fault.line(target.name)
    :other(line) => line.words
  }
}

// Goes by what happened in a run with no random faults, and puts each fault in a script's words.
fn struck_in(history: History) -> List<Text> {
  var struck = List<Text>(), online_from = Map<Node, Duration>()
  for timed in history.events {
    match timed.event {
      :went_offline(node, span) => online_from[node] = timed.at + span
      :sent(message, travel_times) => {
        node = message.sender()
        match travel_times {
          [] if timed.at >= (online_from.get(node) else 0s) => struck.push("lose {node}")
          [late] if late > latency => struck.push("delay {node} {late - latency}")
          [first, again] => struck.push("repeat {node} {again - first}")
          else => {}
        }
      }
      :crashed(node, crash) => if crash.point is some(point) {
        struck.push("crash {node} {crash.downtime} {point.name.replace("_", "-")}")
      }
      else => {}
    }
  }

  struck
}

test "each planned fault either strikes or is listed" (lines: List<DrawnLine>) with scenarios {
  story = "look room 4B\nlook desk 4B\n" + lines.map(line => line.words()).join("\n")
  var struck = struck_in(calm_run(script.parse(story).steps)), listed = ""
  for index, line in lines {
    if line is not :plan(_, _) { continue }
    match struck.find(line.words()) {
      some(at) => { _ = struck.remove(at) }
      none => listed.add("  line {index + 3}: {line.words()}\n")
    }
  }

  expect struck == []
  expected: Text? = if listed.is_empty() { none } else { "{listed}Every rule held.\n" }
  with_tool(() => {
    result = run_command("play -", input: story)
    expect result.exit_code == 0
    expect result.stdout.cut_text("Faults that never struck:\n").1 == expected
  })
}

test "a random fault doesn't pass for a planned one" with scenarios {
  (fault, option) = each(("lose record", "--loss"), ("crash record 1s after-save", "--crash"))
  with_tool(() => {
    expect run_command("play - {option} 100", input: "{fault}\nlook room 4B").stdout
      .ends_with("\nFaults that never struck:\n  line 1: {fault}\nEvery rule held.\n")
  })
}
