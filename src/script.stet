// Reads a script, which has one step on each line. README.md lists the steps.
import time
import ./faults { Crash, Node }
import ./machines { CrashPoint }
import ./protocol { Mark, Marks, RequestKey, Submission }
import ./simulation { Step }

// Devices retry all through an outage, so an endless one would make an endless run.
const longest_span = 24h

const byte_order_mark = "\u{feff}"  // Some editors begin a file with this.

pub table Problem  | message: Str {
  not_utf8         | "the line isn't UTF-8"
  unknown_step     | "expected submit, look, inject, resolve, lose, delay, repeat, offline, crash or wait"
  submit_usage     | "expected submit DEVICE ROLL PUPIL=MARK..."
  resolve_usage    | "expected resolve DEVICE ROLL"
  look_usage       | "expected look DEVICE ROLL"
  inject_usage     | "expected inject DEVICE NUMBER ROLL REVISION PUPIL=MARK..."
  lose_usage       | "expected lose NODE"
  node_span_usage  | "expected a node and a time"
  crash_usage      | "expected crash NODE TIME, and then before-save, after-save or nothing"
  wait_usage       | "expected wait TIME"
  bad_name         | "a name can't be empty, or have = or a control character in it"
  space_in_name    | "a name can't have any kind of space in it, such as a no-break space"
  mark_as_comment  | "a name can't begin with #, and a space after it makes a comment"
  record_as_device | "record is the record node, and not a device"
  bad_mark         | "expected PUPIL=present or PUPIL=absent"
  marked_twice     | "a pupil is marked twice"
  bad_number       | "expected a whole number from 0 to 2^63 - 1"
  bad_span         | "expected a time from 0s to 24h, such as 250ms or 1m30s"
  unknown_node     | "expected record, or the device of a submit, look or inject step"
  unknown_device   | "expected the device of a submit, look or inject step"
}

pub data BadLine { number: Int, problem: Problem, found: Text? = none }

pub fn BadLine.message(self) -> Text {
  if @found is some(word) { "{@problem.message}, but found {word}" } else { @problem.message }
}

// A line's number, and its words with single spaces and no comment.
pub data Line { number: Int, words: Text }

// Each step was read from the line that's at the same position.
pub data Script { steps: List<Step>, lines: List<Line> } where steps.size == lines.size

pub fn parse(source: [u8]) -> Script {
  var steps = List<Step>(), lines = List<Line>()
  for index, line in tidied(source).lines() {
    number = index + 1
    words = words_before_comment(line) catch problem { fail BadLine { number, problem } }
    verb = words.first() else continue
    step = parse_step(verb, words[1..]) catch problem { fail BadLine { number, problem } }
    steps.push(step)
    lines.push(Line { number, words: words.join(" ") })
  }

  script = Script { steps, lines }
  check_nodes(script)
  script
}

// Returns the script with no byte-order mark, and with LF for each CR LF or bare CR.
fn tidied(script: [u8]) -> List<u8> {
  (script.strip_prefix(byte_order_mark) else script).replace("\r\n", "\n").replace("\r", "\n")
}

// A fault or a resolve for a device that does nothing else would test nothing, so its name is taken
// to be misspelt.
fn check_nodes(script: Script) {
  devices = Set.of(script.steps.filter_map(acting_device))
  for position, step in script.steps {
    line = script.lines[position]
    if faulted_node(step) is some(:device(name)) and not devices.has(name) {
      fail BadLine { number: line.number, problem: :unknown_node, found: name }
    }

    if step is :resolve(name, _) and not devices.has(name) {
      fail BadLine { number: line.number, problem: :unknown_device, found: name }
    }
  }
}

fn acting_device(step: Step) -> Text? {
  match step {
    :submit(name, _, _) | :look(name, _) => name
    :inject(submission) => submission.key.device
    :resolve(_, _) | :mishap(_, _) | :offline(_, _) | :crash(_, _) | :wait(_) => none
  }
}

fn faulted_node(step: Step) -> Node? {
  match step {
    :mishap(node, _) | :offline(node, _) | :crash(node, _) => node
    :submit(_, _, _) | :resolve(_, _) | :look(_, _) | :inject(_) | :wait(_) => none
  }
}

fn words_before_comment(line: [u8]) -> List<Str> {
  text = line.utf8() else fail Problem.not_utf8
  var words = text.words().list()
  if words.find_where(word => word.starts_with("#")) is some(comment) {
    // As a comment, a pupil such as #7 would take the rest of the roll with it.
    if words[0] is "submit" | "inject" and ends_in_mark(words[comment]) {
      fail Problem.mark_as_comment
    }

    words.truncate(comment)
  }

  words
}

fn ends_in_mark(word: Str) -> Bool { Mark.all.any(mark => word.ends_with("={mark.name}")) }

fn parse_step(verb: Str, words: [Str]) -> Step {
  match verb {
    "submit" => {
      [device, roll, _, ..] = words else fail Problem.submit_usage
      :submit(parse_device(device), parse_name(roll), parse_marks(words[2..]))
    }
    "resolve" => {
      [device, roll] = words else fail Problem.resolve_usage
      :resolve(parse_device(device), parse_name(roll))
    }
    "look" => {
      [device, roll] = words else fail Problem.look_usage
      :look(parse_device(device), parse_name(roll))
    }
    "inject" => {
      [device, number, roll, revision, _, ..] = words else fail Problem.inject_usage
      :inject(Submission {
        key: RequestKey { device: parse_device(device), number: parse_number(number) },
        roll_name: parse_name(roll),
        seen_revision: parse_number(revision),
        marks: parse_marks(words[4..]),
      })
    }
    "lose" => {
      [node] = words else fail Problem.lose_usage
      :mishap(parse_node(node), :lose)
    }
    "delay" => {
      (node, span) = parse_node_and_span(words)
      :mishap(node, :delay(span))
    }
    "repeat" => {
      (node, span) = parse_node_and_span(words)
      :mishap(node, :duplicate(span))
    }
    "offline" => {
      (node, span) = parse_node_and_span(words)
      :offline(node, span)
    }
    "crash" => {
      point: CrashPoint? = match words {
        [_, _] => none
        [_, _, "before-save"] => :before_save
        [_, _, "after-save"] => :after_save
        else => fail Problem.crash_usage
      }

      (node, downtime) = parse_node_and_span(words[..2])
      :crash(node, Crash { point, downtime })
    }
    "wait" => {
      [span] = words else fail Problem.wait_usage
      :wait(parse_span(span))
    }
    else => fail Problem.unknown_step
  }
}

fn parse_node_and_span(words: [Str]) -> (Node, Duration) {
  [node, span] = words else fail Problem.node_span_usage
  (parse_node(node), parse_span(span))
}

fn parse_node(word: Str) -> Node {
  if word == "record" { :record } else { :device(parse_name(word)) }
}

fn parse_device(word: Str) -> Text {
  :device(name) = parse_node(word) else fail Problem.record_as_device
  name
}

// Refusing = catches a line that has left out its roll, and has a mark in its place.
fn parse_name(word: Str) -> Text {
  if word.chars.any(c => c.is_space()) { fail Problem.space_in_name }
  if word.is_empty() or word.chars.any(c => c == '=' or c.is_unsafe_to_print()) {
    fail Problem.bad_name
  }

  word
}

fn parse_marks(words: [Str]) -> Marks {
  var marks: Marks = Map()
  for word in words {
    (name, some(mark_name)) = word.cut('=') else fail Problem.bad_mark
    pupil = parse_name(name)
    mark = Mark.from_name(mark_name) else fail Problem.bad_mark
    if marks.has(pupil) { fail Problem.marked_twice }
    marks[pupil] = mark
  }

  marks
}

fn parse_number(word: Str) -> Int {
  if word.to_int() is some(number) and number >= 0 { number } else { fail Problem.bad_number }
}

fn parse_span(word: Str) -> Duration {
  span = time.parse_duration(word) else fail Problem.bad_span
  if 0s <= span <= longest_span { span } else { fail Problem.bad_span }
}
