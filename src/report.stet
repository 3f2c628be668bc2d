// Puts a run into words.
import ./audit { Violation }
import ./device { Entered, Entry }
import ./ending { ListedMarks }
import ./faults { Crash, Node, latency }
import ./history { Event, History, Message, TimedEvent }
import ./protocol { Mark, Marks, Receipt, RequestKey, Response, Roll, Submission }
import ./script { Line }
import ./tally { Incident, Tally }

// A line such as "   1:02.020  record  gets room#1", or nothing for an event that's only audited.
// A resolution has a second line if it enters a submission.
pub fn trace_lines(timed: TimedEvent) -> Text {
  (node, deed) = describe_event(timed.event) else return ""
  var lines = trace_line(timed.at, node, deed)
  if timed.event is :device_saved(_, :resolved(_, some(remainder))) {
    lines.add(trace_line(timed.at, node, describe_entered(remainder)))
  }

  lines
}

fn trace_line(at: Duration, node: Node, deed: Str) -> Text {
  ms = at.ms()
  clock = "{ms / 60_000}:{(ms / 1000 % 60).zero_pad(2)}.{(ms % 1000).zero_pad(3)}"
  "{clock.pad_start(10)}  {node.text().pad_end(6)}  {deed}\n"
}

// The official record and the three lists. `script_lines` has the line that each step was read
// from.
pub fn ending(history: History, script_lines: [Line]) -> Text {
  unstruck = history.unstruck_steps.map(position => describe_line(script_lines[position]))
  official_rolls(history)
    + headed_list("Still to resolve", history.unresolved.map(describe_listed))
    + headed_list("Lost to somebody else's mark", history.lost.map(describe_listed))
    + headed_list("Faults that never struck", unstruck)
}

fn official_rolls(history: History) -> Text {
  rolls = history.record.rolls
  if rolls.is_empty() { return "The official record is empty.\n" }
  lines = rolls.keys().sorted().map(name => "  {name} {describe_roll(rolls[name])}\n")
  "The official record:\n{lines.join("")}"
}

// An empty list is left out, heading and all.
fn headed_list(heading: Str, items: [Text]) -> Text {
  lines = items.map(item => "  {item}\n")
  if lines.is_empty() { "" } else { "{heading}:\n{lines.join("")}" }
}

fn describe_listed(listed: ListedMarks) -> Text {
  "{listed.device} {listed.roll_name}: {describe_marks(listed.marks)}"
}

fn describe_line(line: Line) -> Text { "line {line.number}: {line.words}" }

pub fn totals(tally: Tally) -> Text {
  lines = Incident.all.map(incident => {
    "{tally.count(incident).with_commas().pad_start(10)}  {incident.label}\n"
  })

  lines.join("")
}

pub fn verdict(violations: [Violation]) -> Text {
  if violations.is_empty() { return "Every rule held.\n" }
  violations.map(violation => "BROKEN: {violation.message}\n").join("")
}

fn describe_event(event: Event) -> (Node, Text)? {
  match event {
    :sent(message, travel_times) => {
      verb = if message is :to_device(name, _) { "tells {name}:" } else { "sends" }
      (message.sender(), "{verb} {describe_message(message)}{describe_fate(travel_times)}")
    }
    :received(message) => (message.receiver(), "gets {describe_message(message)}")
    :missed(message) => (message.receiver(), "misses {describe_message(message)}")
    :record_saved(receipt) => (:record, "saves {describe_receipt(receipt)}")
    :device_saved(name, entry) => (:device(name), describe_entry(entry))
    :showed(_, _, _) => none  // The trace already says what the device learns.
    :had_nothing_open(name, roll_name) => (:device(name), "has nothing to resolve for {roll_name}")
    :had_already_saved(name, repeat) => {
      (:device(name), "has already saved that as {describe_key(repeat.key)}")
    }
    :crashed(node, crash) => (node, "crashes{describe_point(crash)}")
    :restarted(node) => (node, "restarts")
    :went_offline(node, span) => (node, "goes offline for {span}")
    :misbehaved(node) => (node, "ignores its rules for one message")
    :ignored_step(node) => (node, "is down, so a step of the script is skipped")
  }
}

fn describe_message(message: Message) -> Text {
  match message {
    :from_device(_, :submit(submission)) => describe_submission(submission)
    :from_device(_, :look(name)) => "a request to see {name}"
    :to_device(_, :receipt(receipt)) => describe_outcome(receipt)
    :to_device(_, :roll(name, roll)) => "{name} at revision {roll.revision}"
  }
}

fn describe_fate(travel_times: [Duration]) -> Text {
  first = travel_times.first() else return " [lost]"
  delay = if first > latency { " [delayed by {first - latency}]" } else { "" }
  delay + travel_times[1..].map(again => " [repeated {again - first} later]").join("")
}

fn describe_entry(entry: Entry) -> Text {
  match entry {
    :submitted(entered) => describe_entered(entered)
    :answered(receipt, _) => "learns {describe_receipt(receipt)}"
    :saw(name, roll) => "learns {name} {describe_roll(roll)}"
    :resolved(resolution, _) => {
      keys = resolution.closed.map(describe_key).join(" ")
      "resolves {keys}, leaving out {describe_marks(resolution.left_out)}"
    }
  }
}

fn describe_entered(entered: Entered) -> Text {
  submission = entered.submission
  ahead = entered.behind else return "saves {describe_submission(submission)}"
  contents = "{submission.roll_name}: {describe_marks(submission.marks)}"
  "holds {describe_key(submission.key)} ({contents}) behind {describe_key(ahead)}"
}

fn describe_point(crash: Crash) -> Str {
  match crash.point {
    some(:before_save) => " before it can save"
    some(:after_save) => " just after saving"
    none => ""
  }
}

fn describe_submission(submission: Submission) -> Text {
  basis = "{submission.roll_name} from revision {submission.seen_revision}"
  "{describe_key(submission.key)} ({basis}: {describe_marks(submission.marks)})"
}

fn describe_receipt(receipt: Receipt) -> Text {
  match receipt.response {
    :accepted(roll) | :conflict(roll) => "{describe_outcome(receipt)}: {describe_recorded(roll)}"
    :key_reused => describe_outcome(receipt)
  }
}

fn describe_outcome(receipt: Receipt) -> Text {
  key = describe_key(receipt.submission.key)
  match receipt.response {
    :accepted(roll) => "{key} accepted as revision {roll.revision}"
    :conflict(roll) => "{key} in conflict with revision {roll.revision}"
    :key_reused => "{key} failed, since its key was used for other contents"
  }
}

fn describe_key(key: RequestKey) -> Text { "{key.device}#{key.number}" }

fn describe_roll(roll: Roll) -> Text { "at revision {roll.revision}: {describe_recorded(roll)}" }

fn describe_recorded(roll: Roll) -> Text { describe_each(roll.marks, recorded => recorded.mark) }

fn describe_marks(marks: Marks) -> Text { describe_each(marks, mark => mark) }

fn describe_each<T>(marks: Map<Text, T>, mark_of: fn(T) -> Mark) -> Text {
  if marks.is_empty() { return "no marks" }
  marks.keys().sorted().map(pupil => "{pupil}={mark_of(marks[pupil]).name}").join(" ")
}

expect verdict([:saved_twice]) == "BROKEN: the record saved two responses for one key\n"
expect describe_fate([1s + latency, 3s + latency]) == " [delayed by 1s] [repeated 2s later]"
