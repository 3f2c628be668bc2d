// What the tests share: short ways to write the program's values, and to run it.
import ./device { Entered, Entry, Resolution }
import ./faults { Rates }
import ./history { History }
import ./protocol { Mark, Marks, RecordedMark, RequestKey, Roll, Submission }
import ./simulation { Step }

pub const morning = submission("room", 1, 0, "-ada +ben")

// Reads marks such as "+ada -ben", where Ada is present and Ben is absent.
pub fn marks(text: Str) -> Marks {
  var all: Marks = Map()
  for word in text.words() {
    all[word[1..]] = if word.starts_with("+") { Mark.present } else { Mark.absent }
  }

  all
}

// In "+ada +ben@1", Ben was last named at revision 1, and Ada at the roll's own revision.
pub fn roll(revision: Int, text: Str) -> Roll {
  var made = Roll { revision }
  for word, mark in marks(text) {
    (pupil, digits) = word.cut('@')
    made.marks[pupil] = RecordedMark { mark, named_at: digits?.to_int() else revision }
  }

  made
}

// A submission for the roll 4B.
pub fn submission(device: Str, number: Int, seen_revision: Int, text: Str) -> Submission {
  key = RequestKey { device, number }
  Submission { key, roll_name: "4B", seen_revision, marks: marks(text) }
}

// The entry that a `submit` saves, which is held if it's behind another.
pub fn submitted(made: Submission, behind: RequestKey? = none) -> Entry {
  :submitted(Entered { submission: made, behind })
}

// The entry that closes the room's submissions for 4B that have these numbers.
pub fn resolved(
  numbers: [Int],
  left_out: Str,
  rest: Submission?,
  behind: RequestKey? = none,
) -> Entry {
  closed = numbers.map(number => RequestKey { device: "room", number })
  resolution = Resolution { roll_name: "4B", closed, left_out: marks(left_out) }
  :resolved(resolution, rest.map(made => Entered { submission: made, behind }))
}

// A run with no random faults.
pub fn calm_run(steps: [Step]) -> History { simulation.run(steps, 0, Rates {}) }

// Each fault that a script can have. One that waits is planned for a message or a save.
pub table Fault | verb: Str | rest: Str         | waits: Bool {
  lose          | "lose"    | ""                | true
  delay         | "delay"   | " 1s"             | true
  repeat        | "repeat"  | " 1s"             | true
  offline       | "offline" | " 1s"             | false
  crash         | "crash"   | " 1s"             | false
  before_save   | "crash"   | " 1s before-save" | true
  after_save    | "crash"   | " 1s after-save"  | true
}

pub fn Fault.line(self, node: Str) -> Text { "{@verb} {node}{@rest}" }
