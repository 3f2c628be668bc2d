// Short ways for tests to write the protocol's values.
import ./protocol { Mark, Marks, RequestKey, Roll, Submission }

// Reads marks such as "+ada -ben", where Ada is present and Ben is absent.
pub fn marks(text: Str) -> Marks {
  var all: Marks = Map()
  for word in text.words() {
    all[word[1..]] = if word.starts_with("+") { Mark.present } else { Mark.absent }
  }

  all
}

pub fn roll(revision: Int, text: Str) -> Roll { Roll { revision, marks: marks(text) } }

// A submission for the roll 4B.
pub fn submission(device: Str, number: Int, seen_revision: Int, text: Str) -> Submission {
  key = RequestKey { device, number }
  Submission { key, roll_name: "4B", seen_revision, marks: marks(text) }
}
