// What the devices and the record node say to each other.

pub type Mark = present | absent

// Each pupil's mark, by name. Two of these are equal whatever order the pupils are in.
pub type Marks = Map<Text, Mark>

// A pupil's mark on a roll. `named_at` is the revision that was made by the last submission to name
// the pupil, even if that only confirmed the mark.
pub data RecordedMark { mark: Mark, named_at: Int }

pub type RecordedMarks = Map<Text, RecordedMark>

// One class's attendance. Its revision counts the submissions that have been accepted for it, so a
// roll that nobody has taken is empty, and at revision 0.
pub data Roll { revision: Int = 0, marks: RecordedMarks = Map() }

// Identifies one attempt across all of its retries. Each device numbers its own, from 1.
pub data RequestKey { device: Text, number: Int }

pub data Submission {
  key: RequestKey,
  roll_name: Text,
  seen_revision: Int,  // The revision that the sender had last seen when it made the submission.
  marks: Marks,        // Pupils who aren't listed keep the marks that they have.
}

pub type Response =
  | accepted(Roll)  // The roll as this submission left it.
  | conflict(Roll)  // The roll as it stood when this submission was turned away.
  | key_reused

// A response, with the whole submission that it answers. The key alone wouldn't do, since the
// answer to one use of a key could then be taken for the answer to another.
pub data Receipt { submission: Submission, response: Response }

// A message from a device to the record node.
pub type Request = submit(Submission) | look(roll_name: Text)

// A message from the record node to a device.
pub type Reply = receipt(Receipt) | roll(name: Text, Roll)

pub fn Reply.roll_name(self) -> Str {
  match self {
    :receipt(receipt) => receipt.submission.roll_name
    :roll(name, _) => name
  }
}
