// The rules of the node that holds the official record. It does no input or output itself. It
// returns a list of actions, which its host carries out in order, and a crash may cut that short.
import ./protocol {
  Marks, Receipt, RecordedMark, Reply, Request, RequestKey, Response, Roll, Submission,
}

pub type Action =
  | save(Receipt)  // Add this to the journal. It's either saved whole, or not at all.
  | reply(Reply)   // Send this to the device that asked.

pub fn Action.saved(self) -> Receipt? {
  if self is :save(receipt) { receipt } else { none }
}

pub type Record {
  pub readonly rolls: Map<Text, Roll> = Map(),
  pub readonly receipts: Map<RequestKey, Receipt> = Map(),
}

pub fn Record.new() -> Record { Record {} }

// Rebuilds the record after a crash, which only the journal survives. A receipt holds both the
// response and the new roll, so no crash can keep one of them and lose the other.
pub fn Record.recover(journal: [Receipt]) -> Record {
  claim result.agrees_with(journal)

  var record = Record {}
  for at, receipt in journal {
    invariant record.agrees_with(journal[..at])

    record.enter(receipt)
  }

  record
}

// The record holds all that the journal does, and nothing else.
pub spec fn Record.agrees_with(self, journal: [Receipt]) -> Bool {
  has_receipts = every key: RequestKey { identical(@receipts.get(key), receipt_in(journal, key)) }
  has_rolls = every name: Text { identical(@roll(name), roll_in(journal, name)) }
  has_receipts and has_rolls
}

pub spec fn receipt_in(journal: [Receipt], key: RequestKey) -> Receipt? {
  last = try journal.last()
  if last.submission.key == key { last } else { receipt_in(journal[..journal.size - 1], key) }
}

pub spec fn roll_in(journal: [Receipt], name: Str) -> Roll {
  last = journal.last() else return Roll {}
  if last.submission.roll_name == name and last.response is :accepted(roll) { return roll }
  roll_in(journal[..journal.size - 1], name)
}

pub fn Record.roll(self, name: Str) -> Roll {
  // The other claims rely on this function, so it has one of its own.
  claim if @rolls.get(name) is some(roll) {
    identical(result, roll)
  } else {
    result.revision == 0 and result.marks.is_empty()
  }

  @rolls.get(name) else Roll {}
}

pub fn Record.handle(edit self, request: Request) -> List<Action> {
  match request {
    :submit(submission) => @submit(submission)
    :look(name) => [:reply(:roll(name, @roll(name)))]
  }
}

pub fn Record.submit(edit self, submission: Submission) -> List<Action> {
  // A key that's known changes nothing. A retry gets the recorded response, and anything else
  // fails.
  claim if (old @receipts).get(submission.key) is some(first) {
    identical(self, old self)
      and result is [:reply(:receipt(sent))]
      and identical(sent.submission, submission)
      and if first.submission == submission {
        identical(sent.response, first.response)
      } else {
        sent.response is :key_reused
      }
  }

  // A new key is judged by its revision, and its receipt is saved before it's sent.
  claim if not (old @receipts).has(submission.key) {
    result is [:save(saved), :reply(:receipt(sent))]
      and identical(saved, sent)
      and identical(saved.submission, submission)
      and is_right_response(saved.response, (old self).roll(submission.roll_name), submission)
      and is_entered(saved, old self, self)
  }

  // The key is looked up before the revision is, since a retry's revision is outdated as soon as
  // its first try has been accepted.
  if @receipts.get(submission.key) is some(first) {
    response: Response = if first.submission == submission { first.response } else { :key_reused }
    return [:reply(:receipt(Receipt { submission, response }))]
  }

  receipt = Receipt { submission, response: judge(@roll(submission.roll_name), submission) }
  @enter(receipt)
  [:save(receipt), :reply(:receipt(receipt))]
}

// A submission is accepted just if its sender saw the current revision. That sets its marks, leaves
// every other pupil's alone and adds one to the revision.
pub spec fn is_right_response(response: Response, before: Roll, submission: Submission) -> Bool {
  match response {
    :accepted(after) => {
      submission.seen_revision == before.revision
        and after.revision == before.revision + 1
        and is_overlay(after, before, submission.marks)
    }
    :conflict(shown) => submission.seen_revision != before.revision and identical(shown, before)
    :key_reused => false
  }
}

pub spec fn is_overlay(after: Roll, before: Roll, changes: Marks) -> Bool {
  every pupil: Text {
    if changes.get(pupil) is some(mark) {
      after.marks.get(pupil) == RecordedMark { mark, named_at: after.revision }
    } else {
      after.marks.get(pupil) == before.marks.get(pupil)
    }
  }
}

// The receipt has been filed under its key, the roll has changed just if it was accepted, and all
// else is as it was.
pub spec fn is_entered(receipt: Receipt, before: Record, after: Record) -> Bool {
  is_filed = every key: RequestKey {
    if key == receipt.submission.key {
      identical(after.receipts.get(key), some(receipt))
    } else {
      identical(after.receipts.get(key), before.receipts.get(key))
    }
  }

  is_applied = every name: Text {
    if name == receipt.submission.roll_name and receipt.response is :accepted(roll) {
      identical(after.roll(name), roll)
    } else {
      identical(after.roll(name), before.roll(name))
    }
  }

  is_filed and is_applied
}

pub spec fn holds_the_same(before: Record, after: Record) -> Bool {
  has_receipts = every key: RequestKey {
    identical(after.receipts.get(key), before.receipts.get(key))
  }

  has_rolls = every name: Text { identical(after.roll(name), before.roll(name)) }
  has_receipts and has_rolls
}

fn judge(current: Roll, submission: Submission) -> Response {
  claim is_right_response(result, current, submission)

  if submission.seen_revision != current.revision { return :conflict(current) }

  // The revision goes up even if no mark has changed, since confirming a mark has to protect it.
  revision = current.revision + 1
  var marks = current.marks
  for pupil, mark in submission.marks {
    invariant every name: Text {
      if submission.marks.get(name) is some(given) and not _rest.has(name) {
        marks.get(name) == RecordedMark { mark: given, named_at: revision }
      } else {
        marks.get(name) == current.marks.get(name)
      }
    }

    marks[pupil] = RecordedMark { mark, named_at: revision }
  }

  :accepted(Roll { revision, marks })
}

fn Record.enter(edit self, receipt: Receipt) {
  claim is_entered(receipt, old self, self)

  @receipts[receipt.submission.key] = receipt
  if receipt.response is :accepted(roll) { @rolls[receipt.submission.roll_name] = roll }
}
