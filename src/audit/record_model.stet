// The record's rules: a retry gets the first response, a key that's reused fails, only the current
// revision is accepted, and all that's saved is kept.
part of audit

// The last accepted submission to name a pupil, and the revision that it made.
data Naming { key: RequestKey, revision: Int }

type RecordModel {
  receipts: Map<RequestKey, Receipt> = Map(),
  versions: Map<Text, List<Roll>> = Map(),           // Each roll at revision 1, 2 and so on.
  last_accepted: Map<Text, Placed> = Map(),          // For each roll.
  last_named: Map<Text, Map<Text, Naming>> = Map(),  // By roll and pupil.
}

fn RecordModel.check_save(edit self, receipt: Receipt, edit found: Findings) {
  submission = receipt.submission
  found.demand(not @receipts.has(submission.key), :saved_twice)
  is_fair = receipt.response == fair_response(@current(submission.roll_name), submission)
  found.demand(is_fair, :misjudged)
  @receipts[submission.key] = receipt
}

fn fair_response(current: Roll, submission: Submission) -> Response {
  if submission.seen_revision != current.revision { return :conflict(current) }
  revision = current.revision + 1
  var marks: RecordedMarks = Map()
  for pupil, mark in submission.marks { marks[pupil] = RecordedMark { mark, named_at: revision } }
  for pupil, recorded in current.marks {
    if not submission.marks.has(pupil) { marks[pupil] = recorded }
  }

  :accepted(Roll { revision, marks })
}

fn RecordModel.note_acceptance(edit self, position: Int, submission: Submission, roll: Roll) {
  name = submission.roll_name
  @last_accepted[name] = Placed { submission, position }
  @versions.get_or_insert(name, []).push(roll)
  edit last_named = @last_named.get_or_insert(name, Map())
  for pupil, _ in submission.marks {
    last_named[pupil] = Naming { key: submission.key, revision: roll.revision }
  }
}

fn RecordModel.check_reply(self, reply: Reply, edit found: Findings) {
  match reply {
    :receipt(sent) => @check_receipt_sent(sent, edit found)
    :roll(name, roll) => found.demand(roll == @current(name), :wrong_roll_sent)
  }
}

fn RecordModel.check_receipt_sent(self, sent: Receipt, edit found: Findings) {
  match @receipts.get(sent.submission.key) {
    none => found.demand(false, :replied_unsaved)
    some(first) if first.submission == sent.submission => {
      found.demand(sent == first, :retry_differed)
    }
    some(_) => found.demand(sent.response == :key_reused, :reuse_allowed)
  }
}

fn RecordModel.check_final(self, final: Record, edit found: Findings) {
  rolls = Map.of(@versions.keys(), name => (name, @current(name)))
  found.demand(final.rolls == rolls, :wrong_final_rolls)
  found.demand(final.receipts == @receipts, :wrong_final_keys)
}

fn RecordModel.true_answer(self, submission: Submission) -> Response? {
  first = try @receipts.get(submission.key)
  if first.submission == submission { first.response } else { Response.key_reused }
}

fn RecordModel.has_held_all_rolls_of(self, device: Device) -> Bool {
  device.rolls.all((name, roll) => @version(name, roll.revision) == roll)
}

// Returns none for revision 0, and for one that the roll hasn't reached.
fn RecordModel.version(self, name: Str, revision: Int) -> read Roll? {
  @versions.get(name)?.get(revision - 1)
}

fn RecordModel.current(self, name: Str) -> Roll { @versions.get(name)?.last() else Roll {} }

fn RecordModel.official_mark(self, name: Str, pupil: Str) -> Mark? {
  @versions.get(name)?.last()?.marks.get(pupil)?.mark
}
