// The record's promises, as stories that are proved for every starting state and for anything that
// may happen in the middle. The network needs no model here: whatever it loses, delays or
// duplicates, the record node just sees some list of requests.
import ./machines { CrashPoint, Progress, RecordMachine }
import ./protocol { Receipt, Request, RequestKey, Response, Submission }
import ./record { Action, Record }

pub type Happening = request(Request, CrashPoint?) | restart

// No receipt is lost or altered, and no roll changes without its revision going up.
pub spec fn only_moves_on(before: Record, after: Record) -> Bool {
  keeps_receipts = every key: RequestKey {
    not before.receipts.has(key) or identical(after.receipts.get(key), before.receipts.get(key))
  }

  keeps_rolls = every name: Text {
    after.roll(name).revision > before.roll(name).revision
      or identical(after.roll(name), before.roll(name))
  }

  keeps_receipts and keeps_rolls
}

pub fn live_through(edit machine: RecordMachine, happenings: [Happening]) {
  claim only_moves_on((old machine).record, machine.record)

  for happening in happenings {
    invariant only_moves_on((old machine).record, machine.record)

    undergo(edit machine, happening)
  }
}

fn undergo(edit machine: RecordMachine, happening: Happening) {
  match happening {
    :request(request, crash) => { _ = machine.receive(request, crash) }
    :restart => machine.restart()
  }
}

// A retry gets the response that was saved the first time and changes nothing, whether the node
// went on to reply or crashed first.
pub fn retry_gets_first_response(
  edit machine: RecordMachine,
  submission: Submission,
  crash: CrashPoint?,
  meanwhile: [Happening],
) -> ProofOnly<Bool> {
  require not machine.record.receipts.has(submission.key) and crash != :before_save
  claim result

  first_try = machine.receive(:submit(submission), crash)
  [:save(first), ..] = first_try.done else return proof_only(false)
  live_through(edit machine, meanwhile)
  before = copy machine
  retry = machine.receive(:submit(submission), none)
  proof_only(only_replies(retry, first.response) and identical(machine, before))
}

// Once a key has been saved, other contents under it fail and change nothing.
pub fn reused_key_fails(
  edit machine: RecordMachine,
  submission: Submission,
  crash: CrashPoint?,
  meanwhile: [Happening],
  other: Submission,
) -> ProofOnly<Bool> {
  require other.key == submission.key and submission != other
  require not machine.record.receipts.has(submission.key) and crash != :before_save
  claim result

  first_try = machine.receive(:submit(submission), crash)
  [:save(_), ..] = first_try.done else return proof_only(false)
  live_through(edit machine, meanwhile)
  before = copy machine
  reuse = machine.receive(:submit(other), none)
  proof_only(only_replies(reuse, :key_reused) and identical(machine, before))
}

// The harm that the revisions are there to prevent. `late` was made from any roll that the record
// had held by the start. Once a correction has been accepted, it can't touch that roll, whether it
// comes as a first try, a retry or a reused key.
pub fn late_roll_never_undoes_correction(
  edit machine: RecordMachine,
  late: Submission,
  earlier: [Happening],
  correction: Submission,
  later: [Happening],
  crashes: (CrashPoint?, CrashPoint?),
) -> ProofOnly<Bool> {
  require late.seen_revision <= machine.record.roll(late.roll_name).revision
  require correction.roll_name == late.roll_name
  claim result

  live_through(edit machine, earlier)
  corrected = machine.receive(:submit(correction), crashes.0)
  [:save(Receipt { response: :accepted(_), .. }), ..] = corrected.done else return proof_only(true)
  live_through(edit machine, later)
  before = machine.record.roll(late.roll_name)
  _ = machine.receive(:submit(late), crashes.1)
  proof_only(identical(machine.record.roll(late.roll_name), before))
}

// The harm that a crash or a retry could do. A mark that was accepted stays in the record for as
// long as nobody makes another submission about that pupil, however often this one comes again.
pub fn accepted_mark_stays(
  edit machine: RecordMachine,
  submission: Submission,
  crash: CrashPoint?,
  later: [Happening],
  pupil: Str,
) -> ProofOnly<Bool> {
  require submission.marks.has(pupil)
  proved require every happening in later {
    if happening is :request(:submit(other), _) and other.key != submission.key {
      other.roll_name != submission.roll_name or not other.marks.has(pupil)
    }
  }

  claim result

  first_try = machine.receive(:submit(submission), crash)
  [:save(Receipt { response: :accepted(_), .. }), ..] = first_try.done else return proof_only(true)
  for happening in later {
    invariant machine.record.receipts.has(submission.key)
    invariant machine.record.roll(submission.roll_name).marks.get(pupil)?.mark
      == submission.marks.get(pupil)

    undergo(edit machine, happening)
  }

  proof_only(
    machine.record.roll(submission.roll_name).marks.get(pupil)?.mark == submission.marks.get(pupil)
  )
}

spec fn only_replies(progress: Progress<Action>, response: Response) -> Bool {
  progress.done is [:reply(:receipt(sent))] and identical(sent.response, response)
}
