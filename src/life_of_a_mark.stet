// Follows one mark from when it's entered, through any number of resolves, to prove the promises
// about it. Each story starts from a new school, in which anything may have happened first.
part mark_lemmas

import ./backlog { is_last_naming }
import ./device { Device, Entry, contradicts, is_repeat, is_uncontradicted }
import ./ending { ListedMarks, is_latest, lost_mark, mark_under }
import ./machines { CrashPoint }
import ./order { is_kept, is_orderly }
import ./pressing_again
import ./protocol { Mark, Marks, Reply, RequestKey, Roll, Submission }
import ./record { Record }
import ./resolving { last_to_name, standing_mark }
import ./school { School, Turn, has_held, is_device_turn, is_own, is_turn_taken }
import ./tracking { keeps_track, named_by, school_after }

// A submission that the user enters, and the pupil whose mark is followed.
pub data Marking { roll_name: Text, marks: Marks, pupil: Text, crash: CrashPoint? }
  where marks.has(pupil) and crash != :before_save

// The user doesn't mark that pupil again. If she does, that's a new mark, with a story of its own.
pub spec fn is_left_alone(roll_name: Str, pupil: Str, turn: Turn) -> Bool {
  if turn is :submit(name, marks, crash) and name == roll_name and marks.has(pupil) {
    crash == :before_save
  } else {
    true
  }
}

// The harm that resolving could do. Whatever the device has gone on to submit for the pupil is the
// mark that the user last entered. However late that arrives, the record can only accept it if
// nobody else has named the pupil since the revision that was on the screen then, and if the device
// hasn't sent anything later for that roll.
pub fn resolved_mark_overwrites_nothing_newer(
  earlier: [Turn],
  marking: Marking,
  meanwhile: [Turn],
  position: Int,  // In the roll's queue.
  afterward: [Turn],
  device_name: Str,
) -> ProofOnly<Bool> {
  proved require every turn in meanwhile { is_left_alone(marking.roll_name, marking.pupil, turn) }
  claim result

  Marking { roll_name, pupil, .. } = marking
  var school = school_after(device_name, earlier)
  shown = school.device_node.device.roll(roll_name).revision
  followed = follow(edit school, marking, meanwhile)
  entered = copy school.device_node.device.queues.get(roll_name)?.entered.get(position)
    else return proof_only(true)

  if entered.key.number < followed.number or not entered.marks.has(pupil) {
    return proof_only(true)
  }

  proof queued_is_faithful(school, followed, position)
  for turn in afterward {
    invariant is_kept(school.device_node.device, entered)
    invariant is_clear(school, followed, entered.seen_revision)

    spec before = school
    school.take_turn(turn)
    proof stays_clear(turn, before, school, followed, entered.seen_revision)
    proof order.stays_kept(before.device_node.device, school.device_node.device, entered)
  }

  spec record = school.record_node.record
  spec device = school.device_node.device
  made = school.device_node.device.unheld.get(entered.key) else return proof_only(true)
  spec can_be_accepted =
    made.seen_revision == record.roll(roll_name).revision and not record.receipts.has(made.key)
  prove if can_be_accepted { identical(device.queue(roll_name).first(), some(entered)) }
  spec has_only_own = every key: RequestKey {
    if named_by(record, key, roll_name, pupil) is some(revision) and revision > shown {
      is_own(record, device, key)
    }
  }

  spec is_last_sent = every key: RequestKey {
    if device.unheld.get(key)?.roll_name == roll_name { key.number <= made.key.number }
  }

  proof_only(
    made.marks.get(pupil) == marking.marks.get(pupil)
      and if can_be_accepted { has_only_own and is_last_sent }
  )
}

// The harm that leaving a mark out could do. Once all of the roll's submissions are answered, the
// mark that the user last entered has been accepted in the device's last submission to name the
// pupil, or somebody else has named the pupil since the revision that was on the screen then, or
// it's listed as still to resolve. A repeat's mark may also have been on the screen already, and
// then it's still the official one.
pub fn no_mark_goes_missing(
  earlier: [Turn],
  marking: Marking,
  meanwhile: [Turn],
  device_name: Str,
) -> ProofOnly<Bool> {
  proved require every turn in meanwhile { is_left_alone(marking.roll_name, marking.pupil, turn) }
  claim result

  Marking { roll_name, pupil, .. } = marking
  var school = school_after(device_name, earlier)
  shown = school.device_node.device.roll(roll_name)
  spec was_repeat = is_repeat(school.device_node.device, roll_name, marking.marks)
  followed = follow(edit school, marking, meanwhile)
  (record, device) = (school.record_node.record, school.device_node.device)
  if device.queues.get(roll_name)?.entered.first() is not none { return proof_only(true) }

  listed = ending.still_to_resolve([device], record)
  spec is_accepted_or_beaten = any key: RequestKey {
    named_by(record, key, roll_name, pupil) is some(revision)
      and revision > shown.revision
      and if is_own(record, device, key) {
        record.receipts.get(key)?.submission.marks.get(pupil) == marking.marks.get(pupil)
          and is_latest(device, key, roll_name, pupil)
      }
  }

  spec is_listed = any line in listed {
    line.device == device.name
      and line.roll_name == roll_name
      and line.marks.get(pupil) == marking.marks.get(pupil)
  }

  spec has_stayed_official = shown.marks.get(pupil)?.mark == marking.marks.get(pupil)
    and not is_named_since(school, followed, shown.revision)

  proof ends_accounted_for(school, followed, shown)
  proof_only(is_accepted_or_beaten or is_listed or (was_repeat and has_stayed_official))
}

// The harm that a silent ending could do. Once the last submission to name the pupil is answered,
// it has the mark that the user last entered. It was accepted, or that's the official mark, or it's
// in just one of the two lists.
pub fn no_mark_is_lost_silently(
  earlier: [Turn],
  marking: Marking,
  meanwhile: [Turn],
  key: RequestKey,
  device_name: Str,
) -> ProofOnly<Bool> {
  proved require every turn in meanwhile { is_left_alone(marking.roll_name, marking.pupil, turn) }
  claim result

  Marking { roll_name, pupil, .. } = marking
  var school = school_after(device_name, earlier)
  followed = follow(edit school, marking, meanwhile)
  (record, device) = (school.record_node.record, school.device_node.device)
  unresolved = ending.still_to_resolve([device], record)
  lost = ending.lost_marks([device], record)

  proof ends_official_or_listed(school, followed, key)
  proof lists_just_what_is_lost(lost, device, record, followed, key)
  prove is_in(unresolved, device.name, followed)
    == (stands(device, followed, record.roll(roll_name)) == followed.mark)
  proof_only(
    if mark_under(device, key, roll_name, pupil) is some(mark)
        and is_latest(device, key, roll_name, pupil) {
      marking.marks.get(pupil) == mark
        and (device.responses.get(key) is some(:accepted(_))
          or record.roll(roll_name).marks.get(pupil)?.mark == mark
          or is_in(unresolved, device.name, followed) != is_in(lost, device.name, followed))
    } else {
      true
    }
  )
}

spec fn is_in(list: [ListedMarks], device_name: Str, followed: Followed) -> Bool {
  any line in list {
    line.device == device_name
      and line.roll_name == followed.roll_name
      and line.marks.get(followed.pupil) == followed.mark
  }
}

// `number` is that of the key that the mark was entered under, and `shown` the revision that was on
// the screen. For a repeat, they're those of the last unanswered submission to name the pupil.
data Followed { roll_name: Text, pupil: Text, mark: Mark, number: Int, shown: Int }

// Enters the marks, and lives through the turns.
fn follow(edit school: School, marking: Marking, turns: [Turn]) -> Followed {
  proved require keeps_track(school)
  proved require every turn in turns { is_left_alone(marking.roll_name, marking.pupil, turn) }
  claim keeps_track(school) and is_followed(school, result)
  claim result.roll_name == marking.roll_name and result.pupil == marking.pupil
  claim marking.marks.get(marking.pupil) == result.mark
  spec shown = (old school).device_node.device.roll(marking.roll_name)
  claim if is_repeat((old school).device_node.device, marking.roll_name, marking.marks) {
    result.shown <= shown.revision
  } else {
    result.shown == shown.revision
  }

  claim has_held(school.record_node.record, marking.roll_name, shown)
  claim is_never_behind(school.device_node.device, result, shown)

  Marking { roll_name, marks, pupil, crash } = marking
  first = Turn.submit(roll_name, marks, crash)
  school.take_turn(first)
  proof tracking.turn_keeps_track(first, old school, school)
  entered = copy school.device_node.device.queues.get(roll_name)?.last_naming(pupil)
    else panic("it wasn't saved")
  followed = Followed {
    roll_name,
    pupil,
    mark: marks[pupil],
    number: entered.key.number,
    shown: entered.seen_revision,
  }

  spec start = school.device_node.device
  proof submit_queues_marks(marking, (old school).device_node.device, start, entered)
  proof starts_followed(school, followed, entered)
  spec sent = start.unheld[start.queue(roll_name)[0].key]
  for turn in turns {
    // No turn loses track of the mark.
    invariant keeps_track(school) and is_followed(school, followed)

    // Nor does any take back what the device was showing or sending when it was entered.
    invariant has_held(school.record_node.record, roll_name, shown)
    invariant identical(school.device_node.device.unheld.get(sent.key), some(sent))

    spec before = school
    school.take_turn(turn)

    // The next turn's proof relies on this.
    proof tracking.turn_keeps_track(turn, before, school)
    proof stays_followed(turn, before, school, followed)
  }

  proof stays_ahead(school, followed, sent, shown)
  followed
}

// No submission that carries the mark is from before a different one that this roll has.
spec fn is_never_behind(device: Device, followed: Followed, shown: Roll) -> Bool {
  every key: RequestKey {
    if device.unheld.get(key) is some(made) and carries(made, followed) {
      not contradicts(shown, followed.pupil, followed.mark, made.seen_revision)
    }
  }
}

spec fn is_named_since(school: School, followed: Followed, since: Int) -> Bool {
  any key: RequestKey {
    named_by(school.record_node.record, key, followed.roll_name, followed.pupil) is some(revision)
      and revision > since
  }
}

// It's the submission that the mark was entered in, or a later one that names the pupil.
spec fn carries(submission: Submission, followed: Followed) -> Bool {
  submission.roll_name == followed.roll_name
    and submission.key.number >= followed.number
    and submission.marks.has(followed.pupil)
}

// Nobody else has named the pupil since the mark was entered, up to this revision.
spec fn is_clear(school: School, followed: Followed, up_to: Int) -> Bool {
  record = school.record_node.record
  up_to <= record.roll(followed.roll_name).revision and every key: RequestKey {
    if named_by(record, key, followed.roll_name, followed.pupil) is some(revision)
        and followed.shown < revision <= up_to {
      is_own(record, school.device_node.device, key)
    }
  }
}

spec fn is_faithful(school: School, followed: Followed, submission: Submission) -> Bool {
  if carries(submission, followed) {
    submission.marks.get(followed.pupil) == followed.mark
      and submission.seen_revision >= followed.shown
      and is_clear(school, followed, submission.seen_revision)
  }
}

spec fn are_all_faithful(school: School, followed: Followed) -> Bool {
  opaque
  device = school.device_node.device
  are_made = every key: RequestKey {
    if device.unheld.get(key) is some(made) { is_faithful(school, followed, made) }
  }

  are_made
    and every queued in device.queue(followed.roll_name) { is_faithful(school, followed, queued) }
}

// Some submission has carried the mark, and the pupil was named after the revision of each one that
// did, whether by its own acceptance or by another's.
spec fn is_overtaken(school: School, followed: Followed) -> Bool {
  unheld = school.device_node.device.unheld
  was_carried = any key: RequestKey { unheld.get(key) is some(made) and carries(made, followed) }
  was_carried and every key: RequestKey {
    if unheld.get(key) is some(made) and carries(made, followed) {
      is_named_since(school, followed, made.seen_revision)
    }
  }
}

spec fn is_queued(device: Device, followed: Followed) -> Bool {
  any queued in device.queue(followed.roll_name) { carries(queued, followed) }
}

spec fn is_open(device: Device, followed: Followed) -> Bool {
  any key in device.open_keys(followed.roll_name) {
    device.unheld.get(key) is some(made) and carries(made, followed)
  }
}

spec fn is_somewhere(school: School, followed: Followed) -> Bool {
  opaque
  device = school.device_node.device
  is_queued(device, followed) or is_open(device, followed) or is_overtaken(school, followed)
}

spec fn is_followed(school: School, followed: Followed) -> Bool {
  are_all_faithful(school, followed) and is_somewhere(school, followed)
}
