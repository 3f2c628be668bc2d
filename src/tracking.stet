// What the record and a device keep track of, which is all that resolving goes by. It holds of any
// school, whatever has happened there. Only proofs use this.
import ./device { Device, Entry }
import ./order { is_orderly }
import ./protocol { Receipt, Reply, RequestKey, Roll }
import ./record { Record }
import ./school {
  School, Turn, counts_acceptances, has_held, is_judged, is_sound, is_turn_taken, revision_made_by,
}

pub spec fn keeps_track(school: School) -> Bool {
  dates_all_marks(school.record_node.record)
    and answers_in_order(school.device_node.device)
    and opens_in_order(school.device_node.device)
}

// Returns none unless the record has accepted a submission under this key that names the pupil.
pub spec fn named_by(record: Record, key: RequestKey, name: Str, pupil: Str) -> Int? {
  receipt = try record.receipts.get(key)
  if receipt.submission.marks.has(pupil) { revision_made_by(record, key, name) } else { none }
}

// The roll is right about when each pupil was last named.
pub spec fn dates_marks(record: Record, name: Str, roll: Roll) -> Bool {
  misses_none = every key: RequestKey {
    every pupil: Text {
      if named_by(record, key, name, pupil) is some(revision) and revision <= roll.revision {
        roll.marks.get(pupil) is some(recorded) and recorded.named_at >= revision
      }
    }
  }

  invents_none = every pupil: Text {
    if roll.marks.get(pupil) is some(recorded) {
      any key: RequestKey { named_by(record, key, name, pupil) == recorded.named_at }
    }
  }

  misses_none and invents_none
}

pub spec fn dates_all_marks(record: Record) -> Bool {
  opaque
  every key: RequestKey {
    if record.receipts.get(key) is some(Receipt { submission, response: :accepted(roll) }) {
      roll.revision > 0 and dates_marks(record, submission.roll_name, roll)
    }
  }
}

// A later submission for a roll never carries a lower revision than an earlier one carried, or was
// accepted as.
pub spec fn answers_in_order(device: Device) -> Bool {
  opaque
  are_rising = every key: RequestKey {
    every other: RequestKey {
      if device.unheld.get(key) is some(earlier)
          and device.unheld.get(other) is some(later)
          and earlier.roll_name == later.roll_name
          and key != other
          and key.number <= other.number {
        key.number < other.number
          and earlier.seen_revision <= later.seen_revision
          and if device.responses.get(key) is some(:accepted(roll)) {
            roll.revision <= later.seen_revision
          }
      }
    }
  }

  are_ahead = every key: RequestKey {
    if device.unheld.get(key) is some(made) and device.responses.has(key) {
      every queued in device.queue(made.roll_name) { key.number < queued.key.number }
    }
  }

  are_rising and are_ahead
}

pub spec fn is_turned_away(device: Device, name: Str, key: RequestKey) -> Bool {
  device.unheld.get(key)?.roll_name == name
    and device.responses.get(key) is some(:conflict(_) | :key_reused)
}

// What's open is the last so many of the roll's submissions that were turned away, oldest first.
pub spec fn opens_in_order(device: Device) -> Bool {
  opaque
  every name: Text {
    every i, key in device.open_keys(name) {
      is_turned_away(device, name, key)
        and (every j, later in device.open_keys(name) {
          if i < j { key.number < later.number }
        })
        and every other: RequestKey {
          if is_turned_away(device, name, other) and other.number > key.number {
            device.open_keys(name).has(other)
          }
        }
    }
  }
}

pub proof fn held_roll_dates_marks(record: Record, name: Str, roll: Roll) {
  require dates_all_marks(record) and has_held(record, name, roll)
  claim dates_marks(record, name, roll)
}

proof fn judging_dates_marks(receipt: Receipt, before: Record, after: Record) {
  require is_judged(receipt, before, after) and is_sound(before) and counts_acceptances(before)
  require dates_all_marks(before)
  claim dates_all_marks(after)

  prove every key: RequestKey {
    if after.receipts.get(key) is some(Receipt { submission, response: :accepted(roll) }) {
      roll.revision > 0 and dates_marks(after, submission.roll_name, roll)
    }
  } by {
    if before.receipts.get(key) is some(Receipt { submission, response: :accepted(roll) }) {
      old_roll_dates_marks(receipt, before, after, submission.roll_name, roll)
    }
  }
}

proof fn old_roll_dates_marks(
  receipt: Receipt,
  before: Record,
  after: Record,
  name: Str,
  roll: Roll,
) {
  require is_judged(receipt, before, after)
  require dates_marks(before, name, roll) and roll.revision <= before.roll(name).revision
  claim dates_marks(after, name, roll)
}

proof fn restart_dates_marks(before: Record, after: Record) {
  require record.holds_the_same(before, after) and dates_all_marks(before)
  claim dates_all_marks(after)

  prove every key: RequestKey {
    every name: Text {
      every pupil: Text {
        named_by(after, key, name, pupil) == named_by(before, key, name, pupil)
      }
    }
  }
}

spec fn is_in_order(device: Device) -> Bool { answers_in_order(device) and opens_in_order(device) }

proof fn restart_keeps_order(before: Device, after: Device) {
  require device.knows_the_same(before, after) and is_in_order(before)
  claim answers_in_order(after)
  claim opens_in_order(after)
}

// The entry comes from a submit or a resolve.
pub spec fn is_users_entry(entry: Entry, before: Device) -> Bool {
  entry is :submitted(_) | :resolved(_, _)
    and if entry.entered() is some(next) { device.is_next(next, before, next.submission.roll_name) }
}

proof fn entering_keeps_order(entry: Entry, before: Device, after: Device) {
  require is_users_entry(entry, before) and device.is_entered(entry, before, after)
  require is_orderly(before) and is_in_order(before)
  claim answers_in_order(after)
  claim opens_in_order(after)
}

spec fn rises_by_one(device: Device) -> Bool {
  every key: RequestKey {
    if device.responses.get(key) is some(:accepted(roll)) {
      device.unheld.get(key) is some(made) and roll.revision == made.seen_revision + 1
    }
  }
}

proof fn acceptances_rise_by_one(school: School) { claim rises_by_one(school.device_node.device) }

proof fn reply_keeps_order(reply: Reply, before: Device, after: Device) {
  require device.takes_in(reply, before, after) and rises_by_one(after)
  require is_orderly(before) and is_in_order(before)
  claim answers_in_order(after)
  claim opens_in_order(after)
}

pub proof fn turn_keeps_track(turn: Turn, before: School, after: School) {
  require is_turn_taken(turn, before, after) and keeps_track(before)
  claim keeps_track(after)

  (old_record, new_record) = (before.record_node.record, after.record_node.record)
  (old_device, new_device) = (before.device_node.device, after.device_node.device)
  if record.holds_the_same(old_record, new_record) { restart_dates_marks(old_record, new_record) }
  prove every receipt: Receipt {
    if is_judged(receipt, old_record, new_record) { dates_all_marks(new_record) }
  } by {
    judging_dates_marks(receipt, old_record, new_record)
  }

  if device.knows_the_same(old_device, new_device) { restart_keeps_order(old_device, new_device) }
  prove every entry: Entry {
    if is_users_entry(entry, old_device) and device.is_entered(entry, old_device, new_device) {
      is_in_order(new_device)
    }
  } by {
    entering_keeps_order(entry, old_device, new_device)
  }

  // The device can't know this by itself, since it holds only of true replies.
  acceptances_rise_by_one(after)
  prove every reply: Reply {
    if device.takes_in(reply, old_device, new_device) { is_in_order(new_device) }
  } by {
    reply_keeps_order(reply, old_device, new_device)
  }
}

// A new school, after these turns.
pub fn school_after(device_name: Str, turns: [Turn]) -> School {
  claim keeps_track(result)

  var school = School(device_name)
  for turn in turns {
    invariant keeps_track(school)

    spec before = school
    school.take_turn(turn)
    proof turn_keeps_track(turn, before, school)
  }

  school
}
