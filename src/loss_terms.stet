// What it means for a mark to be lost, and to be listed. Only claims use this.
part of ending

// Returns none unless the device has made a submission under this key that names the pupil.
pub spec fn mark_under(device: Device, key: RequestKey, roll_name: Str, pupil: Str) -> Mark? {
  made = try device.unheld.get(key)
  if made.roll_name == roll_name { made.marks.get(pupil) } else { none }
}

// No later submission names the pupil, and nor does any that's unanswered.
pub spec fn is_latest(device: Device, key: RequestKey, roll_name: Str, pupil: Str) -> Bool {
  is_last_made = every other: RequestKey {
    if mark_under(device, other, roll_name, pupil) is not none { other.number <= key.number }
  }

  is_last_made and every queued in device.queue(roll_name) { not queued.marks.has(pupil) }
}

// The pupil's mark under this key, if it's the latest and was turned away, the roll has the other
// mark, and it isn't still to resolve.
pub spec fn lost_mark(
  device: Device,
  key: RequestKey,
  roll_name: Str,
  roll: Roll,
  pupil: Str,
) -> Mark? {
  mark = try mark_under(device, key, roll_name, pupil)
  recorded = try roll.marks.get(pupil)
  is_lost = is_latest(device, key, roll_name, pupil)
    and device.responses.get(key) is some(:conflict(_) | :key_reused)
    and recorded.mark != mark
    and standing_mark(device, roll_name, roll, pupil) is none
  if is_lost { mark } else { none }
}

// Only one submission can then be a pupil's latest. This is proved of any device in a school.
pub spec fn has_distinct_numbers(device: Device) -> Bool {
  every key, made in device.unheld {
    every other_key, other in device.unheld {
      if made.roll_name == other.roll_name and key.number == other_key.number { key == other_key }
    }
  }
}

// One of the lines has all that the device has lost on this roll, unless it has lost nothing.
pub spec fn is_covered(lines: [ListedMarks], device: Device, roll_name: Str, roll: Roll) -> Bool {
  if not has_distinct_numbers(device) { return true }
  has_lost_nothing(device, roll_name, roll) or any line in lines {
    line.device == device.name
      and line.roll_name == roll_name
      and has_all_lost(device, roll_name, roll, line.marks)
  }
}

pub spec fn is_true_line(line: ListedMarks, devices: [Device], record: Record) -> Bool {
  not line.marks.is_empty() and any device in devices {
    device.name == line.device
      and are_lost(device, line.roll_name, record.roll(line.roll_name), line.marks)
  }
}

pub spec fn has_lost_nothing(device: Device, roll_name: Str, roll: Roll) -> Bool {
  opaque
  every pupil: Text {
    every key: RequestKey { lost_mark(device, key, roll_name, roll, pupil) is none }
  }
}

pub spec fn has_all_lost(device: Device, roll_name: Str, roll: Roll, marks: Marks) -> Bool {
  opaque
  every pupil: Text {
    every key: RequestKey {
      if lost_mark(device, key, roll_name, roll, pupil) is some(mark) { marks.get(pupil) == mark }
    }
  }
}

pub spec fn are_lost(device: Device, roll_name: Str, roll: Roll, marks: Marks) -> Bool {
  opaque
  every pupil: Text {
    if marks.get(pupil) is some(mark) {
      any key: RequestKey { lost_mark(device, key, roll_name, roll, pupil) == mark }
    }
  }
}

// The rest are only steps of the proofs, about the table of latest marks that the code builds.

spec fn lost_of(
  device: Device,
  roll_name: Str,
  roll: Roll,
  pupil: Str,
  latest: SavedMark?,
) -> Mark? {
  saved = try latest
  recorded = try roll.marks.get(pupil)
  is_lost = saved.is_turned_away
    and recorded.mark != saved.mark
    and standing_mark(device, roll_name, roll, pupil) is none
    and every queued in device.queue(roll_name) { not queued.marks.has(pupil) }
  if is_lost { saved.mark } else { none }
}

spec fn saved_under(device: Device, key: RequestKey, roll_name: Str, pupil: Str) -> SavedMark? {
  SavedMark {
    mark: try mark_under(device, key, roll_name, pupil),
    number: key.number,
    is_turned_away: device.responses.get(key) is some(:conflict(_) | :key_reused),
  }
}

spec fn are_latest(device: Device, roll_name: Str, latest: Map<Text, SavedMark>) -> Bool {
  every pupil: Text {
    (if latest.get(pupil) is some(saved) {
      any key: RequestKey { saved_under(device, key, roll_name, pupil) == saved }
    })
      and every key: RequestKey {
        if mark_under(device, key, roll_name, pupil) is not none {
          latest.get(pupil) is some(saved) and saved.number >= key.number
        }
      }
  }
}

spec fn later_of(
  before: SavedMark?,
  made: Submission,
  is_turned_away: Bool,
  pupil: Str,
) -> SavedMark? {
  mark = made.marks.get(pupil) else return before
  if before is some(other) and other.number > made.key.number { return before }
  SavedMark { mark, number: made.key.number, is_turned_away }
}
