// Makes the ending's two lists of marks: those that are still to resolve, and those that are lost.
part loss_terms

import ./device { Device }
import ./protocol { Mark, Marks, RequestKey, Roll, Submission }
import ./record { Record }
import ./resolving { standing_mark }

// A line in either list.
pub data ListedMarks { device: Text, roll_name: Text, marks: Marks }

// The marks that each device would submit by resolving a roll, if it were showing the official one.
// They're sorted by device and then roll, and each line has at least one.
pub fn still_to_resolve(devices: [Device], record: Record) -> List<ListedMarks> {
  // Every mark that stands is listed.
  claim every device in devices {
    every name: Text {
      every pupil: Text {
        if standing_mark(device, name, record.roll(name), pupil) is some(mark) {
          any line in result {
            line.device == device.name and line.roll_name == name and line.marks.get(pupil) == mark
          }
        }
      }
    }
  }

  // Nothing else is.
  claim every line in result {
    not line.marks.is_empty() and any device in devices {
      device.name == line.device and every pupil: Text {
        line.marks.get(pupil)
          == standing_mark(device, line.roll_name, record.roll(line.roll_name), pupil)
      }
    }
  }

  var found = List<ListedMarks>()
  for device in devices {
    for roll_name, _ in device.open {
      marks = resolving.sift(device, roll_name, record.roll(roll_name)).standing
      if not marks.is_empty() {
        found.push(ListedMarks { device: device.name, roll_name, marks })
      }
    }
  }

  found.sorted_by(each => (each.device[..], each.roll_name[..]))
}

// A pupil's mark in one of a device's submissions, and the number of that one's key.
data SavedMark { mark: Mark, number: Int, is_turned_away: Bool }

// The marks that lost to somebody else's, and that no resolve would bring back. They're sorted by
// device and then roll, and each line has at least one.
pub fn lost_marks(devices: [Device], record: Record) -> List<ListedMarks> {
  // Every mark that's lost is listed, if its device's keys have distinct numbers.
  claim every device in devices {
    every name: Text { is_covered(result, device, name, record.roll(name)) }
  }

  // Nothing else is.
  claim every line in result { is_true_line(line, devices, record) }

  var found = List<ListedMarks>()
  for at, device in devices {
    invariant every line in found { is_true_line(line, devices, record) }
    invariant every done in 0..at {
      every name: Text { is_covered(found, devices[done], name, record.roll(name)) }
    }

    by_roll = latest_saved_marks(device)
    for roll_name, latest in by_roll {
      invariant every line in found { is_true_line(line, devices, record) }
      invariant every done in 0..at {
        every name: Text { is_covered(found, devices[done], name, record.roll(name)) }
      }

      invariant every name: Text {
        _rest.has(name) or is_covered(found, device, name, record.roll(name))
      }

      marks = lost_on_roll(device, roll_name, record.roll(roll_name), latest)
      if not marks.is_empty() {
        found.push(ListedMarks { device: device.name, roll_name, marks })
      }
    }
  }

  found.sorted_by(each => (each.device[..], each.roll_name[..]))
}

fn lost_on_roll(
  device: Device,
  roll_name: Str,
  official: Roll,
  latest: Map<Text, SavedMark>,
) -> Marks {
  proved require are_latest(device, roll_name, latest)
  claim are_lost(device, roll_name, official, result)
  claim if has_distinct_numbers(device) {
    has_all_lost(device, roll_name, official, result)
      and if result.is_empty() { has_lost_nothing(device, roll_name, official) }
  }

  standing = resolving.sift(device, roll_name, official).standing
  var lost: Marks = Map()
  for pupil, saved in latest {
    invariant every name: Text {
      lost.get(name)
        == if _rest.has(name) {
          none
        } else {
          lost_of(device, roll_name, official, name, latest.get(name))
        }
    }

    is_beaten = saved.is_turned_away
      and official.marks.get(pupil) is some(recorded)
      and recorded.mark != saved.mark
    if is_beaten and not standing.has(pupil) and not device.has_unanswered_mark(roll_name, pupil) {
      lost[pupil] = saved.mark
    }
  }

  lost
}

// By roll and pupil. This can't go by what's open, since a resolve closes what it leaves out.
fn latest_saved_marks(device: Device) -> Map<Text, Map<Text, SavedMark>> {
  claim every name, marks in result { are_latest(device, name, marks) }
  claim every name: Text {
    every roll: Roll { result.has(name) or has_lost_nothing(device, name, roll) }
  }

  var latest = Map<Text, Map<Text, SavedMark>>()
  for key, made in device.unheld {
    invariant every name: Text {
      every pupil: Text {
        if latest.get(name)?.get(pupil) is some(saved) {
          any source: RequestKey { saved_under(device, source, name, pupil) == saved }
        }
      }
    }

    invariant every done: RequestKey {
      if device.unheld.get(done) is some(earlier) and not _rest.has(done) {
        latest.get(earlier.roll_name) is some(marks) and every pupil: Text {
          if earlier.marks.has(pupil) {
            marks.get(pupil) is some(saved) and saved.number >= done.number
          }
        }
      }
    }

    is_turned_away = device.responses.get(key) is some(:conflict(_) | :key_reused)
    keep_later(edit latest.get_or_insert(made.roll_name, Map()), made, is_turned_away)
  }

  latest
}

fn keep_later(edit latest: Map<Text, SavedMark>, made: Submission, is_turned_away: Bool) {
  claim every pupil: Text {
    latest.get(pupil) == later_of((old latest).get(pupil), made, is_turned_away, pupil)
  }

  for pupil, mark in made.marks {
    invariant every name: Text {
      before = (old latest).get(name)
      latest.get(name)
        == if _rest.has(name) { before } else { later_of(before, made, is_turned_away, name) }
    }

    if latest.get(pupil) is some(other) and other.number > made.key.number { continue }
    latest[pupil] = SavedMark { mark, number: made.key.number, is_turned_away }
  }
}
