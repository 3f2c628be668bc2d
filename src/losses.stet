// Finds the marks that lost to somebody else's, and that no resolve would bring back.
import ./device { Device }
import ./protocol { Mark, Marks, Roll, Submission }
import ./record { Record }
import ./resolving { ListedMarks }

// A pupil's mark in one of a device's submissions, and the number of that one's key.
data SavedMark { mark: Mark, number: Int, is_turned_away: Bool }

// Sorted by device and then roll. Each line has at least one mark.
pub fn lost_marks(devices: [Device], record: Record) -> List<ListedMarks> {
  var found = List<ListedMarks>()
  for device in devices {
    for roll_name, latest in latest_marks(device) {
      marks = lost_on_roll(device, roll_name, record.roll(roll_name), latest)
      if not marks.is_empty() {
        found.push(ListedMarks { device: device.name, roll_name, marks })
      }
    }
  }

  found.sorted_by(each => (each.device[..], each.roll_name[..]))
}

fn lost_on_roll(
  device: Device,
  roll_name: Str,
  official: Roll,
  latest: Map<Text, SavedMark>,
) -> Marks {
  standing = resolving.sift(device, roll_name, official).standing
  var lost: Marks = Map()
  for pupil, saved in latest {
    is_beaten = saved.is_turned_away
      and official.marks.get(pupil) is some(recorded)
      and recorded.mark != saved.mark
    if is_beaten and not standing.has(pupil) and not resolving.is_queued(device, roll_name, pupil) {
      lost[pupil] = saved.mark
    }
  }

  lost
}

// By roll and pupil. This can't go by what's open, since a resolve closes what it leaves out.
fn latest_marks(device: Device) -> Map<Text, Map<Text, SavedMark>> {
  var latest = Map<Text, Map<Text, SavedMark>>()
  for key, made in device.submissions {
    is_turned_away = device.responses.get(key) is some(:conflict(_) | :key_reused)
    keep_later(edit latest.get_or_insert(made.roll_name, Map()), made, is_turned_away)
  }

  latest
}

fn keep_later(edit latest: Map<Text, SavedMark>, made: Submission, is_turned_away: Bool) {
  for pupil, mark in made.marks {
    if latest.get(pupil) is some(other) and other.number > made.key.number { continue }
    latest[pupil] = SavedMark { mark, number: made.key.number, is_turned_away }
  }
}
