// Decides which marks of a device's turned-away submissions still stand.
import ./device { Device }
import ./protocol { Mark, Marks, RequestKey, Roll }
import ./record { Record }

// Each pupil's latest open mark is in just one of these.
pub data Sifted { standing: Marks = Map(), left_out: Marks = Map() }

// A mark, and the revision that its own submission carried.
data OpenMark { mark: Mark, seen_revision: Int }

// Goes by `roll`, which is the one that the device is showing, or a newer one.
pub fn sift(device: Device, roll_name: Str, roll: Roll) -> Sifted {
  var sifted = Sifted {}
  keys = device.open.get(roll_name) else return sifted
  for pupil, open in latest_marks(device, keys) {
    // A later submission of the device's own needs no other test. If it was turned away, its mark
    // is the latest, and if it was accepted, it has named the pupil on the roll.
    if is_named_since(roll, pupil, open.seen_revision) or is_queued(device, roll_name, pupil) {
      sifted.left_out[pupil] = open.mark
    } else {
      sifted.standing[pupil] = open.mark
    }
  }

  sifted
}

// The marks that a device would submit by resolving a roll, if it were showing the official one.
pub data Unresolved { device: Text, roll_name: Text, marks: Marks }

// Sorted by device and then roll. Each has at least one mark.
pub fn still_to_resolve(devices: [Device], record: Record) -> List<Unresolved> {
  var found = List<Unresolved>()
  for device in devices {
    for roll_name, _ in device.open {
      marks = sift(device, roll_name, record.roll(roll_name)).standing
      if not marks.is_empty() {
        found.push(Unresolved { device: device.name, roll_name, marks })
      }
    }
  }

  found.sorted_by(each => (each.device[..], each.roll_name[..]))
}

fn latest_marks(device: Device, keys: [RequestKey]) -> Map<Text, OpenMark> {
  var latest = Map<Text, OpenMark>()
  for key in keys {
    made = device.submissions[key]
    for pupil, mark in made.marks {
      latest[pupil] = OpenMark { mark, seen_revision: made.seen_revision }
    }
  }

  latest
}

fn is_named_since(roll: Roll, pupil: Str, revision: Int) -> Bool {
  roll.marks.get(pupil) is some(recorded) and recorded.named_at > revision
}

fn is_queued(device: Device, roll_name: Str, pupil: Str) -> Bool {
  device.queues.get(roll_name) is some(queue) and queue.any(entered => entered.marks.has(pupil))
}
