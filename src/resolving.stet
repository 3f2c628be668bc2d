// Decides which marks of a device's turned-away submissions still stand.
import ./device { Device }
import ./protocol { Mark, Marks, RequestKey, Roll, Submission }

// Each pupil's latest open mark is in just one of these.
pub data Sifted { standing: Marks = Map(), left_out: Marks = Map() }

// A mark, and the revision that its own submission carried.
data OpenMark { mark: Mark, seen_revision: Int }

// Goes by `roll`, which is the one that the device is showing, or a newer one.
pub fn sift(device: Device, roll_name: Str, roll: Roll) -> Sifted {
  claim every pupil: Text {
    result.standing.get(pupil) == standing_mark(device, roll_name, roll, pupil)
      and result.left_out.get(pupil) == left_out_mark(device, roll_name, roll, pupil)
  }

  var sifted = Sifted {}
  keys = device.open.get(roll_name) else return sifted
  latest = latest_open_marks(device, keys)
  for pupil, open in latest {
    invariant every name: Text {
      if _rest.has(name) {
        not sifted.standing.has(name) and not sifted.left_out.has(name)
      } else {
        sifted.standing.get(name) == standing_mark(device, roll_name, roll, name)
          and sifted.left_out.get(name) == left_out_mark(device, roll_name, roll, name)
      }
    }

    // A later submission of the device's own needs no other test. If it was turned away, its mark
    // is the latest, and if it was accepted, it has named the pupil on the roll.
    if has_later_mark(roll, pupil, open.seen_revision)
        or device.has_unanswered_mark(roll_name, pupil) {
      sifted.left_out[pupil] = open.mark
    } else {
      sifted.standing[pupil] = open.mark
    }
  }

  sifted
}

// The pupil's latest open mark, unless the roll says that the pupil has been named since the
// revision that the mark's submission carried, or an unanswered submission names the pupil.
pub spec fn standing_mark(device: Device, roll_name: Str, roll: Roll, pupil: Str) -> Mark? {
  source = try last_to_name(device, device.open_keys(roll_name), pupil)
  is_beaten = roll.marks.get(pupil) is some(recorded) and recorded.named_at > source.seen_revision
  is_replaced = any queued in device.queue(roll_name) { queued.marks.has(pupil) }
  if is_beaten or is_replaced { none } else { source.marks.get(pupil) }
}

pub spec fn left_out_mark(device: Device, roll_name: Str, roll: Roll, pupil: Str) -> Mark? {
  source = try last_to_name(device, device.open_keys(roll_name), pupil)
  if standing_mark(device, roll_name, roll, pupil) is none { source.marks.get(pupil) } else { none }
}

pub spec fn last_to_name(device: Device, keys: [RequestKey], pupil: Str) -> Submission? {
  claim if result is some(source) { source.marks.has(pupil) }

  last = try keys.last()
  if device.unheld.get(last) is some(made) and made.marks.has(pupil) { return made }
  last_to_name(device, keys[..keys.size - 1], pupil)
}

fn latest_open_marks(device: Device, keys: [RequestKey]) -> Map<Text, OpenMark> {
  claim every pupil: Text { result.get(pupil) == open_mark(device, keys, pupil) }

  var latest = Map<Text, OpenMark>()
  for at, key in keys {
    invariant every name: Text { latest.get(name) == open_mark(device, keys[..at], name) }

    made = device.unheld[key]
    for pupil, mark in made.marks {
      invariant every name: Text {
        if made.marks.get(name) is some(given) and not _rest.has(name) {
          latest.get(name) == OpenMark { mark: given, seen_revision: made.seen_revision }
        } else {
          latest.get(name) == open_mark(device, keys[..at], name)
        }
      }

      latest[pupil] = OpenMark { mark, seen_revision: made.seen_revision }
    }
  }

  latest
}

spec fn open_mark(device: Device, keys: [RequestKey], pupil: Str) -> OpenMark? {
  source = try last_to_name(device, keys, pupil)
  OpenMark { mark: try source.marks.get(pupil), seen_revision: source.seen_revision }
}

fn has_later_mark(roll: Roll, pupil: Str, revision: Int) -> Bool {
  roll.marks.get(pupil) is some(recorded) and recorded.named_at > revision
}
