// What it means for a device to keep each roll's submissions in order. Only proofs use this.
import ./device { Device, only_learns }
import ./protocol { RequestKey, Submission }

pub spec fn is_orderly(device: Device) -> Bool {
  opaque
  takes_turns(device) and has_sound_keys(device) and has_sound_revisions(device)
}

// The first in each queue is being sent and the rest are held. All others have been answered.
pub spec fn takes_turns(device: Device) -> Bool {
  has_sound_queues = every name: Text {
    every at, entered in device.queue(name) {
      entered.roll_name == name
        and not device.responses.has(entered.key)
        and if at == 0 { is_ready(device, entered) } else { not device.unheld.has(entered.key) }
    }
  }

  has_no_strays = every key: RequestKey {
    if device.unheld.get(key) is some(made) {
      device.responses.has(key)
        or (device.queue(made.roll_name).size > 0 and device.queue(made.roll_name)[0].key == key)
    } else {
      not device.responses.has(key)
    }
  }

  has_sound_queues and has_no_strays
}

// No two share a key, and each roll's are taken in the order of their keys.
pub spec fn has_sound_keys(device: Device) -> Bool {
  are_rising = every name: Text {
    every i, earlier in device.queue(name) {
      every j, later in device.queue(name) {
        if i < j { earlier.key.number < later.key.number }
      }
    }
  }

  are_apart = every name: Text {
    every other_name: Text {
      every entered in device.queue(name) {
        every other in device.queue(other_name) {
          if entered.key == other.key { name == other_name }
        }
      }
    }
  }

  have_waited = every key: RequestKey {
    if device.unheld.get(key) is some(made) {
      every entered in device.queue(made.roll_name) { key.number <= entered.key.number }
    }
  }

  are_rising and are_apart and have_waited
}

// No revision is past the one on the screen, and a later entry never saw less than an earlier one.
pub spec fn has_sound_revisions(device: Device) -> Bool {
  are_rising = every name: Text {
    every i, earlier in device.queue(name) {
      earlier.seen_revision <= device.roll(name).revision and every j, later in device.queue(name) {
        if i < j { earlier.seen_revision <= later.seen_revision }
      }
    }
  }

  were_shown = every key: RequestKey {
    if device.unheld.get(key) is some(made) {
      shown = device.roll(made.roll_name).revision
      made.seen_revision <= shown
        and if device.responses.get(key) is some(:accepted(roll)) { roll.revision <= shown }
    }
  }

  are_rising and were_shown
}

// It's no longer held, and is just as it was entered, but for a revision that may have gone up.
pub spec fn is_ready(device: Device, entered: Submission) -> Bool {
  device.unheld.get(entered.key) is some(made)
    and made.roll_name == entered.roll_name
    and identical(made.marks, entered.marks)
    and made.seen_revision >= entered.seen_revision
}

// It's still in its queue, or else it was sent and has been answered.
pub spec fn is_kept(device: Device, entered: Submission) -> Bool {
  (any queued in device.queue(entered.roll_name) { identical(queued, entered) })
    or (is_ready(device, entered) and device.responses.has(entered.key))
}

pub proof fn stays_kept(before: Device, after: Device, entered: Submission) {
  require only_learns(before, after) and is_kept(before, entered)
  claim is_kept(after, entered)
}

pub proof fn goes_in_key_order(device: Device, earlier: Submission, later: Submission) {
  require is_orderly(device) and is_kept(device, earlier) and is_kept(device, later)
  require earlier.roll_name == later.roll_name and earlier.key.number < later.key.number
  claim device.responses.has(earlier.key) or not device.unheld.has(later.key)
}
