// Why a mark that's followed stays followed, whatever the turn. These are only steps of a proof.
part of life_of_a_mark

proof fn queued_is_faithful(school: School, followed: Followed, position: Int) {
  require are_all_faithful(school, followed)
  claim if school.device_node.device.queue(followed.roll_name).get(position) is some(queued) {
    queued.roll_name == followed.roll_name and is_faithful(school, followed, queued)
  }
}

proof fn stays_clear(turn: Turn, before: School, after: School, followed: Followed, up_to: Int) {
  require is_turn_taken(turn, before, after) and is_clear(before, followed, up_to)
  require device.only_learns(before.device_node.device, after.device_node.device)
  claim is_clear(after, followed, up_to)
}

// It's one of them, and none after it names the pupil.
proof fn finds_the_last(device: Device, keys: [RequestKey], pupil: Str) {
  claim match last_to_name(device, keys, pupil) {
    some(source) => any at in 0..keys.size {
      identical(device.submissions.get(keys[at]), some(source))
        and every later in at + 1..keys.size { not names(device, keys[later], pupil) }
    }
    none => every key in keys { not names(device, key, pupil) }
  }

  if keys.size > 0 { finds_the_last(device, keys[..keys.size - 1], pupil) }
}

spec fn names(device: Device, key: RequestKey, pupil: Str) -> Bool {
  device.submissions.get(key) is some(made) and made.marks.has(pupil)
}

spec fn source_of(device: Device, followed: Followed) -> Submission? {
  last_to_name(device, device.open_keys(followed.roll_name), followed.pupil)
}

// The pupil's latest open mark is in a submission that's no earlier than any other that was turned
// away.
proof fn source_is_latest(device: Device, followed: Followed) {
  require tracking.opens_in_order(device)
  claim if is_open(device, followed) {
    source_of(device, followed) is some(source) and carries(source, followed)
  }

  claim if source_of(device, followed) is some(source) {
    identical(device.submissions.get(source.key), some(source))
      and tracking.is_turned_away(device, followed.roll_name, source.key)
      and every key: RequestKey {
        if tracking.is_turned_away(device, followed.roll_name, key)
            and names(device, key, followed.pupil) {
          key.number <= source.key.number
        }
      }
  }

  finds_the_last(device, device.open_keys(followed.roll_name), followed.pupil)
}

// The record has each acceptance that the device shows.
proof fn acceptance_names_pupil(school: School, followed: Followed) {
  spec device = school.device_node.device
  claim every key: RequestKey {
    if device.submissions.get(key) is some(made)
        and carries(made, followed)
        and device.responses.get(key) is some(:accepted(_)) {
      named_by(school.record_node.record, key, followed.roll_name, followed.pupil) is some(revision)
        and revision > made.seen_revision
        and revision <= device.roll(followed.roll_name).revision
    }
  }
}

spec fn stands(device: Device, followed: Followed, roll: Roll) -> Mark? {
  standing_mark(device, followed.roll_name, roll, followed.pupil)
}

// If the device would submit any mark for the pupil, it's this one, and nobody else has got in
// first.
proof fn standing_mark_is_faithful(school: School, followed: Followed) {
  spec device = school.device_node.device
  spec shown = device.roll(followed.roll_name)

  require keeps_track(school) and is_followed(school, followed)
  require stands(device, followed, shown) is not none

  claim stands(device, followed, shown) == followed.mark
  claim shown.revision >= followed.shown and is_clear(school, followed, shown.revision)

  source_is_latest(device, followed)
  acceptance_names_pupil(school, followed)
  tracking.held_roll_dates_marks(school.record_node.record, followed.roll_name, shown)
  prove source_of(device, followed) is some(source) and carries(source, followed)
}

// A mark that's open either stands on a roll that the record has held, or there's a reason.
proof fn open_mark_stands(school: School, followed: Followed, roll: Roll) {
  spec device = school.device_node.device

  require keeps_track(school) and is_open(device, followed) and are_all_faithful(school, followed)
  require has_held(school.record_node.record, followed.roll_name, roll)

  claim stands(device, followed, roll) == followed.mark
    or is_queued(device, followed)
    or is_settled(school, followed)

  source_is_latest(device, followed)
  tracking.held_roll_dates_marks(school.record_node.record, followed.roll_name, roll)
}

// Only the device moves, and its entry comes from a submit that leaves the pupil alone, or a
// resolve.
proof fn entering_follows(entry: Entry, before: School, after: School, followed: Followed) {
  spec device_before = before.device_node.device

  require identical(after.record_node.record, before.record_node.record)
  require tracking.is_users_entry(entry, device_before)
    and device.is_entered(entry, device_before, after.device_node.device)
  require if entry is :resolved(resolution, _) {
    device.is_right_resolution(entry, device_before, resolution.roll_name)
  } else {
    entry.entered() is some(next) and not carries(next.submission, followed)
  }

  require keeps_track(before) and is_followed(before, followed)

  claim are_all_faithful(after, followed)
  claim is_somewhere(after, followed)

  shown = device_before.roll(followed.roll_name)
  if stands(device_before, followed, shown) is not none {
    standing_mark_is_faithful(before, followed)
  }

  if is_open(device_before, followed) { open_mark_stands(before, followed, shown) }
  prove every up_to: Int {
    if is_clear(before, followed, up_to) { is_clear(after, followed, up_to) }
  }
}

// Releasing a submission only takes its revision past the device's own work.
proof fn release_is_faithful(school: School, followed: Followed) {
  spec device = school.device_node.device
  claim if device.queue(followed.roll_name).first() is some(entered)
      and is_faithful(school, followed, entered) {
    device.submissions.get(entered.key) is some(made) and is_faithful(school, followed, made)
  }
}

// A reply changes no submission that had been made, and can only make the first of a queue.
proof fn only_releases_the_first(reply: Reply, before: Device, after: Device) {
  require device.takes_in(reply, before, after) and is_orderly(before)
  claim every key: RequestKey {
    if after.submissions.get(key) is some(made) {
      identical(before.submissions.get(key), some(made))
        or after.queue(made.roll_name).first()?.key == key
    }
  }
}

proof fn reply_follows(reply: Reply, before: School, after: School, followed: Followed) {
  spec old_device = before.device_node.device
  spec new_device = after.device_node.device

  require identical(after.record_node.record, before.record_node.record)
  require device.takes_in(reply, old_device, new_device)
    and device.only_learns(old_device, new_device)
  require is_followed(before, followed)

  claim are_all_faithful(after, followed)
  claim is_somewhere(after, followed)

  prove every up_to: Int {
    if is_clear(before, followed, up_to) { is_clear(after, followed, up_to) }
  }

  prove every queued in new_device.queue(followed.roll_name) {
    is_faithful(after, followed, queued)
  }

  only_releases_the_first(reply, old_device, new_device)
  release_is_faithful(after, followed)

  acceptance_names_pupil(after, followed)
  prove if is_settled(before, followed) { is_settled(after, followed) }
  prove if is_open(old_device, followed) { is_open(new_device, followed) }
  if is_queued(old_device, followed) and not is_queued(new_device, followed) {
    first = old_device.queue(followed.roll_name)[0]
    prove carries(first, followed)
    prove device.settling(reply, old_device) is some(receipt)
      and receipt.submission.key == first.key
      and receipt.submission.roll_name == followed.roll_name
    prove new_device.submissions.get(first.key) is some(made) and carries(made, followed)
    if new_device.responses.get(first.key) is some(:accepted(_)) {
      prove is_settled(after, followed)
    } else {
      prove new_device.open_keys(followed.roll_name).last() == first.key
      prove is_open(new_device, followed)
    }
  }
}

// The record moves, or nothing does.
proof fn waiting_follows(turn: Turn, before: School, after: School, followed: Followed) {
  require is_turn_taken(turn, before, after) and is_followed(before, followed)
  require device.knows_the_same(before.device_node.device, after.device_node.device)
  require device.only_learns(before.device_node.device, after.device_node.device)
  claim are_all_faithful(after, followed)
  claim is_somewhere(after, followed)

  prove every up_to: Int {
    if is_clear(before, followed, up_to) { is_clear(after, followed, up_to) }
  } by {
    stays_clear(turn, before, after, followed, up_to)
  }

  prove if is_settled(before, followed) { is_settled(after, followed) }
}

proof fn stays_followed(turn: Turn, before: School, after: School, followed: Followed) {
  spec old_device = before.device_node.device
  spec new_device = after.device_node.device

  require is_turn_taken(turn, before, after) and device.only_learns(old_device, new_device)
  require is_left_alone(followed.roll_name, followed.pupil, turn)
  require keeps_track(before) and is_followed(before, followed)

  claim is_followed(after, followed)

  if device.knows_the_same(old_device, new_device) {
    waiting_follows(turn, before, after, followed)
    return
  }

  if turn is :submit(name, marks, _) {
    prove every entry: Entry {
      if device.is_right_entry(entry, old_device, name, marks)
          and device.is_entered(entry, old_device, new_device) {
        is_followed(after, followed)
      }
    } by {
      entering_follows(entry, before, after, followed)
    }
  } else if turn is :resolve(name, _) {
    prove every entry: Entry {
      if device.is_right_resolution(entry, old_device, name)
          and device.is_entered(entry, old_device, new_device) {
        is_followed(after, followed)
      }
    } by {
      entering_follows(entry, before, after, followed)
    }
  } else {
    prove every reply: Reply {
      if device.takes_in(reply, old_device, new_device) { is_followed(after, followed) }
    } by {
      reply_follows(reply, before, after, followed)
    }
  }
}

proof fn ends_accounted_for(school: School, followed: Followed) {
  spec record = school.record_node.record
  spec device = school.device_node.device

  require keeps_track(school) and is_followed(school, followed)
  require device.queue(followed.roll_name).is_empty()

  claim stands(device, followed, record.roll(followed.roll_name)) == followed.mark
    or any key: RequestKey {
      named_by(record, key, followed.roll_name, followed.pupil) is some(revision)
        and revision > followed.shown
        and if is_own(record, device, key) {
          record.receipts.get(key)?.submission.marks.get(followed.pupil) == followed.mark
        }
    }

  if is_open(device, followed) {
    open_mark_stands(school, followed, record.roll(followed.roll_name))
  }
}
