// Why a mark that's followed stays followed, whatever the turn. These are only steps of a proof.
part of life_of_a_mark

spec fn is_latest_for(device: Device, roll_name: Str, pupil: Str, entered: Submission) -> Bool {
  queue = device.queue(roll_name)
  any at in 0..queue.size {
    is_last_naming(queue, at, pupil) and identical(queue[at], entered)
  }
}

// Whether or not it's a repeat, a submit leaves the mark as the pupil's latest in the queue.
proof fn submit_queues_marks(marking: Marking, before: Device, after: Device, entered: Submission) {
  spec roll_name = marking.roll_name

  require is_device_turn(:submit(roll_name, marking.marks, marking.crash), before, after)
  require is_orderly(after) and is_latest_for(after, roll_name, marking.pupil, entered)

  claim is_uncontradicted(after, roll_name, marking.pupil, marking.marks[marking.pupil])
  claim identical(after.roll(roll_name), before.roll(roll_name))
  claim is_repeat(before, roll_name, marking.marks)
    or entered.seen_revision == before.roll(roll_name).revision

  prove every entry: Entry {
    if device.is_right_entry(entry, before, roll_name, marking.marks)
        and device.is_entered(entry, before, after) {
      is_repeat(after, roll_name, marking.marks)
        and entered.seen_revision == before.roll(roll_name).revision
    }
  } by {
    pressing_again.entered_marks_repeat(entry, before, after, roll_name, marking.marks)
  }
}

proof fn starts_followed(school: School, followed: Followed, entered: Submission) {
  spec device = school.device_node.device
  spec shown = device.roll(followed.roll_name)

  require is_orderly(device) and tracking.answers_in_order(device)
  require is_uncontradicted(device, followed.roll_name, followed.pupil, followed.mark)
  require is_latest_for(device, followed.roll_name, followed.pupil, entered)
  require followed.number == entered.key.number and followed.shown == entered.seen_revision

  claim are_all_faithful(school, followed)
  claim is_somewhere(school, followed)
  claim followed.shown <= shown.revision
  claim device.queue(followed.roll_name).size > 0
    and device.unheld.get(device.queue(followed.roll_name)[0].key) is some(sent)
    and sent.roll_name == followed.roll_name
    and sent.key.number <= followed.number
    and not contradicts(
      shown,
      followed.pupil,
      followed.mark,
      max(followed.shown, sent.seen_revision),
    )

  prove carries(entered, followed) and is_faithful(school, followed, entered)
  prove every queued in device.queue(followed.roll_name) {
    if carries(queued, followed) { identical(queued, entered) }
  }

  release_is_faithful(school, followed)
}

proof fn queued_is_faithful(school: School, followed: Followed, position: Int) {
  require are_all_faithful(school, followed)
  claim if school.device_node.device.queue(followed.roll_name).get(position) is some(queued) {
    queued.roll_name == followed.roll_name and is_faithful(school, followed, queued)
  }
}

proof fn stays_clear(turn: Turn, before: School, after: School, followed: Followed, up_to: Int) {
  require is_turn_taken(turn, before, after) and is_clear(before, followed, up_to)
  require device.only_learns(before.device_node.device, after.device_node.device)
  claim is_clear(after, followed, up_to)
}

// It's one of them, and none after it names the pupil.
proof fn finds_the_last(device: Device, keys: [RequestKey], pupil: Str) {
  claim match last_to_name(device, keys, pupil) {
    some(source) => any at in 0..keys.size {
      identical(device.unheld.get(keys[at]), some(source))
        and every later in at + 1..keys.size { not names(device, keys[later], pupil) }
    }
    none => every key in keys { not names(device, key, pupil) }
  }

  if keys.size > 0 { finds_the_last(device, keys[..keys.size - 1], pupil) }
}

spec fn names(device: Device, key: RequestKey, pupil: Str) -> Bool {
  device.unheld.get(key) is some(made) and made.marks.has(pupil)
}

spec fn source_of(device: Device, followed: Followed) -> Submission? {
  last_to_name(device, device.open_keys(followed.roll_name), followed.pupil)
}

// The pupil's latest open mark is in a submission that's no earlier than any other that was turned
// away.
proof fn source_is_latest(device: Device, followed: Followed) {
  require tracking.opens_in_order(device)
  claim if is_open(device, followed) {
    source_of(device, followed) is some(source) and carries(source, followed)
  }

  claim if source_of(device, followed) is some(source) {
    identical(device.unheld.get(source.key), some(source))
      and tracking.is_turned_away(device, followed.roll_name, source.key)
      and every key: RequestKey {
        if tracking.is_turned_away(device, followed.roll_name, key)
            and names(device, key, followed.pupil) {
          key.number <= source.key.number
        }
      }
  }

  finds_the_last(device, device.open_keys(followed.roll_name), followed.pupil)
}

// The record has each acceptance that the device shows.
proof fn acceptance_names_pupil(school: School, followed: Followed) {
  spec device = school.device_node.device
  claim every key: RequestKey {
    if device.unheld.get(key) is some(made)
        and carries(made, followed)
        and device.responses.get(key) is some(:accepted(_)) {
      named_by(school.record_node.record, key, followed.roll_name, followed.pupil) is some(revision)
        and revision > made.seen_revision
        and revision <= device.roll(followed.roll_name).revision
    }
  }
}

spec fn stands(device: Device, followed: Followed, roll: Roll) -> Mark? {
  standing_mark(device, followed.roll_name, roll, followed.pupil)
}

// If the device would submit any mark for the pupil, it's this one, and nobody else has got in
// first.
proof fn standing_mark_is_faithful(school: School, followed: Followed) {
  spec device = school.device_node.device
  spec shown = device.roll(followed.roll_name)

  require keeps_track(school) and is_followed(school, followed)
  require stands(device, followed, shown) is not none

  claim stands(device, followed, shown) == followed.mark
  claim shown.revision >= followed.shown and is_clear(school, followed, shown.revision)

  source_is_latest(device, followed)
  acceptance_names_pupil(school, followed)
  tracking.held_roll_dates_marks(school.record_node.record, followed.roll_name, shown)
  prove source_of(device, followed) is some(source) and carries(source, followed)
}

// No submission that carries the mark was turned away after this one. Those before it carried no
// higher a revision, and those after it were accepted.
proof fn overtakes_all(school: School, followed: Followed, made: Submission) {
  spec device = school.device_node.device

  require tracking.answers_in_order(device) and not is_queued(device, followed)
  require identical(device.unheld.get(made.key), some(made)) and carries(made, followed)
  require is_named_since(school, followed, made.seen_revision)
  require every key: RequestKey {
    if tracking.is_turned_away(device, followed.roll_name, key)
        and names(device, key, followed.pupil) {
      key.number <= made.key.number
    }
  }

  claim is_overtaken(school, followed)

  acceptance_names_pupil(school, followed)
  prove every key: RequestKey {
    if device.unheld.get(key) is some(other) and carries(other, followed) {
      device.responses.has(key)
    }
  }
}

// A mark that's open either stands on a roll that the record has held, or there's a reason.
proof fn open_mark_stands(school: School, followed: Followed, roll: Roll) {
  spec device = school.device_node.device

  require keeps_track(school) and is_open(device, followed) and are_all_faithful(school, followed)
  require has_held(school.record_node.record, followed.roll_name, roll)

  claim stands(device, followed, roll) == followed.mark
    or is_queued(device, followed)
    or is_overtaken(school, followed)

  source_is_latest(device, followed)
  tracking.held_roll_dates_marks(school.record_node.record, followed.roll_name, roll)
  if source_of(device, followed) is some(source)
      and not is_queued(device, followed)
      and is_named_since(school, followed, source.seen_revision) {
    overtakes_all(school, followed, source)
  }
}

// Only the device moves, and its entry comes from a submit that leaves the pupil alone, or a
// resolve.
proof fn entering_follows(entry: Entry, before: School, after: School, followed: Followed) {
  spec device_before = before.device_node.device

  require identical(after.record_node.record, before.record_node.record)
  require tracking.is_users_entry(entry, device_before)
    and device.is_entered(entry, device_before, after.device_node.device)
  require if entry is :resolved(resolution, _) {
    device.is_right_resolution(entry, device_before, resolution.roll_name)
  } else {
    entry.entered() is some(next) and not carries(next.submission, followed)
  }

  require keeps_track(before) and is_followed(before, followed)

  claim are_all_faithful(after, followed)
  claim is_somewhere(after, followed)

  shown = device_before.roll(followed.roll_name)
  if stands(device_before, followed, shown) is not none {
    standing_mark_is_faithful(before, followed)
  }

  if is_open(device_before, followed) { open_mark_stands(before, followed, shown) }
  prove every up_to: Int {
    if is_clear(before, followed, up_to) { is_clear(after, followed, up_to) }
  }
}

// Releasing a submission only takes its revision past the device's own work.
proof fn release_is_faithful(school: School, followed: Followed) {
  spec device = school.device_node.device
  claim if device.queue(followed.roll_name).first() is some(entered)
      and is_faithful(school, followed, entered) {
    device.unheld.get(entered.key) is some(made) and is_faithful(school, followed, made)
  }
}

// A reply changes no submission that had been made, and can only make the first of a queue.
proof fn only_releases_the_first(reply: Reply, before: Device, after: Device) {
  require device.takes_in(reply, before, after) and is_orderly(before)
  claim every key: RequestKey {
    if after.unheld.get(key) is some(made) {
      identical(before.unheld.get(key), some(made))
        or after.queue(made.roll_name).first()?.key == key
    }
  }
}

proof fn reply_follows(reply: Reply, before: School, after: School, followed: Followed) {
  spec old_device = before.device_node.device
  spec new_device = after.device_node.device

  require identical(after.record_node.record, before.record_node.record)
  require device.takes_in(reply, old_device, new_device)
    and device.only_learns(old_device, new_device)
  require is_followed(before, followed) and tracking.answers_in_order(new_device)

  claim are_all_faithful(after, followed)
  claim is_somewhere(after, followed)

  prove every up_to: Int {
    if is_clear(before, followed, up_to) { is_clear(after, followed, up_to) }
  }

  prove every queued in new_device.queue(followed.roll_name) {
    is_faithful(after, followed, queued)
  }

  only_releases_the_first(reply, old_device, new_device)
  release_is_faithful(after, followed)

  acceptance_names_pupil(after, followed)
  prove if is_overtaken(before, followed) and not is_queued(new_device, followed) {
    is_overtaken(after, followed)
  }

  prove if is_open(old_device, followed) { is_open(new_device, followed) }
  if is_queued(old_device, followed) and not is_queued(new_device, followed) {
    first = old_device.queue(followed.roll_name)[0]
    prove carries(first, followed)
    prove device.awaited_receipt(reply, old_device) is some(receipt)
      and receipt.submission.key == first.key
      and receipt.submission.roll_name == followed.roll_name
    prove new_device.unheld.get(first.key) is some(made) and carries(made, followed)
    if new_device.responses.get(first.key) is some(:accepted(_)) {
      overtakes_all(after, followed, new_device.unheld[first.key])
    } else {
      prove new_device.open_keys(followed.roll_name).last() == first.key
      prove is_open(new_device, followed)
    }
  }
}

// The record moves, or nothing does.
proof fn waiting_follows(turn: Turn, before: School, after: School, followed: Followed) {
  require is_turn_taken(turn, before, after) and is_followed(before, followed)
  require device.knows_the_same(before.device_node.device, after.device_node.device)
  require device.only_learns(before.device_node.device, after.device_node.device)
  claim are_all_faithful(after, followed)
  claim is_somewhere(after, followed)

  prove every up_to: Int {
    if is_clear(before, followed, up_to) { is_clear(after, followed, up_to) }
  } by {
    stays_clear(turn, before, after, followed, up_to)
  }

  prove if is_overtaken(before, followed) { is_overtaken(after, followed) }
}

proof fn stays_followed(turn: Turn, before: School, after: School, followed: Followed) {
  spec old_device = before.device_node.device
  spec new_device = after.device_node.device

  require is_turn_taken(turn, before, after) and device.only_learns(old_device, new_device)
  require is_left_alone(followed.roll_name, followed.pupil, turn)
  require keeps_track(before) and keeps_track(after) and is_followed(before, followed)

  claim is_followed(after, followed)

  if device.knows_the_same(old_device, new_device) {
    waiting_follows(turn, before, after, followed)
    return
  }

  if turn is :submit(name, marks, _) {
    prove every entry: Entry {
      if device.is_right_entry(entry, old_device, name, marks)
          and device.is_entered(entry, old_device, new_device) {
        is_followed(after, followed)
      }
    } by {
      entering_follows(entry, before, after, followed)
    }
  } else if turn is :resolve(name, _) {
    prove every entry: Entry {
      if device.is_right_resolution(entry, old_device, name)
          and device.is_entered(entry, old_device, new_device) {
        is_followed(after, followed)
      }
    } by {
      entering_follows(entry, before, after, followed)
    }
  } else {
    prove every reply: Reply {
      if device.takes_in(reply, old_device, new_device) { is_followed(after, followed) }
    } by {
      reply_follows(reply, before, after, followed)
    }
  }
}

// Whatever carries the mark has at least the revision of one that was sent no later.
proof fn stays_ahead(school: School, followed: Followed, sent: Submission, shown: Roll) {
  spec device = school.device_node.device

  require tracking.answers_in_order(device) and are_all_faithful(school, followed)
  require identical(device.unheld.get(sent.key), some(sent))
  require sent.roll_name == followed.roll_name and sent.key.number <= followed.number
  require not contradicts(
    shown,
    followed.pupil,
    followed.mark,
    max(followed.shown, sent.seen_revision),
  )

  claim is_never_behind(device, followed, shown)
}

// The mark has been accepted or beaten since this roll was shown, or was on it and has stayed.
spec fn is_decided(school: School, followed: Followed, shown: Roll) -> Bool {
  record = school.record_node.record
  has_stayed = followed.shown < shown.revision
    and shown.marks.get(followed.pupil)?.mark == followed.mark
    and not is_named_since(school, followed, shown.revision)
  has_stayed or any key: RequestKey {
    named_by(record, key, followed.roll_name, followed.pupil) is some(revision)
      and revision > shown.revision
      and if is_own(record, school.device_node.device, key) {
        record.receipts.get(key)?.submission.marks.get(followed.pupil) == followed.mark
          and is_latest(school.device_node.device, key, followed.roll_name, followed.pupil)
      }
  }
}

// If the device's own work names the pupil after a submission that carries the mark, it has the
// mark.
proof fn later_own_work_is_faithful(school: School, followed: Followed, made: Submission) {
  spec record = school.record_node.record
  spec device = school.device_node.device

  require tracking.answers_in_order(device) and are_all_faithful(school, followed)
  require identical(device.unheld.get(made.key), some(made)) and carries(made, followed)

  claim made.seen_revision >= followed.shown
  claim every key: RequestKey {
    if named_by(record, key, followed.roll_name, followed.pupil) is some(revision)
        and revision > made.seen_revision
        and is_own(record, device, key) {
      record.receipts.get(key)?.submission.marks.get(followed.pupil) == followed.mark
    }
  }
}

// If the last acceptance to name the pupil is the device's own, it has no later submission that
// does.
proof fn last_own_work_is_latest(
  school: School,
  followed: Followed,
  key: RequestKey,
  revision: Int,
) {
  spec record = school.record_node.record
  spec device = school.device_node.device

  require tracking.answers_in_order(device) and is_overtaken(school, followed)
  require device.queue(followed.roll_name).is_empty() and is_own(record, device, key)
  require named_by(record, key, followed.roll_name, followed.pupil) == revision
  require not is_named_since(school, followed, revision)

  claim is_latest(device, key, followed.roll_name, followed.pupil)

  prove device.responses.get(key) is some(:accepted(roll)) and roll.revision == revision
  prove key.number >= followed.number
}

proof fn overtaken_is_decided(school: School, followed: Followed, shown: Roll, made: Submission) {
  spec record = school.record_node.record

  require keeps_track(school) and are_all_faithful(school, followed)
  require identical(school.device_node.device.unheld.get(made.key), some(made))
  require carries(made, followed) and is_overtaken(school, followed)
  require school.device_node.device.queue(followed.roll_name).is_empty()
  require has_held(record, followed.roll_name, shown)
  require not contradicts(shown, followed.pupil, followed.mark, made.seen_revision)

  claim is_decided(school, followed, shown)

  later_own_work_is_faithful(school, followed, made)
  if not is_named_since(school, followed, shown.revision) {
    tracking.held_roll_dates_marks(record, followed.roll_name, shown)
    return
  }

  // The official roll says which acceptance was the last to name the pupil.
  official = record.roll(followed.roll_name)
  tracking.held_roll_dates_marks(record, followed.roll_name, official)
  last = official.marks[followed.pupil].named_at
  prove last > shown.revision and last > made.seen_revision
  prove every key: RequestKey {
    if named_by(record, key, followed.roll_name, followed.pupil) == last
        and is_own(record, school.device_node.device, key) {
      is_latest(school.device_node.device, key, followed.roll_name, followed.pupil)
    }
  } by {
    last_own_work_is_latest(school, followed, key, last)
  }
}

proof fn ends_accounted_for(school: School, followed: Followed, shown: Roll) {
  spec record = school.record_node.record
  spec device = school.device_node.device

  require keeps_track(school) and is_followed(school, followed)
  require device.queue(followed.roll_name).is_empty()
  require has_held(record, followed.roll_name, shown) and is_never_behind(device, followed, shown)

  claim stands(device, followed, record.roll(followed.roll_name)) == followed.mark
    or is_decided(school, followed, shown)

  if is_open(device, followed) {
    open_mark_stands(school, followed, record.roll(followed.roll_name))
  }

  prove every key: RequestKey {
    if device.unheld.get(key) is some(made)
        and carries(made, followed)
        and is_overtaken(school, followed) {
      is_decided(school, followed, shown)
    }
  } by {
    overtaken_is_decided(school, followed, shown, device.unheld[key])
  }
}

// A latest mark that doesn't stand is for a pupil who's on the official roll, so none falls between
// the two lists.
proof fn ends_official_or_listed(school: School, followed: Followed, key: RequestKey) {
  spec device = school.device_node.device
  spec official = school.record_node.record.roll(followed.roll_name)

  require keeps_track(school) and is_followed(school, followed)

  claim ending.has_distinct_numbers(device)
  claim if mark_under(device, key, followed.roll_name, followed.pupil) is some(mark)
      and is_latest(device, key, followed.roll_name, followed.pupil) {
    mark == followed.mark
      and (device.responses.get(key) is some(:accepted(_))
        or official.marks.get(followed.pupil)?.mark == mark
        or stands(device, followed, official) == mark
        or lost_mark(device, key, followed.roll_name, official, followed.pupil) == mark)
  }

  if is_open(device, followed) { open_mark_stands(school, followed, official) }
  tracking.held_roll_dates_marks(school.record_node.record, followed.roll_name, official)
  prove if is_overtaken(school, followed) { official.marks.has(followed.pupil) }
}

proof fn lists_just_what_is_lost(
  lost: [ListedMarks],
  device: Device,
  record: Record,
  followed: Followed,
  key: RequestKey,
) {
  spec official = record.roll(followed.roll_name)

  require ending.has_distinct_numbers(device)
  require ending.is_covered(lost, device, followed.roll_name, official)
  require every line in lost { ending.is_true_line(line, [device], record) }

  claim if lost_mark(device, key, followed.roll_name, official, followed.pupil) == followed.mark {
    is_in(lost, device.name, followed)
  }

  claim if is_in(lost, device.name, followed) { stands(device, followed, official) is none }
}
