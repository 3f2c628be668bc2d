// What the claims about a device mean. Only claims use this. Keep it apart from the device's code,
// or one slip could change both.
part of device

pub spec fn Device.queue(self, name: Str) -> [Submission] {
  if @queues.get(name) is some(queue) { queue.entered.items() } else { [] }
}

pub spec fn Device.open_keys(self, name: Str) -> [RequestKey] {
  if @open.get(name) is some(keys) { keys } else { [] }
}

// No submission or response is lost or altered, and a roll is only replaced by a newer one.
pub spec fn only_learns(before: Device, after: Device) -> Bool {
  keeps_unheld = every key, made in before.unheld { identical(after.unheld.get(key), some(made)) }

  keeps_responses = every key, response in before.responses {
    identical(after.responses.get(key), some(response))
  }

  keeps_rolls = every name: Text {
    after.roll(name).revision > before.roll(name).revision
      or identical(after.roll(name), before.roll(name))
  }

  keeps_queued = every name: Text {
    every entered in before.queue(name) { is_kept(after, entered) }
  }

  keeps_unheld and keeps_responses and keeps_rolls and keeps_queued
}

pub spec fn knows_the_same(before: Device, after: Device) -> Bool {
  has_keys = every key: RequestKey {
    identical(after.unheld.get(key), before.unheld.get(key))
      and identical(after.responses.get(key), before.responses.get(key))
  }

  has_rolls = every name: Text { identical(after.roll(name), before.roll(name)) }
  has_queues = every name: Text { identical(after.queue(name), before.queue(name)) }
  has_open = every name: Text { identical(after.open_keys(name), before.open_keys(name)) }
  after.name == before.name and has_keys and has_rolls and has_queues and has_open
}

// The entry is saved. Then any submission that it makes ready is sent, and nothing else is done.
pub spec fn saves_then_sends(actions: [Action], entry: Entry) -> Bool {
  if entry.ready() is some(ready) {
    actions is [:save(saved), :send(:submit(sent)), :set_timer(timer)]
      and identical(saved, entry)
      and identical(sent, ready)
      and timer.key == ready.key
      and timer.wait <= 30s
  } else {
    actions is [:save(saved)] and identical(saved, entry)
  }
}

// The submission is sent just as it was made, and a timer will try it again within 30 seconds.
pub spec fn keeps_trying(actions: [Action], made: Submission) -> Bool {
  is_sent = any action in actions { action is :send(:submit(sent)) and identical(sent, made) }
  is_timed = any action in actions {
    action is :set_timer(timer) and timer.key == made.key and timer.wait <= 30s
  }

  is_sent and is_timed
}

// What `submit` and `resolve` do.

// An unanswered submission has just these marks, and none of them has been contradicted since.
pub spec fn is_repeat(device: Device, roll_name: Str, marks: Marks) -> Bool {
  opaque
  (any entered in device.queue(roll_name) { entered.marks == marks })
    and every pupil, mark in marks { is_uncontradicted(device, roll_name, pupil, mark) }
}

pub spec fn is_uncontradicted(device: Device, roll_name: Str, pupil: Str, mark: Mark) -> Bool {
  queue = device.queue(roll_name)
  any at in 0..queue.size {
    is_last_naming(queue, at, pupil)
      and queue[at].marks.get(pupil) == mark
      and device.unheld.get(queue[0].key) is some(sent)
      and not contradicts(
        device.roll(roll_name),
        pupil,
        mark,
        max(queue[at].seen_revision, sent.seen_revision),
      )
  }
}

// The roll has the pupil's other mark, from a revision after `since`.
pub spec fn contradicts(roll: Roll, pupil: Str, mark: Mark, since: Int) -> Bool {
  recorded = roll.marks.get(pupil) else return false
  recorded.mark != mark and min(recorded.named_at, roll.revision) > since
}

// Nothing is saved, sent or timed. The key is that of the last unanswered submission like this one.
pub spec fn only_names_key(
  actions: [Action],
  device: Device,
  roll_name: Str,
  marks: Marks,
) -> Bool {
  queue = device.queue(roll_name)
  actions is [:say_already_saved(repeat)] and any at in 0..queue.size {
    is_last_with(queue, at, marks) and queue[at].key == repeat.key
  }
}

// It submits the user's marks, and does nothing else.
pub spec fn is_right_entry(entry: Entry, before: Device, roll_name: Str, marks: Marks) -> Bool {
  entry is :submitted(next)
    and is_next(next, before, roll_name)
    and identical(next.submission.marks, marks)
}

// It closes all that's open, and submits just the marks that stand, if there are any.
pub spec fn is_right_resolution(entry: Entry, before: Device, roll_name: Str) -> Bool {
  :resolved(resolution, remainder) = entry else return false
  shown = before.roll(roll_name)
  has_marks = every pupil: Text {
    remainder?.submission.marks.get(pupil) == standing_mark(before, roll_name, shown, pupil)
      and resolution.left_out.get(pupil) == left_out_mark(before, roll_name, shown, pupil)
  }

  is_ordinary = if remainder is some(next) {
    not next.submission.marks.is_empty() and is_next(next, before, roll_name)
  }

  resolution.roll_name == roll_name
    and identical(resolution.closed[..], before.open_keys(roll_name))
    and has_marks
    and is_ordinary
}

// It has a new key and the revision last seen. It's held just if the roll has an unanswered
// submission, and names the last of those.
pub spec fn is_next(next: Entered, before: Device, roll_name: Str) -> Bool {
  entered = next.submission
  is_in_turn = next.behind == before.queue(roll_name).last()?.key
  is_after_ready = every key: RequestKey {
    if before.unheld.has(key) { key.number < entered.key.number }
  }

  is_after_queued = every name: Text {
    every queued in before.queue(name) { queued.key.number < entered.key.number }
  }

  is_in_turn
    and is_after_ready
    and is_after_queued
    and entered.key.device == before.name
    and entered.roll_name == roll_name
    and entered.seen_revision == before.roll(roll_name).revision
}

// What `receive` does.

pub spec fn takes_in(reply: Reply, before: Device, after: Device) -> Bool {
  awaited = awaited_receipt(reply, before)

  // A submission is answered by the receipt that's awaited, and by nothing else.
  has_responses = every key: RequestKey {
    if awaited is some(receipt) and receipt.submission.key == key {
      identical(after.responses.get(key), some(receipt.response))
    } else {
      identical(after.responses.get(key), before.responses.get(key))
    }
  }

  // The roll that comes with that receipt, or with the answer to a look, is shown if it's newer.
  has_rolls = every name: Text {
    identical(after.roll(name), newer(before.roll(name), roll_offered(reply, before, name)))
  }

  // That receipt, and nothing else, takes the first from its roll's queue and releases the next.
  has_queues = every name: Text {
    if awaited is some(receipt) and receipt.submission.roll_name == name {
      before.queue(name).size > 0 and identical(after.queue(name), before.queue(name)[1..])
    } else {
      identical(after.queue(name), before.queue(name))
    }
  }

  has_unheld = every key: RequestKey {
    if awaited is some(receipt)
        and before.released_by(receipt) is some(released)
        and released.key == key {
      identical(after.unheld.get(key), some(released))
    } else {
      identical(after.unheld.get(key), before.unheld.get(key))
    }
  }

  // It opens that submission if it was turned away, and nothing else opens or closes any.
  has_open = every name: Text {
    if awaited is some(receipt) {
      identical(
        after.open_keys(name),
        open_after(before.open_keys(name), :answered(receipt, none), name),
      )
    } else {
      identical(after.open_keys(name), before.open_keys(name))
    }
  }

  has_responses and has_rolls and has_queues and has_unheld and has_open
}

// Returns the reply's receipt, if it's the first for the very contents that the device is sending.
pub spec fn awaited_receipt(reply: Reply, device: Device) -> Receipt? {
  :receipt(receipt) = reply else return none
  key = receipt.submission.key
  is_awaited = device.unheld.get(key) == receipt.submission and not device.responses.has(key)
  if is_awaited { receipt } else { none }
}

// Returns none for a receipt that the device isn't waiting for.
pub spec fn roll_offered(reply: Reply, device: Device, name: Str) -> Roll? {
  match reply {
    :roll(offered_name, roll) => if offered_name == name { roll } else { none }
    :receipt(_) => roll_in_entry(:answered(try awaited_receipt(reply, device), none), name)
  }
}

// What one entry does to a device.

// The device has gained what's in the entry, and all else is as it was.
pub spec fn is_entered(entry: Entry, before: Device, after: Device) -> Bool {
  has_unheld = every key: RequestKey {
    if entry.ready() is some(made) and made.key == key {
      identical(after.unheld.get(key), some(made))
    } else {
      identical(after.unheld.get(key), before.unheld.get(key))
    }
  }

  has_responses = every key: RequestKey {
    if entry is :answered(receipt, _) and receipt.submission.key == key {
      identical(after.responses.get(key), some(receipt.response))
    } else {
      identical(after.responses.get(key), before.responses.get(key))
    }
  }

  has_rolls = every name: Text {
    identical(after.roll(name), newer(before.roll(name), roll_in_entry(entry, name)))
  }

  has_queues = every name: Text {
    identical(after.queue(name), queue_after(before.queue(name), entry, name))
  }

  has_open = every name: Text {
    identical(after.open_keys(name), open_after(before.open_keys(name), entry, name))
  }

  after.name == before.name
    and has_unheld
    and has_responses
    and has_rolls
    and has_queues
    and has_open
}

pub spec fn queue_after(queue: [Submission], entry: Entry, name: Str) -> [Submission] {
  match entry {
    :submitted(entered) | :resolved(_, some(entered)) if entered.submission.roll_name == name =>
      queue + [entered.submission]
    :answered(receipt, _) if receipt.submission.roll_name == name and queue.size > 0 => queue[1..]
    else => queue
  }
}

pub spec fn open_after(open: [RequestKey], entry: Entry, name: Str) -> [RequestKey] {
  match entry {
    :answered(Receipt { submission, response: :conflict(_) | :key_reused }, _)
      if submission.roll_name == name => open + [submission.key]
    :resolved(resolution, _) if resolution.roll_name == name => []
    else => open
  }
}

pub spec fn roll_in_entry(entry: Entry, name: Str) -> Roll? {
  match entry {
    :saw(seen_name, roll) if seen_name == name => roll
    :answered(Receipt { submission, response: :accepted(roll) | :conflict(roll) }, _)
      if submission.roll_name == name => roll
    else => none
  }
}

pub spec fn newer(shown: Roll, offered: Roll?) -> Roll {
  if offered is some(roll) and roll.revision > shown.revision { roll } else { shown }
}

// What a whole journal holds.

// The device knows all that the journal holds, and nothing else.
pub spec fn Device.agrees_with(self, journal: [Entry]) -> Bool {
  has_unheld = every key: RequestKey { identical(@unheld.get(key), unheld_in(journal, key)) }

  has_responses = every key: RequestKey {
    identical(@responses.get(key), response_in(journal, key))
  }

  has_rolls = every name: Text { identical(@roll(name), newest_roll_in(journal, name)) }
  has_queues = every name: Text { identical(@queue(name), queue_in(journal, name)) }
  has_open = every name: Text { identical(@open_keys(name), open_in(journal, name)) }
  has_unheld and has_responses and has_rolls and has_queues and has_open
}

pub spec fn unheld_in(journal: [Entry], key: RequestKey) -> Submission? {
  last = try journal.last()
  if last.ready() is some(made) and made.key == key { return made }
  unheld_in(journal[..journal.size - 1], key)
}

pub spec fn response_in(journal: [Entry], key: RequestKey) -> Response? {
  last = try journal.last()
  if last is :answered(receipt, _) and receipt.submission.key == key { return receipt.response }
  response_in(journal[..journal.size - 1], key)
}

pub spec fn newest_roll_in(journal: [Entry], name: Str) -> Roll {
  last = journal.last() else return Roll {}
  newer(newest_roll_in(journal[..journal.size - 1], name), roll_in_entry(last, name))
}

pub spec fn queue_in(journal: [Entry], name: Str) -> [Submission] {
  last = journal.last() else return []
  queue_after(queue_in(journal[..journal.size - 1], name), last, name)
}

pub spec fn open_in(journal: [Entry], name: Str) -> [RequestKey] {
  last = journal.last() else return []
  open_after(open_in(journal[..journal.size - 1], name), last, name)
}
