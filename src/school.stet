// The promises that need both kinds of node, proved for one device and the record on a network that
// may do anything but forge a reply. The record may get any request at all, which covers the other
// devices, and the device may get any reply that was ever sent to anyone, late, twice or never.
import ./device { Device, Entry, Timer }
import ./guarantees { only_moves_on }
import ./machines { CrashPoint, DeviceInput, DeviceMachine, RecordMachine }
import ./order { is_kept, is_orderly }
import ./protocol { Marks, Receipt, Reply, Request, RequestKey, Response, Roll, Submission }
import ./record { Record }

pub type School {
  pub readonly record_node: RecordMachine = RecordMachine(),
  pub readonly device_node: DeviceMachine,
  pub readonly replies: List<Reply> = [],  // All that the record has sent.
}
  // The device only shows the response that the record holds for those very contents.
  claim every key: RequestKey {
    if @device_node.device.responses.get(key) is some(shown) {
      @device_node.device.unheld.get(key) is some(made)
        and is_true_answer(@record_node.record, made, shown)
    }
  }

  // It only shows rolls that the record has held.
  claim every name: Text {
    has_held(@record_node.record, name, @device_node.device.roll(name))
  }

  // What it's sending builds on all of its own accepted work, and on nobody else's that was unseen.
  claim every name: Text {
    is_well_based(@record_node.record, @device_node.device, name)
  }

  // Those hold because all that the record says is true, and stays true.
  claim every reply in @replies { is_true(@record_node.record, reply) }
  claim is_sound(@record_node.record)
  claim counts_acceptances(@record_node.record)

pub fn School.new(device_name: Str) -> School { School { device_node: DeviceMachine(device_name) } }

pub spec fn is_true_answer(record: Record, submission: Submission, response: Response) -> Bool {
  record.receipts.get(submission.key) is some(first)
    and if first.submission == submission {
      identical(response, first.response)
    } else {
      response is :key_reused
    }
}

// The roll is the current one or an older one, and it's empty or some acceptance produced it.
pub spec fn has_held(record: Record, name: Str, roll: Roll) -> Bool {
  is_empty = roll.revision == 0 and roll.marks.is_empty()
  was_accepted = any key: RequestKey {
    record.receipts.get(key) is some(Receipt { submission, response: :accepted(accepted) })
      and submission.roll_name == name
      and identical(accepted, roll)
  }

  (roll.revision < record.roll(name).revision or identical(roll, record.roll(name)))
    and (is_empty or was_accepted)
}

pub spec fn holds_real_roll(record: Record, receipt: Receipt) -> Bool {
  if receipt.response is :accepted(roll) | :conflict(roll) {
    has_held(record, receipt.submission.roll_name, roll)
  } else {
    true
  }
}

pub spec fn is_true(record: Record, reply: Reply) -> Bool {
  match reply {
    :receipt(receipt) => {
      is_true_answer(record, receipt.submission, receipt.response)
        and holds_real_roll(record, receipt)
    }
    :roll(name, roll) => has_held(record, name, roll)
  }
}

pub spec fn is_sound(record: Record) -> Bool {
  has_real_rolls = every name: Text { has_held(record, name, record.roll(name)) }
  has_real_receipts = every key: RequestKey {
    if record.receipts.get(key) is some(receipt) { holds_real_roll(record, receipt) }
  }

  has_real_rolls and has_real_receipts
}

// Each acceptance took its roll one revision further, so no two were based on the same one.
pub spec fn counts_acceptances(record: Record) -> Bool {
  every key: RequestKey {
    if record.receipts.get(key) is some(Receipt { submission, response: :accepted(roll) }) {
      roll.revision == submission.seen_revision + 1
        and roll.revision <= record.roll(submission.roll_name).revision
        and every other: RequestKey {
          if revision_made_by(record, other, submission.roll_name) == roll.revision { other == key }
        }
    }
  }
}

// Returns none unless the record has accepted a submission for that roll under this key.
pub spec fn revision_made_by(record: Record, key: RequestKey, name: Str) -> Int? {
  receipt = try record.receipts.get(key)
  if receipt.submission.roll_name == name and receipt.response is :accepted(roll) {
    roll.revision
  } else {
    none
  }
}

// What the record holds under this key is the device's own submission, and not another's.
pub spec fn is_own(record: Record, device: Device, key: RequestKey) -> Bool {
  record.receipts.get(key) is some(receipt)
    and device.unheld.get(key) is some(made)
    and receipt.submission == made
}

// Nobody else changed the roll between these two revisions.
pub spec fn is_all_own(record: Record, device: Device, name: Str, from: Int, to: Int) -> Bool {
  every key: RequestKey {
    if revision_made_by(record, key, name) is some(revision) and from < revision <= to {
      is_own(record, device, key)
    }
  }
}

pub spec fn is_well_based(record: Record, device: Device, name: Str) -> Bool {
  entered = device.queue(name).first() else return true
  made = device.unheld.get(entered.key) else return false
  follows_own_work = every key: RequestKey {
    if device.unheld.get(key)?.roll_name == name
        and device.responses.get(key) is some(:accepted(roll)) {
      roll.revision <= made.seen_revision
    }
  }

  follows_own_work and is_all_own(record, device, name, entered.seen_revision, made.seen_revision)
}

// The two ways in which a user enters a submission.
pub type Deed = submit(Marks) | resolve

// It's a submit, and isn't a repeat. A repeat's marks are in a submission that was entered before.
spec fn must_enter(school: School, roll_name: Str, deed: Deed) -> Bool {
  deed is :submit(marks) and not device.is_repeat(school.device_node.device, roll_name, marks)
}

pub type Turn =
  | request(Request, CrashPoint?)
  | restart_record
  | submit(roll_name: Text, Marks, CrashPoint?)
  | resolve(roll_name: Text, CrashPoint?)
  | look(roll_name: Text)
  | deliver(position: Int, CrashPoint?)  // One of the replies reaches the device.
  | timer(Timer)
  | restart_device
  | resume

// All that one turn can do to the two nodes.
pub spec fn is_turn_taken(turn: Turn, before: School, after: School) -> Bool {
  (old_record, new_record) = (before.record_node.record, after.record_node.record)
  (old_device, new_device) = (before.device_node.device, after.device_node.device)
  match turn {
    :request(_, _) | :restart_record => {
      identical(new_device, old_device)
        and (record.holds_the_same(old_record, new_record)
          or any receipt: Receipt { is_judged(receipt, old_record, new_record) })
    }
    else => identical(new_record, old_record) and is_device_turn(turn, old_device, new_device)
  }
}

pub spec fn is_judged(receipt: Receipt, before: Record, after: Record) -> Bool {
  Receipt { submission, response } = receipt
  not before.receipts.has(submission.key)
    and record.is_right_response(response, before.roll(submission.roll_name), submission)
    and record.is_entered(receipt, before, after)
}

pub spec fn is_device_turn(turn: Turn, before: Device, after: Device) -> Bool {
  match turn {
    :submit(name, marks, _) if device.is_repeat(before, name, marks) => identical(after, before)
    :submit(name, marks, crash) if crash != :before_save => any entry: Entry {
      device.is_right_entry(entry, before, name, marks) and device.is_entered(entry, before, after)
    }
    :resolve(name, _) => device.knows_the_same(before, after) or any entry: Entry {
      device.is_right_resolution(entry, before, name) and device.is_entered(entry, before, after)
    }
    :deliver(_, _) => device.knows_the_same(before, after)
      or any reply: Reply { device.takes_in(reply, before, after) }
    else => device.knows_the_same(before, after)
  }
}

pub fn School.take_turn(edit self, turn: Turn) {
  claim is_turn_taken(turn, old self, self)
  claim only_moves_on(old @record_node.record, @record_node.record)
  claim device.only_learns(old @device_node.device, @device_node.device)

  match turn {
    :request(request, crash) => { _ = @send(request, crash) }
    :restart_record => @record_node.restart()
    :submit(roll_name, marks, crash) => { _ = @enter(roll_name, :submit(marks), crash) }
    :resolve(roll_name, crash) => { _ = @enter(roll_name, :resolve, crash) }
    :look(roll_name) => { _ = @device_node.receive(:look(roll_name), none) }
    :deliver(position, crash) => if @replies.get(position) is some(reply) { @deliver(reply, crash) }
    :timer(timer) => { _ = @device_node.receive(:timer(timer), none) }
    :restart_device => @device_node.restart()
    :resume => { _ = @device_node.receive(:resume, none) }
  }
}

// Returns the record's replies, which the network keeps too.
fn School.send(edit self, request: Request, crash: CrashPoint?) -> List<Reply> {
  claim every reply in result { is_true(@record_node.record, reply) }
  claim if request is :submit(asked) and crash is none {
    result.last() is some(:receipt(sent)) and identical(sent.submission, asked)
  }

  // Only a first try from the current revision changes its roll.
  claim if request is :submit(asked) {
    before = (old @record_node.record).roll(asked.roll_name)
    is_first_try = not (old @record_node.record).receipts.has(asked.key)
    (is_first_try and asked.seen_revision == before.revision)
      or identical(@record_node.record.roll(asked.roll_name), before)
  }

  done = @record_node.receive(request, crash).done

  // What the record has said stays true.
  prove only_moves_on(old @record_node.record, @record_node.record)
  prove every reply in @replies { is_true(@record_node.record, reply) } by {
    stays_true(old @record_node.record, @record_node.record, reply)
  }

  replies = done.filter_map(action => if action is :reply(reply) { reply } else { none })
  @replies.append(replies)
  replies
}

proof fn stays_true(before: Record, after: Record, reply: Reply) {
  require only_moves_on(before, after) and is_true(before, reply)
  claim is_true(after, reply)
}

fn School.deliver(edit self, reply: Reply, crash: CrashPoint?) {
  proved require is_true(@record_node.record, reply)
  claim if crash is none {
    device.takes_in(reply, old @device_node.device, @device_node.device)
  }

  // The record compared one copy of the submission with its own, and the device compares another.
  proof if reply is :receipt(Receipt { submission, .. })
      and @device_node.device.unheld.get(submission.key) is some(made)
      and @record_node.record.receipts.get(submission.key) is some(first) {
    equal_contents_compare_alike(made, submission, first.submission)
  }

  _ = @device_node.receive(:reply(reply), crash)
}

proof fn equal_contents_compare_alike(a: Submission, b: Submission, other: Submission) {
  claim if a == b { (other == a) == (other == b) }
}

pub fn School.live_through(edit self, turns: [Turn]) {
  claim only_moves_on(old @record_node.record, @record_node.record)
  claim device.only_learns(old @device_node.device, @device_node.device)

  for turn in turns {
    invariant only_moves_on(old @record_node.record, @record_node.record)
    invariant device.only_learns(old @device_node.device, @device_node.device)

    @take_turn(turn)
  }
}

// Returns the submission as it was entered, unless a crash stops the device from saving it, or
// it's a repeat, or a resolve leaves no marks.
fn School.enter(edit self, roll_name: Str, deed: Deed, crash: CrashPoint?) -> Submission? {
  claim device.only_learns(old @device_node.device, @device_node.device)
  claim if deed is :submit(_) {
    (result is none) == (crash == :before_save or not must_enter(old self, roll_name, deed))
  }

  claim if result is some(entered) {
    is_kept(@device_node.device, entered)
      and entered.roll_name == roll_name
      and entered.seen_revision == (old @device_node.device).roll(roll_name).revision
      and if (old @device_node.device).queue(roll_name).is_empty() {
        identical(@device_node.device.unheld.get(entered.key), some(entered))
      } else {
        not @device_node.device.unheld.has(entered.key)
      }
  }

  claim every earlier: Submission {
    if result is some(entered) and is_kept(old @device_node.device, earlier) {
      earlier.key.number < entered.key.number
    }
  }

  input: DeviceInput = match deed {
    :submit(marks) => :submit(roll_name, marks)
    :resolve => :resolve(roll_name)
  }

  progress = @device_node.receive(input, crash)
  if progress.done is [:save(entry), ..] { entry.entered()?.submission } else { none }
}

// Whatever comes between them, two submissions that a device saves have different keys.
pub fn keys_are_never_shared(
  edit school: School,
  first: (Text, Deed, CrashPoint?),
  meanwhile: [Turn],
  second: (Text, Deed, CrashPoint?),
) -> ProofOnly<Bool> {
  require first.2 != :before_save and second.2 != :before_save
  claim result

  spec is_first_due = must_enter(school, first.0, first.1)
  earlier = school.enter(first.0, first.1, first.2) else return proof_only(not is_first_due)
  school.live_through(meanwhile)
  prove is_kept(school.device_node.device, earlier)
  spec is_second_due = must_enter(school, second.0, second.1)
  later = school.enter(second.0, second.1, second.2) else return proof_only(not is_second_due)
  proof_only(earlier.key != later.key)
}

// Whatever comes between or after them, the later of two submissions for a roll is held until the
// earlier has been answered.
pub fn later_waits_for_earlier(
  edit school: School,
  roll_name: Str,
  first: (Deed, CrashPoint?),
  meanwhile: [Turn],
  second: (Deed, CrashPoint?),
  afterward: [Turn],
) -> ProofOnly<Bool> {
  require first.1 != :before_save and second.1 != :before_save
  claim result

  spec is_first_due = must_enter(school, roll_name, first.0)
  earlier = school.enter(roll_name, first.0, first.1) else return proof_only(not is_first_due)
  school.live_through(meanwhile)
  spec between = school.device_node.device
  spec is_second_due = must_enter(school, roll_name, second.0)
  later = school.enter(roll_name, second.0, second.1) else return proof_only(not is_second_due)
  proof order.stays_kept(between, school.device_node.device, earlier)
  school.live_through(afterward)
  shown = school.device_node.device
  proof order.goes_in_key_order(shown, earlier, later)
  proof_only(shown.responses.has(earlier.key) or not shown.unheld.has(later.key))
}

// The harm: nobody overwrites another's mark that they hadn't seen. However late a submission
// arrives, it can only change the very roll that was on its maker's screen, or, if it was held, one
// that only its own device has changed since.
pub fn only_overwrites_what_was_shown_or_own(
  edit school: School,
  roll_name: Str,
  deed: Deed,
  meanwhile: [Turn],
  crashes: (CrashPoint?, CrashPoint?),
) -> ProofOnly<Bool> {
  require crashes.0 != :before_save
  claim result

  shown = school.device_node.device.roll(roll_name)
  spec is_held = school.device_node.device.queue(roll_name).size > 0
  spec is_due = must_enter(school, roll_name, deed)
  entered = school.enter(roll_name, deed, crashes.0) else return proof_only(not is_due)
  school.live_through(meanwhile)
  prove is_kept(school.device_node.device, entered)
  made = school.device_node.device.unheld.get(entered.key) else return proof_only(is_held)
  prove made.roll_name == roll_name
  prove school.record_node.record.receipts.has(made.key)
    or identical(school.device_node.device.queue(roll_name).first(), some(entered))
  prove if not is_held { made.seen_revision == entered.seen_revision }
  before = school.record_node.record.roll(roll_name)
  spec has_only_own_changes = is_all_own(
    school.record_node.record, school.device_node.device, roll_name, shown.revision,
    before.revision,
  )

  // If the revision hasn't moved on, then neither has the roll.
  prove if entered.seen_revision == before.revision { identical(before, shown) }
  spec can_be_accepted =
    made.seen_revision == before.revision and not school.record_node.record.receipts.has(made.key)
  prove if can_be_accepted { has_only_own_changes }
  prove if can_be_accepted { before.revision >= shown.revision }
  _ = school.send(:submit(made), crashes.1)
  prove can_be_accepted or identical(school.record_node.record.roll(roll_name), before)
  proof_only(
    identical(school.record_node.record.roll(roll_name), before)
      or identical(before, shown)
      or (is_held and before.revision > shown.revision and has_only_own_changes)
  )
}

// The harm: a teacher never loses to herself. A submission is only turned away if the roll has
// moved on, and its latest change isn't one of her own device's.
pub fn never_loses_to_itself(
  edit school: School,
  key: RequestKey,
  crash: CrashPoint?,
) -> ProofOnly<Bool> {
  claim result

  made = school.device_node.device.unheld.get(key) else return proof_only(true)
  spec record = school.record_node.record
  spec latest = record.roll(made.roll_name).revision
  spec is_anothers_latest = every other: RequestKey {
    if revision_made_by(record, other, made.roll_name) == latest {
      not is_own(record, school.device_node.device, other)
    }
  }

  spec has_moved_on = made.seen_revision < latest
  var machine = copy school.record_node
  done = machine.receive(:submit(made), crash).done
  is_conflict = done is [:save(Receipt { response: :conflict(_), .. }), ..]
  proof_only(not is_conflict or (has_moved_on and is_anothers_latest))
}

// A saved submission is never stuck. Whatever has happened since, it has been answered, or else
// it's in its roll's queue. A timer or a restart sends the first of those again, and one round trip
// with no fault gets that one's answer, and moves the rest up.
pub fn one_round_trip_answers(
  edit school: School,
  roll_name: Str,
  deed: Deed,
  crash: CrashPoint?,
  meanwhile: [Turn],
  wait: Duration?,  // That of the timer that fires, or none for a restart.
) -> ProofOnly<Bool> {
  require crash != :before_save
  claim result

  spec is_held = school.device_node.device.queue(roll_name).size > 0
  spec is_due = must_enter(school, roll_name, deed)
  entered = school.enter(roll_name, deed, crash) else return proof_only(not is_due)
  school.live_through(meanwhile)
  if school.device_node.device.responses.has(entered.key) { return proof_only(true) }

  prove is_kept(school.device_node.device, entered)
  spec queue = school.device_node.device.queue(roll_name)
  first =
    school.device_node.device.queues.get(roll_name)?.entered.first() else return proof_only(false)
  key = copy first.key
  made = school.device_node.device.unheld.get(key) else return proof_only(false)
  spec is_waiting =
    key == entered.key or (is_held and any held in queue { identical(held, entered) })
  prove is_waiting
  prove made.roll_name == roll_name and not school.device_node.device.responses.has(key)
  prompt: DeviceInput = if wait is some(over) {
    :timer(Timer { key: made.key, wait: over })
  } else {
    :resume
  }

  tried = school.device_node.receive(prompt, none)
  spec is_sent_again = device.keeps_trying(tried.done, made)
  prove is_sent_again
  reply = school.send(:submit(made), none).last() else return proof_only(false)
  school.deliver(reply, none)
  spec has_moved_up = identical(school.device_node.device.queue(roll_name), queue[1..])
  proof_only(
    is_waiting and is_sent_again and school.device_node.device.responses.has(key) and has_moved_up
  )
}
