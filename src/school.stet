// The promises that need both kinds of node, proved for one device and the record on a network that
// may do anything but forge a reply. The record may get any request at all, which covers the other
// devices, and the device may get any reply that was ever sent to anyone, late, twice or never.
import ./device { Timer }
import ./guarantees { only_moves_on }
import ./machines { CrashPoint, DeviceInput, DeviceMachine, RecordMachine }
import ./protocol { Marks, Receipt, Reply, Request, RequestKey, Response, Roll, Submission }
import ./record { Record }

pub type School {
  pub readonly record_node: RecordMachine = RecordMachine(),
  pub readonly device_node: DeviceMachine,
  pub readonly replies: List<Reply> = [],  // All that the record has sent.
}
  // The device only shows the response that the record holds for those very contents.
  claim every key: RequestKey {
    if @device_node.device.responses.get(key) is some(shown) {
      @device_node.device.submissions.get(key) is some(made)
        and is_true_answer(@record_node.record, made, shown)
    }
  }

  // It only shows rolls that the record has held.
  claim every name: Text {
    has_held(@record_node.record, name, @device_node.device.roll(name))
  }

  // Those hold because all that the record says is true, and stays true.
  claim every reply in @replies { is_true(@record_node.record, reply) }
  claim is_sound(@record_node.record)

pub fn School.new(device_name: Str) -> School { School { device_node: DeviceMachine(device_name) } }

pub spec fn is_true_answer(record: Record, submission: Submission, response: Response) -> Bool {
  record.receipts.get(submission.key) is some(first)
    and if first.submission == submission {
      identical(response, first.response)
    } else {
      response is :key_reused
    }
}

// The roll is the current one or an older one, and it's empty or some acceptance produced it.
pub spec fn has_held(record: Record, name: Str, roll: Roll) -> Bool {
  is_empty = roll.revision == 0 and roll.marks.is_empty()
  was_accepted = any key: RequestKey {
    record.receipts.get(key) is some(Receipt { submission, response: :accepted(accepted) })
      and submission.roll_name == name
      and identical(accepted, roll)
  }

  (roll.revision < record.roll(name).revision or identical(roll, record.roll(name)))
    and (is_empty or was_accepted)
}

pub spec fn holds_real_roll(record: Record, receipt: Receipt) -> Bool {
  if receipt.response is :accepted(roll) | :conflict(roll) {
    has_held(record, receipt.submission.roll_name, roll)
  } else {
    true
  }
}

pub spec fn is_true(record: Record, reply: Reply) -> Bool {
  match reply {
    :receipt(receipt) => {
      is_true_answer(record, receipt.submission, receipt.response)
        and holds_real_roll(record, receipt)
    }
    :roll(name, roll) => has_held(record, name, roll)
  }
}

pub spec fn is_sound(record: Record) -> Bool {
  has_real_rolls = every name: Text { has_held(record, name, record.roll(name)) }
  has_real_receipts = every key: RequestKey {
    if record.receipts.get(key) is some(receipt) { holds_real_roll(record, receipt) }
  }

  has_real_rolls and has_real_receipts
}

pub type Turn =
  | request(Request, CrashPoint?)
  | restart_record
  | submit(roll_name: Text, Marks, CrashPoint?)
  | look(roll_name: Text)
  | deliver(position: Int, CrashPoint?)  // One of the replies reaches the device.
  | timer(Timer)
  | restart_device
  | resume

pub fn School.take_turn(edit self, turn: Turn) {
  claim only_moves_on(old @record_node.record, @record_node.record)
  claim device.only_learns(old @device_node.device, @device_node.device)

  match turn {
    :request(request, crash) => { _ = @send(request, crash) }
    :restart_record => @record_node.restart()
    :submit(roll_name, marks, crash) => { _ = @submit(roll_name, marks, crash) }
    :look(roll_name) => { _ = @device_node.receive(:look(roll_name), none) }
    :deliver(position, crash) => if @replies.get(position) is some(reply) { @deliver(reply, crash) }
    :timer(timer) => { _ = @device_node.receive(:timer(timer), none) }
    :restart_device => @device_node.restart()
    :resume => { _ = @device_node.receive(:resume, none) }
  }
}

// Returns the record's replies, which the network keeps too.
fn School.send(edit self, request: Request, crash: CrashPoint?) -> List<Reply> {
  claim every reply in result { is_true(@record_node.record, reply) }
  claim if request is :submit(asked) and crash is none {
    result.last() is some(:receipt(sent)) and identical(sent.submission, asked)
  }

  done = @record_node.receive(request, crash).done
  replies = done.filter_map(action => if action is :reply(reply) { reply } else { none })
  @replies.append(replies)
  replies
}

fn School.deliver(edit self, reply: Reply, crash: CrashPoint?) {
  proved require is_true(@record_node.record, reply)

  // The record compared one copy of the submission with its own, and the device compares another.
  proof if reply is :receipt(Receipt { submission, .. })
      and @device_node.device.submissions.get(submission.key) is some(made)
      and @record_node.record.receipts.get(submission.key) is some(first) {
    equal_contents_compare_alike(made, submission, first.submission)
  }

  _ = @device_node.receive(:reply(reply), crash)
}

proof fn equal_contents_compare_alike(a: Submission, b: Submission, other: Submission) {
  claim if a == b { (other == a) == (other == b) }
}

pub fn School.live_through(edit self, turns: [Turn]) {
  claim only_moves_on(old @record_node.record, @record_node.record)
  claim device.only_learns(old @device_node.device, @device_node.device)

  for turn in turns {
    invariant only_moves_on(old @record_node.record, @record_node.record)
    invariant device.only_learns(old @device_node.device, @device_node.device)

    @take_turn(turn)
  }
}

// Returns the submission, unless a crash stops the device from saving it.
fn School.submit(edit self, roll_name: Str, marks: Marks, crash: CrashPoint?) -> Submission? {
  progress = @device_node.receive(:submit(roll_name, marks), crash)
  if progress.done is [:save(:made(made)), ..] { made } else { none }
}

// Whatever comes between them, two submissions that a device saves have different keys.
pub fn keys_are_never_shared(
  edit school: School,
  first: (Text, Marks, CrashPoint?),
  meanwhile: [Turn],
  second: (Text, Marks, CrashPoint?),
) -> ProofOnly<Bool> {
  require first.2 != :before_save and second.2 != :before_save
  claim result

  earlier = school.submit(first.0, first.1, first.2) else return proof_only(false)
  school.live_through(meanwhile)
  later = school.submit(second.0, second.1, second.2) else return proof_only(false)
  proof_only(earlier.key != later.key)
}

// The harm, without a word about revisions: nobody overwrites a mark that they hadn't seen. However
// late a submission arrives, it can only change the very roll that was on its maker's screen.
pub fn only_changes_the_roll_that_was_shown(
  edit school: School,
  roll_name: Str,
  marks: Marks,
  meanwhile: [Turn],
  crashes: (CrashPoint?, CrashPoint?),
) -> ProofOnly<Bool> {
  require crashes.0 != :before_save
  claim result

  shown = school.device_node.device.roll(roll_name)
  made = school.submit(roll_name, marks, crashes.0) else return proof_only(false)
  school.live_through(meanwhile)
  before = school.record_node.record.roll(roll_name)

  // If the revision hasn't moved on, then neither has the roll.
  prove if made.seen_revision == before.revision { identical(before, shown) }
  _ = school.send(:submit(made), crashes.1)
  proof_only(
    identical(before, shown) or identical(school.record_node.record.roll(roll_name), before)
  )
}

// A saved submission is never stuck. Whatever has happened since, it has been answered, or else its
// timer or a restart sends it again, and one round trip with no fault gets its answer.
pub fn one_round_trip_answers(
  edit school: School,
  roll_name: Str,
  marks: Marks,
  crash: CrashPoint?,
  meanwhile: [Turn],
  wait: Duration?,  // That of the timer that fires, or none for a restart.
) -> ProofOnly<Bool> {
  require crash != :before_save
  claim result

  made = school.submit(roll_name, marks, crash) else return proof_only(false)
  school.live_through(meanwhile)
  if school.device_node.device.responses.has(made.key) { return proof_only(true) }

  prompt: DeviceInput = if wait is some(over) {
    :timer(Timer { key: made.key, wait: over })
  } else {
    :resume
  }

  tried = school.device_node.receive(prompt, none)
  spec is_sent_again = device.keeps_trying(tried.done, made)
  key = copy made.key
  reply = school.send(:submit(made), none).last() else return proof_only(false)
  school.deliver(reply, none)
  proof_only(is_sent_again and school.device_node.device.responses.has(key))
}
