// The promises that need both kinds of node, proved for one device and the record on a network that
// may do anything but forge a reply. The record may get any request at all, which covers the other
// devices, and the device may get any reply that was ever sent to anyone, late, twice or never.
import ./device { Timer }
import ./guarantees { only_moves_on }
import ./machines { CrashPoint, DeviceInput, DeviceMachine, RecordMachine }
import ./protocol { Marks, Receipt, Reply, Request, RequestKey, Response, Roll, Submission }
import ./record { Record }

pub type School {
  pub readonly record_node: RecordMachine = RecordMachine(),
  pub readonly device_node: DeviceMachine,
  pub readonly replies: List<Reply> = [],  // All that the record has sent.
}
  // The device only shows the response that the record holds for those very contents.
  claim every key: RequestKey {
    if @device_node.device.responses.get(key) is some(shown) {
      @device_node.device.submissions.get(key) is some(made)
        and is_true_answer(@record_node.record, made, shown)
    }
  }

  // It only shows rolls that the record has held.
  claim every name: Text {
    has_held(@record_node.record, name, @device_node.device.roll(name))
  }

  // Those hold because all that the record says is true, and stays true.
  claim every reply in @replies { is_true(@record_node.record, reply) }
  claim is_sound(@record_node.record)

pub fn School.new(device_name: Str) -> School { School { device_node: DeviceMachine(device_name) } }

pub spec fn is_true_answer(record: Record, submission: Submission, response: Response) -> Bool {
  record.receipts.get(submission.key) is some(first)
    and if first.submission == submission {
      identical(response, first.response)
    } else {
      response is :key_reused
    }
}

// The roll is the current one or an older one, and it's empty or some acceptance produced it.
pub spec fn has_held(record: Record, name: Str, roll: Roll) -> Bool {
  is_empty = roll.revision == 0 and roll.marks.is_empty()
  was_accepted = any key: RequestKey {
    record.receipts.get(key) is some(Receipt { submission, response: :accepted(accepted) })
      and submission.roll_name == name
      and identical(accepted, roll)
  }

  (roll.revision < record.roll(name).revision or identical(roll, record.roll(name)))
    and (is_empty or was_accepted)
}

pub spec fn holds_real_roll(record: Record, receipt: Receipt) -> Bool {
  if receipt.response is :accepted(roll) | :conflict(roll) {
    has_held(record, receipt.submission.roll_name, roll)
  } else {
    true
  }
}

pub spec fn is_true(record: Record, reply: Reply) -> Bool {
  match reply {
    :receipt(receipt) => {
      is_true_answer(record, receipt.submission, receipt.response)
        and holds_real_roll(record, receipt)
    }
    :roll(name, roll) => has_held(record, name, roll)
  }
}

pub spec fn is_sound(record: Record) -> Bool {
  has_real_rolls = every name: Text { has_held(record, name, record.roll(name)) }
  has_real_receipts = every key: RequestKey {
    if record.receipts.get(key) is some(receipt) { holds_real_roll(record, receipt) }
  }

  has_real_rolls and has_real_receipts
}

pub type Turn =
  | request(Request, CrashPoint?)
  | restart_record
  | submit(roll_name: Text, Marks, CrashPoint?)
  | look(roll_name: Text)
  | deliver(position: Int, CrashPoint?)  // One of the replies reaches the device.
  | timer(Timer)
  | restart_device
  | resume

pub fn School.take_turn(edit self, turn: Turn) {
  claim only_moves_on(old @record_node.record, @record_node.record)
  claim device.only_learns(old @device_node.device, @device_node.device)

  match turn {
    :request(request, crash) => { _ = @send(request, crash) }
    :restart_record => @record_node.restart()
    :submit(roll_name, marks, crash) => {
      _ = @device_node.receive(:submit(roll_name, marks), crash)
    }
    :look(roll_name) => { _ = @device_node.receive(:look(roll_name), none) }
    :deliver(position, crash) => if @replies.get(position) is some(reply) { @deliver(reply, crash) }
    :timer(timer) => { _ = @device_node.receive(:timer(timer), none) }
    :restart_device => @device_node.restart()
    :resume => { _ = @device_node.receive(:resume, none) }
  }
}

// Returns the record's replies, which the network keeps too.
fn School.send(edit self, request: Request, crash: CrashPoint?) -> List<Reply> {
  done = @record_node.receive(request, crash).done
  replies = done.filter_map(action => if action is :reply(reply) { reply } else { none })
  @replies.append(replies)
  replies
}

fn School.deliver(edit self, reply: Reply, crash: CrashPoint?) {
  proved require is_true(@record_node.record, reply)

  // The record compared one copy of the submission with its own, and the device compares another.
  proof if reply is :receipt(Receipt { submission, .. })
      and @device_node.device.submissions.get(submission.key) is some(made)
      and @record_node.record.receipts.get(submission.key) is some(first) {
    equal_contents_compare_alike(made, submission, first.submission)
  }

  _ = @device_node.receive(:reply(reply), crash)
}

proof fn equal_contents_compare_alike(a: Submission, b: Submission, other: Submission) {
  claim if a == b { (other == a) == (other == b) }
}
