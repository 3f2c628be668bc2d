// The simulated computers that the nodes run on. This is the model of what survives a crash: each
// has a journal on its disk, which keeps every entry that was saved, and all else is lost.
import ./device { Device, Entry, Timer }
import ./order { is_orderly }
import ./protocol { Marks, Receipt, Reply, Request, RequestKey }
import ./record { Record }

// Where a crash interrupts a node's actions. Actions that save nothing aren't interrupted.
pub type CrashPoint = before_save | after_save

// The actions that a machine got through.
pub data Progress<A> { done: List<A>, has_crashed: Bool }

pub type RecordMachine {
  pub readonly record: Record = Record(),
  pub readonly journal: List<Receipt> = [],
}
  // Whatever the node knows between two requests, it would still know after a crash.
  claim @record.agrees_with(@journal)

pub fn RecordMachine.new() -> RecordMachine { RecordMachine {} }

// Handles a request, and leaves it to the caller to send the replies that are among the actions.
pub fn RecordMachine.receive(
  edit self,
  request: Request,
  crash: CrashPoint?,
) -> Progress<record.Action> {
  // What's saved is the right response, and takes effect even if the node then crashes.
  claim if result.done is [:save(saved), ..] {
    request is :submit(submission)
      and identical(saved.submission, submission)
      and record.is_right_response(
        saved.response,
        (old @record).roll(submission.roll_name),
        submission,
      )
      and record.is_entered(saved, old @record, @record)
  }

  // Nobody is told of an acceptance or a conflict that isn't on the disk.
  claim every action in result.done {
    if action is :reply(:receipt(sent)) and sent.response is not :key_reused {
      record.receipt_in(@journal, sent.submission.key) is some(saved)
        and identical(saved.response, sent.response)
    }
  }

  // Unless it crashes, the node answers the very request that it was given.
  claim if not result.has_crashed {
    result.done.last() is some(:reply(reply)) and match request {
      :submit(asked) => reply is :receipt(sent) and identical(sent.submission, asked)
      :look(asked) => {
        reply is :roll(name, roll) and name == asked and identical(roll, @record.roll(name))
      }
    }
  }

  // A request that isn't saved changes nothing.
  claim if result.done is not [:save(_), ..] { record.holds_the_same(old @record, @record) }

  // A crash strikes when it's meant to, or the claims about crashes would say nothing.
  claim result.has_crashed
    == (crash is not none
      and request is :submit(submission)
      and not (old @record).receipts.has(submission.key))
  claim if result.has_crashed {
    result.done.size == if crash == :after_save { 1 } else { 0 }
  }

  actions = @record.handle(request)
  progress = interrupt(actions, actions.find_where(action => action.saved() is not none), crash)
  @journal.append(progress.done.filter_map(action => action.saved()))
  if progress.has_crashed { @record = Record.recover(@journal) }
  progress
}

pub fn RecordMachine.restart(edit self) {
  claim record.holds_the_same(old @record, @record)

  @record = Record.recover(@journal)
}

pub type DeviceMachine { pub readonly device: Device, pub readonly journal: List<Entry> = [] }
  // Whatever the device shows between two inputs, it would still show after a crash.
  claim @device.agrees_with(@journal)
  claim is_orderly(@device)

pub type DeviceInput =
  | submit(roll_name: Text, Marks)
  | resolve(roll_name: Text)
  | look(roll_name: Text)
  | reply(Reply)
  | timer(Timer)
  | resume

pub fn DeviceMachine.new(name: Str) -> DeviceMachine { DeviceMachine { device: Device(name) } }

// Handles an input, and leaves it to the caller to send the messages and set the timers.
pub fn DeviceMachine.receive(
  edit self,
  input: DeviceInput,
  crash: CrashPoint?,
) -> Progress<device.Action> {
  // No input and no crash loses a submission or a response, or brings back an older roll.
  claim device.only_learns(old @device, @device) and @device.name == old @device.name

  // No submission is sent unless that very one is on the disk, and is the first in its queue.
  claim every action in result.done {
    if action is :send(:submit(sent)) {
      identical(device.unheld_in(@journal, sent.key), some(sent))
        and @device.queue(sent.roll_name).first()?.key == sent.key
    }
  }

  // A repeat takes no key, sends nothing and changes nothing, and has no save for a crash to
  // strike.
  spec is_repeat =
    input is :submit(roll_name, marks) and device.is_repeat(old @device, roll_name, marks)
  claim if input is :submit(roll_name, marks) and is_repeat {
    device.only_names_key(result.done, @device, roll_name, marks)
      and identical(self, old self)
      and not result.has_crashed
  }

  // Unless a crash stops the save, any other marks are kept under a new key, with the revision
  // that was on the screen, and are held just if the roll has an unanswered submission.
  spec is_new = input is :submit(_, _) and not is_repeat
  claim if input is :submit(roll_name, marks) and is_new and crash != :before_save {
    result.done is [:save(entry), ..]
      and device.is_right_entry(entry, old @device, roll_name, marks)
      and device.is_entered(entry, old @device, @device)
  }

  // Likewise, one save closes a roll's open submissions and enters what stands of them.
  spec has_open = input is :resolve(roll_name) and (old @device).open_keys(roll_name).size > 0
  claim if input is :resolve(roll_name) and has_open and crash != :before_save {
    result.done is [:save(entry), ..]
      and device.is_right_resolution(entry, old @device, roll_name)
      and device.is_entered(entry, old @device, @device)
  }

  // Likewise, a reply is taken in.
  claim if input is :reply(reply) and crash != :before_save {
    device.takes_in(reply, old @device, @device)
  }

  // Nothing else changes what the device knows.
  claim if not (input is :reply(_) or is_new or has_open) or crash == :before_save {
    device.knows_the_same(old @device, @device)
  }

  // Unless the device crashes, a submission is sent as soon as it's made or released.
  claim every key: RequestKey {
    if @device.unheld.get(key) is some(made) and not (old @device).unheld.has(key) {
      result.has_crashed or device.keeps_trying(result.done, made)
    }
  }

  // An unanswered submission is tried again when its timer fires, and after a restart.
  claim every key, made in @device.unheld {
    is_due = input is :resume or (input is :timer(timer) and timer.key == key)
    if is_due and not @device.responses.has(key) { device.keeps_trying(result.done, made) }
  }

  // A crash strikes just when it's meant to, or a device could meet the claims above by crashing
  // instead of sending, or by never crashing.
  claim if crash is none { not result.has_crashed }
  claim if (is_new or has_open) and crash is not none { result.has_crashed }
  claim if input is :resolve(_) and not has_open {
    result.done is [:say_nothing_is_open(_)] and not result.has_crashed
  }

  claim if not result.has_crashed and crash is not none { @journal.size == (old @journal).size }
  claim if result.has_crashed {
    result.done.size == if crash == :after_save { 1 } else { 0 }
  }

  actions = match input {
    :submit(roll_name, marks) => @device.submit(roll_name, marks)
    :resolve(roll_name) => @device.resolve(roll_name)
    :look(roll_name) => @device.look(roll_name)
    :reply(reply) => @device.receive(reply)
    :timer(timer) => @device.retry(timer)
    :resume => @device.resume()
  }

  spec handled = @device
  prove device.only_learns(old @device, handled)
  prove every action in actions {
    if action is :send(:submit(sent)) {
      identical(handled.unheld.get(sent.key), some(sent)) and not handled.responses.has(sent.key)
    }
  }

  progress = interrupt(actions, actions.find_where(action => action.saved() is not none), crash)
  @journal.append(progress.done.filter_map(action => action.saved()))
  spec saved = if crash == :before_save { old @device } else { handled }
  proof if progress.done is [:save(entry), ..] {
    journal_keeps_up(entry, old @device, saved, old @journal, @journal)
  } else {
    prove identical(@journal[..], (old @journal)[..]) and identical(saved, old @device)
  }

  prove saved.agrees_with(@journal)
  if progress.has_crashed {
    @device = Device.recover(@device.name, @journal)
    prove device.knows_the_same(saved, @device)
    proof recovery_keeps_promises(old @device, saved, @device)
  }

  progress
}

pub fn DeviceMachine.restart(edit self) {
  claim device.knows_the_same(old @device, @device)

  @device = Device.recover(@device.name, @journal)
}

proof fn journal_keeps_up(entry: Entry, before: Device, after: Device, was: [Entry], now: [Entry]) {
  require before.agrees_with(was) and device.is_entered(entry, before, after)
  require identical(now, was + [entry])
  claim after.agrees_with(now)
}

// A device that has recovered can stand in for the one whose journal it read.
proof fn recovery_keeps_promises(before: Device, saved: Device, recovered: Device) {
  require device.knows_the_same(saved, recovered)
  claim if is_orderly(saved) { is_orderly(recovered) }
  claim if device.only_learns(before, saved) { device.only_learns(before, recovered) }
  claim every entry: Entry {
    if device.is_entered(entry, before, saved) { device.is_entered(entry, before, recovered) }
  }

  claim every reply: Reply {
    if device.takes_in(reply, before, saved) { device.takes_in(reply, before, recovered) }
  }
}

fn interrupt<A: Copy>(actions: [A], first_save: Int?, crash: CrashPoint?) -> Progress<A> {
  match (first_save, crash) {
    (some(at), some(:before_save)) => Progress { done: copy actions[..at], has_crashed: true }
    (some(at), some(:after_save)) => Progress { done: copy actions[..at + 1], has_crashed: true }
    else => Progress { done: copy actions, has_crashed: false }
  }
}
