// The promise about pressing Submit again, proved for a device in any state.
import ./backlog
import ./device { Device, Entry, is_repeat }
import ./machines { CrashPoint, DeviceMachine }
import ./order { is_orderly }
import ./protocol { Marks }

// The harm: a roll is entered twice, or not at all. After the first press, an unanswered submission
// has the marks. However many follow, they save nothing, send nothing and change nothing.
pub fn marks_are_entered_once(
  edit machine: DeviceMachine,
  roll_name: Str,
  marks: Marks,
  first_crash: CrashPoint?,
  later_crashes: [CrashPoint?],  // One hangs over each later press.
) -> ProofOnly<Bool> {
  require first_crash != :before_save
  claim result

  first = machine.receive(:submit(roll_name, marks), first_crash)
  proof if first.done is [:save(entry), ..] {
    entered_marks_repeat(entry, (old machine).device, machine.device, roll_name, marks)
  }

  spec pressed_once = machine
  for crash in later_crashes {
    invariant identical(machine, pressed_once)

    again = machine.receive(:submit(roll_name, copy marks), crash)
    if again.done is not [:say_already_saved(_)] { return proof_only(false) }
  }

  spec is_saved = any entered in machine.device.queue(roll_name) { entered.marks == marks }
  proof_only(is_saved and identical(machine, pressed_once))
}

pub proof fn entered_marks_repeat(
  entry: Entry,
  before: Device,
  after: Device,
  roll_name: Str,
  marks: Marks,
) {
  require device.is_right_entry(entry, before, roll_name, marks)
  require device.is_entered(entry, before, after) and is_orderly(after)
  claim is_repeat(after, roll_name, marks)

  queue = after.queue(roll_name)
  prove identical(queue[queue.size - 1].marks, marks)
  prove every pupil, _ in marks { backlog.is_last_naming(queue, queue.size - 1, pupil) }
}
