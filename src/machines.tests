import ./helpers { marks, morning, roll, submission, submitted }
import ./protocol { Response }

const accepted = Receipt { submission: morning, response: :accepted(roll(1, "-ada +ben")) }

test "a crash between saving and replying leaves the response for the retry" {
  var machine = RecordMachine {}
  expect machine.receive(:submit(morning), :after_save)
    == Progress { done: [:save(accepted)], has_crashed: true }
  expect machine.receive(:submit(morning), none).done == [:reply(:receipt(accepted))]
  expect machine.journal == [accepted]
}

test "a crash before saving leaves no trace, so the retry is the first try" {
  var machine = RecordMachine {}
  expect machine.receive(:submit(morning), :before_save) == Progress { done: [], has_crashed: true }
  expect machine == RecordMachine {}
  expect machine.receive(:submit(morning), none).done
    == [:save(accepted), :reply(:receipt(accepted))]
}

test "a restart keeps the rolls, and the receipts for conflicts too" {
  var machine = RecordMachine {}
  for sent in [morning, submission("desk", 1, 0, "+ada"), submission("desk", 2, 1, "+ada")] {
    _ = machine.receive(:submit(sent), none)
  }

  before = copy machine
  machine.restart()
  expect machine == before
  expect machine.record.roll("4B") == roll(2, "+ada +ben@1") and machine.record.receipts.size == 3
}

test "a device that crashes after saving a submission sends it when it resumes" {
  var machine = DeviceMachine("room")
  expect machine.receive(:submit("4B", morning.marks), :after_save).done
    == [:save(submitted(morning))]
  expect machine.receive(:resume, none).done[0] == :send(:submit(morning))
}

test "a device that crashes before saving a submission has sent nothing, so its key is free" {
  var machine = DeviceMachine("room")
  expect machine.receive(:submit("4B", marks("+cy")), :before_save).done.is_empty()
  expect machine.receive(:submit("4B", morning.marks), none).done[1] == :send(:submit(morning))
}

test "a crash can strike as a submission is held, and only loses it before the save" {
  point = each(CrashPoint.before_save, :after_save)
  var machine = DeviceMachine("room")
  _ = machine.receive(:submit("4B", morning.marks), none)
  expect machine.receive(:submit("4B", marks("+ada")), point).has_crashed
  done = machine.receive(:reply(:receipt(accepted)), none).done
  expect done.has(:send(:submit(submission("room", 2, 1, "+ada")))) == (point == :after_save)
}

test "a device that crashes before saving a response asks again" {
  var machine = DeviceMachine("room")
  _ = machine.receive(:submit("4B", morning.marks), none)
  _ = machine.receive(:reply(:receipt(accepted)), :before_save)
  expect machine.receive(:resume, none).done[0] == :send(:submit(morning))
}

test "a crash leaves a resolution either whole or not begun" {
  point = each(CrashPoint.before_save, :after_save)
  var machine = DeviceMachine("room")
  _ = machine.receive(:submit("4B", morning.marks), none)
  conflict = Receipt { submission: morning, response: :conflict(roll(1, "+ada")) }
  _ = machine.receive(:reply(:receipt(conflict)), :after_save)
  expect machine.receive(:resolve("4B"), point).has_crashed
  rest = device.Action.send(:submit(submission("room", 2, 1, "+ben")))
  expect machine.receive(:resume, none).done.has(rest) == (point == :after_save)
  expect machine.receive(:resolve("4B"), none).done.has(rest) == (point == :before_save)
}

type Prompt =
  | submit(Marks)
  | resolve
  | answer(which: u8, Response)
  | show(revision: u8, protocol.RecordedMarks)

test "a restart never changes what a device knows" (prompts: List<(Prompt, CrashPoint?)>) {
  var machine = DeviceMachine("room")
  for (prompt, crash) in prompts {
    made = machine.device.unheld.values()
    input: DeviceInput = match prompt {
      :submit(entered) => :submit("4B", entered)
      :resolve => :resolve("4B")
      :answer(_, _) if made.is_empty() => :resume
      :answer(which, response) => {
        :reply(:receipt(Receipt { submission: made[Int(which) % made.size], response }))
      }
      :show(revision, shown) => :reply(:roll("4B", protocol.Roll { revision, marks: shown }))
    }

    _ = machine.receive(input, crash)
    var restarted = copy machine
    restarted.restart()
    expect restarted == machine
  }
}
