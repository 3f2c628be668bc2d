import ./helpers { roll, submission }

const morning = submission("room", 1, 0, "-ada +ben")
const accepted = Receipt { submission: morning, response: :accepted(roll(1, "-ada +ben")) }

test "a crash between saving and replying leaves the response for the retry" {
  var machine = RecordMachine {}
  expect machine.receive(:submit(morning), :after_save)
    == Progress { done: [:save(accepted)], has_crashed: true }
  expect machine.receive(:submit(morning), none).done == [:reply(:receipt(accepted))]
  expect machine.journal == [accepted]
}

test "a crash before saving leaves no trace, so the retry is the first try" {
  var machine = RecordMachine {}
  expect machine.receive(:submit(morning), :before_save) == Progress { done: [], has_crashed: true }
  expect machine == RecordMachine {}
  expect machine.receive(:submit(morning), none).done
    == [:save(accepted), :reply(:receipt(accepted))]
}

test "a restart keeps the rolls, and the receipts for conflicts too" {
  var machine = RecordMachine {}
  for sent in [morning, submission("desk", 1, 0, "+ada"), submission("desk", 2, 1, "+ada")] {
    _ = machine.receive(:submit(sent), none)
  }

  before = copy machine
  machine.restart()
  expect machine == before
  expect machine.record.roll("4B") == roll(2, "+ada +ben") and machine.record.receipts.size == 3
}
