import ./helpers { marks, roll, submission }

const morning = submission("room", 1, 0, "-ada +ben")
const first_timer = Timer { key: morning.key, wait: 1s }

fn after_morning_roll() -> Device {
  var device = Device("room")
  _ = device.submit("4B", marks("-ada +ben"))
  device
}

fn receipt(answered: Submission, response: Response) -> Reply {
  :receipt(Receipt { submission: answered, response })
}

test "a submission is saved before it's sent" {
  var device = Device("room")
  expect device.submit("4B", marks("-ada +ben"))
    == [:save(:made(morning)), :send(:submit(morning)), :set_timer(first_timer)]
}

test "the wait between retries doubles, up to 30 seconds" {
  device = after_morning_roll()
  var timer = first_timer
  for wait in [2s, 4s, 8s, 16s, 30s, 30s] {
    next = Timer { key: morning.key, wait }
    expect device.retry(timer) == [:send(:submit(morning)), :set_timer(next)]
    timer = next
  }
}

test "a retry keeps its revision, even if the device has since seen a newer one" {
  var device = after_morning_roll()
  _ = device.receive(:roll("4B", roll(1, "+ada")))
  expect device.retry(first_timer)[0] == :send(:submit(morning))
}

test "any response ends the retries, and a repeat of it is ignored" {
  var device = after_morning_roll()
  response = each(Response.accepted(roll(1, "-ada +ben")), :conflict(roll(1, "+ada")), :key_reused)
  expect device.receive(receipt(morning, response))
    == [:save(:answered(Receipt { submission: morning, response }, none))]
  expect device.responses.get(morning.key) == response
  expect device.retry(first_timer).is_empty() and device.resume().is_empty()
  expect device.receive(receipt(morning, response)).is_empty()
}

test "a conflict shows the newer roll, and the user's next submission is based on it" {
  var device = after_morning_roll()
  _ = device.receive(receipt(morning, :conflict(roll(1, "+ada"))))
  expect device.roll("4B") == roll(1, "+ada")
  expect device.submit("4B", marks("+ben"))[1] == :send(:submit(submission("room", 2, 1, "+ben")))
}

test "the answer to other contents under the same key settles nothing" {
  var device = after_morning_roll()
  other = submission("room", 1, 0, "+ada")
  expect device.receive(receipt(other, each(:key_reused, Response.accepted(roll(1, "+ada"))))) == []
  expect device == after_morning_roll()
}

test "late replies don't bring back an older roll" {
  var device = after_morning_roll()
  _ = device.receive(:roll("4B", roll(2, "+ada +ben@1")))
  _ = device.receive(receipt(morning, :accepted(roll(1, "-ada +ben"))))
  expect device.receive(:roll("4B", roll(1, "-ada +ben"))).is_empty()
  expect device.roll("4B") == roll(2, "+ada +ben@1")
}

test "after a crash, it sends what's unanswered and goes on to a new key" {
  var device = Device.recover("room", [:made(morning)])
  expect device.resume() == [:send(:submit(morning)), :set_timer(first_timer)]
  expect device.submit("4B", marks("+cy"))
    == [:save(:held(submission("room", 2, 0, "+cy"), morning.key))]
}

const correction = submission("room", 2, 0, "+ada")

fn holding_correction() -> Device {
  var device = after_morning_roll()
  expect device.submit("4B", correction.marks) == [:save(:held(correction, morning.key))]
  device
}

test "any answer releases a held submission, but only an acceptance moves its revision" {
  (response, revision) = each(
    (Response.accepted(roll(1, "-ada +ben")), 1),
    (:conflict(roll(1, "+cy")), 0),
    (:key_reused, 0),
  )
  var device = holding_correction()
  _ = device.receive(:roll("4B", roll(2, "+cy +dee")))
  released = submission("room", 2, revision, "+ada")
  timer = Timer { key: released.key, wait: 1s }
  expect device.receive(receipt(morning, response)) == [
    :save(:answered(Receipt { submission: morning, response }, released)),
    :send(:submit(released)),
    :set_timer(timer),
  ]
  expect device.retry(timer)[0] == :send(:submit(released))
}

test "a held submission isn't sent, and no reply settles it" {
  var device = holding_correction()
  expect device.resume() == [:send(:submit(morning)), :set_timer(first_timer)]
  expect device.retry(Timer { key: correction.key, wait: 1s }) == []
  expect device.receive(receipt(correction, :accepted(roll(1, "+ada")))) == []
  expect device == holding_correction()
}
