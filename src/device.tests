import ./helpers { marks, morning, resolved, roll, submission, submitted }

const first_timer = Timer { key: morning.key, wait: 1s }

fn after_morning_roll() -> Device {
  var device = Device("room")
  _ = device.submit("4B", marks("-ada +ben"))
  device
}

fn receipt(answered: Submission, response: Response) -> Reply {
  :receipt(Receipt { submission: answered, response })
}

test "a submission is saved before it's sent" {
  var device = Device("room")
  expect device.submit("4B", marks("-ada +ben"))
    == [:save(submitted(morning)), :send(:submit(morning)), :set_timer(first_timer)]
}

test "the wait between retries doubles, up to 30 seconds" {
  device = after_morning_roll()
  var timer = first_timer
  for wait in [2s, 4s, 8s, 16s, 30s, 30s] {
    next = Timer { key: morning.key, wait }
    expect device.retry(timer) == [:send(:submit(morning)), :set_timer(next)]
    timer = next
  }
}

test "a retry keeps its revision, even if the device has since seen a newer one" {
  var device = after_morning_roll()
  _ = device.receive(:roll("4B", roll(1, "+ada")))
  expect device.retry(first_timer)[0] == :send(:submit(morning))
}

test "any response ends the retries, and a duplicate of it is ignored" {
  var device = after_morning_roll()
  response = each(Response.accepted(roll(1, "-ada +ben")), :conflict(roll(1, "+ada")), :key_reused)
  expect device.receive(receipt(morning, response))
    == [:save(:answered(Receipt { submission: morning, response }, none))]
  expect device.responses.get(morning.key) == response
  expect device.retry(first_timer).is_empty() and device.resume().is_empty()
  expect device.receive(receipt(morning, response)).is_empty()
}

test "a conflict shows the newer roll, and the user's next submission is based on it" {
  var device = after_morning_roll()
  _ = device.receive(receipt(morning, :conflict(roll(1, "+ada"))))
  expect device.roll("4B") == roll(1, "+ada")
  expect device.submit("4B", marks("+ben"))[1] == :send(:submit(submission("room", 2, 1, "+ben")))
}

test "the answer to other contents under the same key is ignored" {
  var device = after_morning_roll()
  other = submission("room", 1, 0, "+ada")
  expect device.receive(receipt(other, each(:key_reused, Response.accepted(roll(1, "+ada"))))) == []
  expect device == after_morning_roll()
}

test "late replies don't bring back an older roll" {
  var device = after_morning_roll()
  _ = device.receive(:roll("4B", roll(2, "+ada +ben@1")))
  _ = device.receive(receipt(morning, :accepted(roll(1, "-ada +ben"))))
  expect device.receive(:roll("4B", roll(1, "-ada +ben"))).is_empty()
  expect device.roll("4B") == roll(2, "+ada +ben@1")
}

test "after a crash, it sends what's unanswered and goes on to a new key" {
  var device = Device.recover("room", [submitted(morning)])
  expect device.resume() == [:send(:submit(morning)), :set_timer(first_timer)]
  expect device.submit("4B", marks("+cy"))
    == [:save(submitted(submission("room", 2, 0, "+cy"), morning.key))]
}

const correction = submission("room", 2, 0, "+ada")

fn holding_correction() -> Device {
  var device = after_morning_roll()
  expect device.submit("4B", correction.marks) == [:save(submitted(correction, morning.key))]
  device
}

test "any answer releases a held submission, but only an acceptance moves its revision" {
  (response, revision) = each(
    (Response.accepted(roll(1, "-ada +ben")), 1),
    (:conflict(roll(1, "+cy")), 0),
    (:key_reused, 0),
  )
  var device = holding_correction()
  _ = device.receive(:roll("4B", roll(2, "+cy +dee")))
  released = submission("room", 2, revision, "+ada")
  timer = Timer { key: released.key, wait: 1s }
  expect device.receive(receipt(morning, response)) == [
    :save(:answered(Receipt { submission: morning, response }, released)),
    :send(:submit(released)),
    :set_timer(timer),
  ]
  expect device.retry(timer)[0] == :send(:submit(released))
}

test "a held submission isn't sent, and no reply answers it" {
  var device = holding_correction()
  expect device.resume() == [:send(:submit(morning)), :set_timer(first_timer)]
  expect device.retry(Timer { key: correction.key, wait: 1s }) == []
  expect device.receive(receipt(correction, :accepted(roll(1, "+ada")))) == []
  expect device == holding_correction()
}

fn already_saved(number: Int, text: Str) -> Action {
  key = RequestKey { device: "room", number }
  :say_already_saved(Repeat { roll_name: "4B", marks: marks(text), key })
}

test "a repeat only names its key, whatever order the pupils are in" {
  var device = after_morning_roll()
  text = each("-ada +ben", "+ben -ada")
  expect device.submit("4B", marks(text)) == [already_saved(1, text)]
  expect device == after_morning_roll()
}

test "after any answer, the same marks are a new submission" {
  var device = after_morning_roll()
  response = each(Response.accepted(roll(1, "-ada +ben")), :conflict(roll(1, "+cy")), :key_reused)
  _ = device.receive(receipt(morning, response))
  expect device.submit("4B", morning.marks)[0] is :save(:submitted(Entered { behind: none, .. }))
}

test "later submissions only stop a repeat if they leave a pupil with the other mark" {
  (later, repeated): (List<Str>, Int?) = each(
    (["+cy"], 1),
    (["-ada"], 1),
    (["+ada"], none),
    (["+ada", "+cy"], none),
    (["+ada", "-ada +cy"], 1),
    (["+ada", "+ben -ada"], 3),
  )
  var device = after_morning_roll()
  for text in later { _ = device.submit("4B", marks(text)) }
  actions = device.submit("4B", morning.marks)
  match repeated {
    some(number) => { expect actions == [already_saved(number, "-ada +ben")] }
    none => {
      expect actions is [:save(:submitted(Entered { behind: some(_), .. }))]
    }
  }
}

test "a newer roll only stops a repeat if it shows the other mark" {
  shown = each("-ada +ben", "-ada", "+cy", "+ada")
  var device = after_morning_roll()
  _ = device.receive(:roll("4B", roll(1, shown)))
  expect (device.submit("4B", morning.marks)[0] is :save(_)) == (shown == "+ada")
}

test "a mark that a held submission is going to build on doesn't stop its repeat" {
  var device = after_morning_roll()
  for text in ["+cy", "+ada"] { _ = device.submit("4B", marks(text)) }
  _ = device.receive(receipt(morning, :accepted(roll(1, "-ada +ben"))))
  expect device.submit("4B", marks("+ada")) == [already_saved(3, "+ada")]
}

// The morning roll has been turned away, and the device shows the office's mark.
fn after_conflict(office_mark: Str) -> Device {
  var device = after_morning_roll()
  _ = device.receive(receipt(morning, :conflict(roll(1, office_mark))))
  device
}

test "resolving submits all but the pupils that were named since, and then nothing is open" {
  var device = after_conflict(each("+ada", "-ada"))
  rest = submission("room", 2, 1, "+ben")
  expect device.resolve("4B") == [
    :save(resolved([1], "-ada", rest)),
    :send(:submit(rest)),
    :set_timer(Timer { key: rest.key, wait: 1s }),
  ]
  expect device.resolve("4B") == [:say_nothing_is_open("4B")]
}

test "only a conflict or a failed key opens a submission, and only for its own roll" {
  response: Response? =
    each(none, :accepted(roll(1, "-ada +ben")), :conflict(roll(1, "+cy")), :key_reused)
  var device = after_morning_roll()
  if response is some(answer) { _ = device.receive(receipt(morning, answer)) }
  expect device.resolve("5C") == [:say_nothing_is_open("5C")]
  expect (device.resolve("4B")[0] is :save(_)) == (response is some(:conflict(_) | :key_reused))
}

test "if no marks remain, resolving takes no key and sends nothing" {
  var device = after_conflict("+ada +ben")
  expect device.resolve("4B") == [:save(resolved([1], "-ada +ben", none))]
  expect device.submit("4B", marks("+cy"))[0] == :save(submitted(submission("room", 2, 1, "+cy")))
}

test "each pupil's latest mark is judged by the revision that its own submission carried" {
  var device = after_conflict("+ada +ben")
  again = submission("room", 2, 1, "-ben")
  _ = device.submit("4B", again.marks)
  _ = device.receive(receipt(again, :conflict(roll(2, "+ada@1 +ben@1 +cy"))))
  expect device.resolve("4B")[0]
    == :save(resolved([1, 2], "-ada", submission("room", 3, 2, "-ben")))
}

test "a mark gives way to the device's later one, whether that's accepted, unanswered or held" {
  var device = after_conflict("+cy")
  later = submission("room", 2, 1, "+ada")
  _ = device.submit("4B", later.marks)
  if each(true, false) {
    _ = device.receive(receipt(later, :accepted(roll(2, "+ada +cy@1"))))
    expect device.resolve("4B")[0] == :save(resolved([1], "-ada", submission("room", 3, 2, "+ben")))
  } else {
    _ = device.submit("4B", marks("-ben"))
    expect device.resolve("4B") == [:save(resolved([1], "-ada +ben", none))]
  }
}

test "what remains is held if the roll has an unanswered submission" {
  var device = after_conflict("+ada")
  ahead = submission("room", 2, 1, "+cy")
  _ = device.submit("4B", ahead.marks)
  held = submission("room", 3, 1, "+ben")
  expect device.resolve("4B") == [:save(resolved([1], "-ada", held, behind: ahead.key))]
}
