import ./helpers { marks, morning, roll, submission }

// Submits a new key, and returns the response, which has to be saved and then sent.
fn Record.first_try(edit self, sent: Submission) -> Response {
  [:save(saved), :reply(:receipt(receipt))] = @handle(:submit(sent)) else panic("wasn't saved")
  expect saved == receipt and receipt.submission == sent
  receipt.response
}

// Submits a known key, and returns the response. Nothing may be saved or changed.
fn Record.later_try(edit self, sent: Submission) -> Response {
  before = copy self
  [:reply(:receipt(receipt))] = @handle(:submit(sent)) else panic("did more than reply")
  expect self == before and receipt.submission == sent
  receipt.response
}

test "a correction changes only the pupils that it names" {
  var record = Record {}
  expect record.first_try(morning) == :accepted(roll(1, "-ada +ben"))
  expect record.first_try(submission("desk", 1, 1, "+ada")) == :accepted(roll(2, "+ada +ben@1"))
  expect record.handle(:look("4B")) == [:reply(:roll("4B", roll(2, "+ada +ben@1")))]
}

test "a retry after a correction gets the first response" {
  var record = Record {}
  first = record.first_try(morning)
  _ = record.first_try(submission("desk", 1, 1, "+ada"))
  expect record.later_try(morning) == first
}

test "the order of the pupils doesn't make a retry different" {
  var record = Record {}
  first = record.first_try(morning)
  expect record.later_try(submission("room", 1, 0, "+ben -ada")) == first
}

test "a late morning roll is a conflict, and its retry gets that same conflict" {
  var record = Record {}
  _ = record.first_try(submission("desk", 1, 0, "+ada"))
  expect record.first_try(morning) == :conflict(roll(1, "+ada"))
  _ = record.first_try(submission("desk", 2, 1, "-cy"))
  expect record.later_try(morning) == :conflict(roll(1, "+ada"))
  expect record.roll("4B") == roll(2, "+ada@1 -cy")
}

test "a key fails if any part of the contents differs, and still serves its own retry" {
  var record = Record {}
  first = record.first_try(morning)
  other = each(
    Submission { ..morning, marks: marks("+ada +ben") },
    Submission { ..morning, marks: marks("-ada") },
    Submission { ..morning, seen_revision: 1 },
    Submission { ..morning, roll_name: "5C" },
  )
  expect record.later_try(other) == :key_reused
  expect record.later_try(morning) == first
}

test "a conflict uses up its key" {
  var record = Record {}
  _ = record.first_try(submission("desk", 1, 0, "+ada"))
  _ = record.first_try(morning)
  expect record.later_try(Submission { ..morning, seen_revision: 1 }) == :key_reused
}

test "a revision that doesn't exist is a conflict, even once the roll has reached it" {
  var record = Record {}
  early = submission("room", 1, each(1, -1, Int.max_value()), "-ada")
  expect record.first_try(early) == :conflict(Roll {})
  _ = record.first_try(submission("desk", 1, 0, "+ada"))
  expect record.later_try(early) == :conflict(Roll {})
}

test "confirming a mark protects it" {
  var record = Record {}
  _ = record.first_try(submission("desk", 1, 0, "+ada"))
  _ = record.first_try(submission("desk", 2, 1, "+ada"))
  expect record.first_try(submission("room", 1, 1, "-ada")) == :conflict(roll(2, "+ada"))
}

test "a roll says when each pupil was last named, even if that changed nothing" {
  var record = Record {}
  _ = record.first_try(submission("room", 1, 0, "-ada +ben +cy"))
  _ = record.first_try(submission("desk", 1, 1, "+ben"))
  _ = record.first_try(submission("desk", 2, 2, "-cy"))
  expect record.first_try(submission("lab", 1, 0, "+ada"))
    == :conflict(roll(3, "-ada@1 +ben@2 -cy@3"))
}

test "each roll has its own revision" {
  var record = Record {}
  _ = record.first_try(morning)
  other_class = Submission { ..submission("lab", 1, 0, "+eve"), roll_name: "5C" }
  expect record.first_try(other_class) == :accepted(roll(1, "+eve"))
  expect record.roll("4B") == roll(1, "-ada +ben")
}
