// The real nodes never break a rule, so these tests forge the histories of nodes that do.
import ./helpers { marks, roll, submission }
import ./faults { Rates }
import ./history { TimedEvent }
import ./record { Record }
import ./simulation

const morning = submission("room", 1, 0, "-ada +ben")

// The morning roll is accepted, and then the office corrects it.
fn good_run() -> History {
  steps: List<simulation.Step> = [
    :submit("room", "4B", morning.marks),
    :wait(1s),
    :look("desk", "4B"),
    :wait(1s),
    :submit("desk", "4B", marks("+ada")),
  ]
  simulation.run(steps, 0, Rates {})
}

fn found_after(forged: Event) -> List<Violation> {
  var history = good_run()
  history.events.push(TimedEvent { at: 1h, event: forged })
  violations(history)
}

fn reply(answered: Submission, response: Response) -> Event {
  :sent(:to_device("room", :receipt(Receipt { submission: answered, response })), [])
}

fn save(answered: Submission, response: Response) -> Event {
  :record_saved(Receipt { submission: answered, response })
}

test "a good run passes" { expect violations(good_run()) == [] }

test "it notices wrong replies" {
  corrected = roll(2, "+ada +ben")
  expect found_after(reply(morning, :conflict(corrected))) == [:retry_differed]
  expect found_after(reply(submission("room", 1, 0, "+cy"), :conflict(corrected)))
    == [:reuse_allowed]
  expect found_after(reply(submission("room", 2, 0, "+cy"), :conflict(corrected)))
    == [:replied_unsaved]
  expect found_after(:sent(:to_device("room", :roll("4B", Roll {})), [])) == [:wrong_roll_sent]
}

test "it notices wrong saves" {
  corrected = roll(2, "+ada +ben")
  expect found_after(save(morning, :conflict(corrected))) == [:saved_twice, :wrong_answer]
  expect found_after(save(submission("lab", 1, 2, "+cy"), :conflict(corrected))) == [:misjudged]
  expect found_after(save(submission("lab", 1, 0, "-ada"), :accepted(roll(3, "-ada +ben"))))
    == [:misjudged, :wrong_final_rolls]
}

test "it notices a late roll that undoes a correction, even if its revision looks right" {
  late = submission("lab", 1, 2, "-ada")
  var history = good_run()
  history.events.insert(0, TimedEvent { at: 0s, event: :device_saved("lab", :made(late)) })
  history.events.push(TimedEvent { at: 1h, event: save(late, :accepted(roll(3, "-ada +ben"))) })
  expect violations(history) == [:wrong_basis, :undid_later_work, :wrong_final_rolls, :unanswered]
}

test "it notices a record that has forgotten its rolls" {
  expect violations(History { ..good_run(), record: Record() }) == [:wrong_final_rolls]
}

test "it notices faulty devices" {
  expect found_after(:device_saved("room", :made(submission("room", 1, 1, "+cy"))))
    == [:key_made_twice, :wrong_answer]
  expect found_after(:device_saved("room", :made(submission("room", 2, 1, "+cy")))) == [:unanswered]

  var history = good_run()
  history.devices.push(Device.recover("lab", [:saw("4B", roll(2, "-ada"))]))
  expect violations(history) == [:invented_roll]
}

test "it notices a device that goes back to an older roll, even if it catches up again" {
  var history = good_run()
  for revision in [each(0, 1), 2] {
    history.events.push(TimedEvent { at: 1h, event: :showed("desk", "4B", revision) })
  }

  expect violations(history) == [:went_back]
}

test "it notices a device that ends on an older roll than it had shown" {
  var history = good_run()
  edit desk = history.devices[1]
  own = desk.submissions.values()[0]
  desk = Device.recover("desk", [:made(own), :saw("4B", roll(1, "-ada +ben"))])
  expect violations(history) == [:unanswered, :went_back]
}

test "it notices a submission from any revision but the one that its device last saw" {
  // The room has seen revision 1, though the record is at 2.
  forged = submission("room", 2, each(0, 2), "+cy")
  expect found_after(:device_saved("room", :made(forged))) == [:wrong_basis, :unanswered]
}

test "it notices a run that had to be stopped" {
  expect violations(History { ..good_run(), has_settled: false }) == [:never_settled]
}
