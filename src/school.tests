// A school in which nothing ever arrived would keep its claims too, so this shows that things do.
import ./helpers { marks, morning, roll, submission }

test "the device learns of a conflict, whatever order the replies come in" {
  turns: List<Turn> = [
    :submit("4B", morning.marks, :after_save),
    :request(:submit(submission("desk", 1, 0, "+ada")), none),
    :request(:submit(morning), :after_save),
    :request(:submit(morning), none),
    :deliver(each(0, 1), none),
    :restart_device,
    :deliver(1, none),
    :deliver(0, none),
  ]
  var school = School("room")
  school.live_through(turns)
  shown = school.device_node.device
  expect shown.responses.values() == [:conflict(roll(1, "+ada"))]
  expect shown.roll("4B") == roll(1, "+ada")
}

test "a held submission is accepted after the one ahead of it, whatever crashes" {
  crash = each(none, CrashPoint.after_save)
  turns: List<Turn> = [
    :submit("4B", morning.marks, crash),
    :submit("4B", marks("+ada"), crash),
    :request(:submit(morning), none),
    :deliver(0, crash),
    :request(:submit(submission("room", 2, 1, "+ada")), none),
    :deliver(1, crash),
  ]
  var school = School("room")
  school.live_through(turns)
  expect school.device_node.device.responses.values()
    == [:accepted(roll(1, "-ada +ben")), :accepted(roll(2, "+ada +ben@1"))]
}

test "a resolved roll is accepted on top of the mark that turned it away, whatever crashes" {
  crash = each(none, CrashPoint.after_save)
  turns: List<Turn> = [
    :submit("4B", morning.marks, crash),
    :request(:submit(submission("desk", 1, 0, "+ada")), none),
    :request(:submit(morning), none),
    :deliver(1, crash),
    :resolve("4B", crash),
    :request(:submit(submission("room", 2, 1, "+ben")), none),
    :deliver(2, crash),
  ]
  var school = School("room")
  school.live_through(turns)
  expect school.device_node.device.responses.values()
    == [:conflict(roll(1, "+ada")), :accepted(roll(2, "+ada@1 +ben"))]
}
