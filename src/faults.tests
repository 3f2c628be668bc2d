const room = Node.device("room")

test "planned mishaps strike their sender's next messages, in order" {
  var faults = Faults(1, Rates {}, 1h)
  for position, fault in [Mishap.lose, :delay(5s), :duplicate(1m)] {
    faults.plan_mishap(room, fault, position)
  }

  expect faults.transmit(:record, 0s) == [20ms]
  expect faults.transmit(room, 0s) == []
  expect faults.still_waiting() == [1, 2]
  expect faults.transmit(room, 0s) == [5s + 20ms]
  expect faults.transmit(room, 0s) == [20ms, 1m + 20ms]
  expect faults.transmit(room, 0s) == [20ms]
}

test "a planned crash threatens its node until it's used, and waits in order with the mishaps" {
  var faults = Faults(1, Rates {}, 1h)
  crash = Crash { point: :after_save, downtime: 1s }
  faults.plan_crash(room, crash, 0)
  faults.plan_mishap(room, :lose, 1)
  expect faults.threat_to(:record, 0s) == :safe
  expect faults.threat_to(room, 0s) == :planned(crash)
  expect faults.still_waiting() == [0, 1]
  faults.use_planned_crash(room)
  expect faults.threat_to(room, 0s) == :safe
  expect faults.still_waiting() == [1]
}

test "a node is offline until the last of its outages ends" {
  var faults = Faults(1, Rates {}, 1h)
  faults.disconnect(room, 10s)
  faults.disconnect(room, 5s)
  expect faults.transmit(room, 9s) == [] and faults.transmit(:record, 9s) == [20ms]
  expect faults.transmit(room, 10s) == [20ms]
}

test "random faults come at about their rates" {
  var faults = Faults(1, Rates { loss: 50, delay: 20, duplicate: 40, crash: 10 }, 1h)
  sent = List.filled_by(10_000, _ => faults.transmit(room, 0s))
  crashes = List.filled_by(10_000, _ => faults.random_crash(0s))
  expect 4800 < sent.count(copies => copies.is_empty()) < 5200
  expect 900 < sent.count(copies => copies.first() is some(first) and first > latency) < 1100
  expect 1850 < sent.count(copies => copies.size == 2) < 2150
  expect 900 < crashes.count(crash => crash is not none) < 1100
}

test "random faults stop when the calm begins" (seed: Int) {
  var faults = Faults(seed, Rates { loss: 100, delay: 100, duplicate: 100, crash: 100 }, 1h)
  expect faults.transmit(room, 59m) == [] and faults.random_crash(59m) is not none
  expect faults.transmit(room, 1h) == [20ms] and faults.random_crash(1h) is none
}
