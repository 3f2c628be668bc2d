import ./audit
import ./faults { Rates }

test "every rule holds on any day, at any rates" (seed: Int, rates: Rates) {
  expect audit.violations(simulation.run(generate(seed), seed, rates)) == []
}

test "a seed always gives the same run, and the next seed another" {
  rates = Rates { loss: 20, delay: 20, duplicate: 20, crash: 5 }
  first = simulation.run(generate(7), 7, rates)
  expect simulation.run(generate(7), 7, rates) == first
  expect simulation.run(generate(7), 8, rates) != first
  expect generate(8) != generate(7)
}
