import ./faults { Rates }
import ./script
import ./simulation

test "it counts each kind of incident" {
  story = """
    lose room
    crash record 3s after-save
    submit room 4B ada=absent
    wait 10s
    submit office 4B ada=present
    inject room 1 4B 1 ada=present
    """
  var tally = Tally()
  tally.add(simulation.run(script.parse(story), 0, Rates {}))

  // The room tries four times, and the record replies once. The other two are a round trip each.
  expect tally.count(:message_sent) == 9
  expect Incident.all.all(incident => incident == :message_sent or tally.count(incident) == 1)
}
