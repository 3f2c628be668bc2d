import ./helpers { calm_run }
import ./script

test "it counts each kind of incident" {
  story = """
    lose room
    crash record 3s after-save
    submit room 4B ada=absent
    wait 10s
    submit office 4B ada=present
    inject room 1 4B 1 ada=present
    wait 1s
    resolve office 4B
    resolve office 4B
    """
  var tally = Tally()
  tally.add(calm_run(script.parse(story).steps))

  // The room tries four times, and the record replies once. The other two are a round trip each.
  // The office's first resolve leaves it nothing to send, and its second saves nothing.
  expect tally.count(:message_sent) == 9
  expect Incident.all.all(incident => incident == :message_sent or tally.count(incident) == 1)
}
