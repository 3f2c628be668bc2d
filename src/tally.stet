// Counts what happened in runs, to show that they met the cases that the rules are about.
import ./history { Event, History }

pub table Incident   | label: Str {
  message_sent       | "messages sent"
  message_lost       | "messages lost"
  message_missed     | "messages missed by a node that was down or offline"
  crash              | "crashes"
  crash_before_reply | "crashes of the record between saving and replying"
  accepted           | "submissions accepted"
  conflict           | "submissions turned away as conflicts"
  retry              | "retries answered with the recorded response"
  reuse              | "reuses of a key refused"
  resolution         | "resolutions saved"
}

pub type Tally { counts: Map<Incident, Int> = Map() }

pub fn Tally.new() -> Tally { Tally {} }

pub fn Tally.count(self, incident: Incident) -> Int { @counts.get(incident) else 0 }

pub fn Tally.add(edit self, history: History) {
  var follows_save = false
  for timed in history.events {
    for incident in incidents_in(timed.event, follows_save) { @counts.increment(incident) }
    follows_save = timed.event is :record_saved(_)
  }
}

// The record's reply to a first try comes straight after its save.
fn incidents_in(event: Event, follows_save: Bool) -> List<Incident> {
  match event {
    :sent(message, travel_times) => {
      var found: List<Incident> = [:message_sent]
      if travel_times.is_empty() { found.push(:message_lost) }
      if message is :to_device(_, :receipt(receipt)) and not follows_save {
        found.push(if receipt.response is :key_reused { :reuse } else { :retry })
      }

      found
    }
    :missed(_) => [:message_missed]
    :crashed(:record, crash) if crash.point == :after_save => [:crash, :crash_before_reply]
    :crashed(_, _) => [:crash]
    :record_saved(receipt) if receipt.response is :accepted(_) => [:accepted]
    :record_saved(_) => [:conflict]
    :device_saved(_, :resolved(_, _)) => [:resolution]
    else => []
  }
}
