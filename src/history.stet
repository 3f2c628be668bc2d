// All that happened in a simulated run.
import ./device { Device, Entry, Repeat }
import ./ending { ListedMarks }
import ./faults { Crash, Node }
import ./protocol { Receipt, Reply, Request }
import ./record { Record }

pub type Message = from_device(Text, Request) | to_device(Text, Reply)

pub fn Message.sender(self) -> Node {
  match self {
    :from_device(name, _) => :device(name)
    :to_device(_, _) => :record
  }
}

pub fn Message.receiver(self) -> Node {
  match self {
    :from_device(_, _) => :record
    :to_device(name, _) => :device(name)
  }
}

pub type Event =
  // There's a time for each copy, or none if it's lost.
  | sent(Message, travel_times: List<Duration>)
  | received(Message)
  | missed(Message)  // Its receiver was down or offline.
  | record_saved(Receipt)
  | device_saved(name: Text, Entry)
  // The revision on a device's screen has changed. This is read from the device's memory, so it
  // doesn't depend on what the device saved.
  | showed(name: Text, roll_name: Text, revision: Int)
  | had_nothing_open(name: Text, roll_name: Text)  // It was asked to resolve that roll.
  | had_already_saved(name: Text, Repeat)
  | crashed(Node, Crash)
  | restarted(Node)
  | went_offline(Node, Duration)
  | misbehaved(Node)    // Its next message is one that the script injected.
  | ignored_step(Node)  // The script needed a node that was down.

pub data TimedEvent { at: Duration, event: Event }

// The events in order, and the nodes as they were at the end.
pub data History {
  events: List<TimedEvent>,
  record: Record,
  devices: List<Device>,
  unresolved: List<ListedMarks>,  // What the ending lists as still to resolve.
  lost: List<ListedMarks>,        // What it lists as lost to somebody else's mark.
  unstruck_steps: List<Int>,      // The positions of those whose faults never struck, in order.
  has_gone_quiet: Bool,           // False if the run had to be stopped.
}
