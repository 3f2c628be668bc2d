// Decides what goes wrong in a simulation: first whatever a script has planned, and then whatever
// chance brings. All times are measured from the start of the run.
import random
import ./machines { CrashPoint }

// How long a message takes if nothing happens to it.
pub const latency = 20ms

pub type Node = record | device(Text)

pub Node is Shown {
  fn text(self) -> Text {
    match self {
      :record => "record"
      :device(name) => name
    }
  }
}

pub type Percent = Int where 0 <= it <= 100

// The chances of each fault: for each message, and for a crash, for each input that a node handles.
pub data Rates { loss: Percent = 0, delay: Percent = 0, duplicate: Percent = 0, crash: Percent = 0 }

// What happens to one message. With `duplicate`, it arrives on time, and then again this much
// later. Scripts and options call that `repeat`, but in the code a repeat is a second press of
// Submit.
pub type Mishap = lose | delay(Duration) | duplicate(Duration)

// With no point, the crash comes between two of the node's inputs.
pub data Crash { point: CrashPoint?, downtime: Duration }

// The crash, if any, that hangs over a node as it handles one input.
pub type Threat = planned(Crash) | random(Crash) | safe

pub fn Threat.crash(self) -> Crash? {
  match self {
    :planned(crash) | :random(crash) => crash
    :safe => none
  }
}

// A fault that's waiting to strike, and the position of the step that planned it.
data Planned<F> { fault: F, position: Int }

pub type Faults {
  rng: random.Rng,
  rates: Rates,
  calm_from: Duration,  // Random faults stop then, so that every run ends, even at 100% loss.
  planned_mishaps: Map<Node, Deque<Planned<Mishap>>> = Map(),  // Each waits for a message.
  planned_crashes: Map<Node, Deque<Planned<Crash>>> = Map(),  // Each waits for a save.
  offline_until: Map<Node, Duration> = Map(),
}

pub fn Faults.new(seed: Int, rates: Rates, calm_from: Duration) -> Faults {
  Faults { rng: random.new(seed), rates, calm_from }
}

// The mishap strikes the sender's next message that has none planned yet.
pub fn Faults.plan_mishap(edit self, sender: Node, mishap: Mishap, position: Int) {
  @planned_mishaps.get_or_insert(sender, Deque()).push_back(Planned { fault: mishap, position })
}

// The crash strikes the node's next save that has none planned yet.
pub fn Faults.plan_crash(edit self, node: Node, crash: Crash, position: Int) {
  @planned_crashes.get_or_insert(node, Deque()).push_back(Planned { fault: crash, position })
}

// Returns the positions of the steps whose faults haven't struck, in order.
pub fn Faults.still_waiting(self) -> List<Int> {
  (positions(@planned_mishaps) + positions(@planned_crashes)).sorted()
}

fn positions<F>(queues: Map<Node, Deque<Planned<F>>>) -> List<Int> {
  var found = List<Int>()
  for _, queue in queues { found.append(queue.map(planned => planned.position)) }
  found
}

pub fn Faults.disconnect(edit self, node: Node, until: Duration) {
  edit offline_until = @offline_until.get_or_insert(node, until)
  offline_until = max(offline_until, until)
}

pub fn Faults.is_offline(self, node: Node, now: Duration) -> Bool {
  @offline_until.get(node) is some(until) and now < until
}

// Returns how long each copy of a message takes to arrive. There are none if it's lost.
pub fn Faults.transmit(edit self, sender: Node, now: Duration) -> List<Duration> {
  if @is_offline(sender, now) { return [] }
  if edit @planned_mishaps.get(sender) is some(planned) and planned.pop_front() is some(mishap) {
    return match mishap.fault {
      :lose => []
      :delay(extra) => [latency + extra]
      :duplicate(gap) => [latency, latency + gap]
    }
  }

  if @strikes(@rates.loss, now) { return [] }
  first = if @strikes(@rates.delay, now) { latency + random_span(edit @rng) } else { latency }
  if @strikes(@rates.duplicate, now) { [first, first + random_span(edit @rng)] } else { [first] }
}

// A planned crash is the threat to each of the node's inputs, until `use_planned_crash` is called.
pub fn Faults.threat_to(edit self, node: Node, now: Duration) -> Threat {
  if @planned_crashes.get(node)?.first() is some(next) { return :planned(next.fault) }
  if @random_crash(now) is some(crash) { :random(crash) } else { :safe }
}

pub fn Faults.use_planned_crash(edit self, node: Node) { _ = @planned_crashes[node].pop_front() }

pub fn Faults.random_crash(edit self, now: Duration) -> Crash? {
  if not @strikes(@rates.crash, now) { return none }
  points: [CrashPoint?; 3] = [:before_save, :after_save, none]
  Crash { point: points[@rng.below(points.size)], downtime: random_span(edit @rng) }
}

fn Faults.strikes(edit self, rate: Percent, now: Duration) -> Bool {
  now < @calm_from and @rng.below(100) < rate
}

// Up to two minutes. Short spans make messages race, and long ones let other work overtake them.
pub fn random_span(edit rng: random.Rng) -> Duration {
  limits_in_ms = [50, 2_000, 15_000, 120_000]
  limit = limits_in_ms[rng.below(limits_in_ms.size)]
  Duration.from_ms(rng.between(1, limit))
}
