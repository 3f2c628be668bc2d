import ./audit
import ./device { Entered }
import ./helpers { calm_run, marks, roll, submission }
import ./machines { CrashPoint }
import ./protocol { RequestKey, Response, Roll }

const room = Node.device("room")
const take_roll = Step.submit("room", "4B", marks("-ada +ben"))
const accepted = Response.accepted(roll(1, "-ada +ben"))

fn response(history: History, name: Str, number: Int) -> Response? {
  device = try history.devices.first_where(device => device.name == name)
  device.responses.get(RequestKey { device: name, number })
}

fn times_sent(history: History, sender: Node) -> List<Duration> {
  history.events.filter_map(timed => {
    if timed.event is :sent(message, _) and message.sender() == sender { timed.at } else { none }
  })
}

test "with no faults, one round trip answers a submission" {
  history = calm_run([take_roll])
  expect response(history, "room", 1) == accepted
  expect times_sent(history, room) == [0s] and times_sent(history, :record) == [20ms]
}

test "whatever single fault strikes, the roll is recorded once and the sender learns it" {
  node = each(room, Node.record)
  fault = each(
    Step.mishap(node, :lose),
    :mishap(node, :delay(1m)),
    :mishap(node, :duplicate(1m)),
    :offline(node, 1m),
    :crash(node, Crash { point: :after_save, downtime: 1m }),
  )
  history = calm_run([fault, take_roll])
  expect response(history, "room", 1) == accepted
  expect history.record.roll("4B") == roll(1, "-ada +ben")
  expect history.events.count(timed => timed.event is :record_saved(_)) == 1
}

test "a device retries until the record is back" {
  crash = Crash { point: each(CrashPoint.before_save, :after_save), downtime: 10s }
  history = calm_run([:crash(:record, crash), take_roll])
  expect times_sent(history, room) == [0s, 1s, 3s, 7s, 15s]
  expect times_sent(history, :record) == [15s + 20ms]
  expect response(history, "room", 1) == accepted
}

test "a device's crash drops its timers, and its restart begins the retries again" {
  crash = Step.crash(room, Crash { point: none, downtime: 500ms })
  history = calm_run([:offline(:record, 6s), take_roll, :wait(2s), crash])
  expect times_sent(history, room) == [0s, 1s, 2500ms, 3500ms, 5500ms, 9500ms]
}

test "each change of the revision on a device's screen is logged, and a crash makes none" {
  crash = Step.crash(room, Crash { point: each(none, CrashPoint.after_save), downtime: 1s })
  history =
    calm_run([take_roll, :wait(1s), :look("room", "4B"), :wait(1s), crash, :wait(2s), take_roll])
  expect history.events.map(timed => timed.event).filter(event => event is :showed(_, _, _))
    == [:showed("room", "4B", 1), :showed("room", "4B", 2)]
}

test "a device that lost a roll in a crash would be seen going back" {
  var world = World { faults: Faults(0, Rates {}, 0s) }
  world.screens["room"] = Map.of_pairs([("4B", 1)])  // The device itself knows nothing of it.
  world.follow(0, :crash(room, Crash {
    point: each(none, CrashPoint.before_save, :after_save),
    downtime: 1s,
  }))

  world.follow(1, take_roll)
  expect world.events.any(timed => timed.event == :showed("room", "4B", 0))
}

test "a device that's down takes no submission" {
  history = calm_run([:crash(room, Crash { point: none, downtime: 1s }), take_roll])
  expect history.events.any(timed => timed.event == :ignored_step(room))
  expect history.record.receipts.is_empty()
}

test "a device that restarts at once takes the next submission" {
  history = calm_run([:crash(room, Crash { point: none, downtime: 0s }), take_roll])
  expect response(history, "room", 1) == accepted
}

test "a planned crash waits for a save" {
  crash = Step.crash(:record, Crash { point: :after_save, downtime: 1s })
  history = calm_run([crash, :look("room", "4B"), :wait(5s), take_roll])
  crashes = history.events.filter(timed => timed.event is :crashed(_, _))
  expect crashes.map(timed => timed.at) == [5s + 20ms]
}

test "a node that a planned crash is waiting for still crashes at random" {
  crash = Step.crash(:record, Crash { point: :after_save, downtime: 1s })
  history = run([crash, :look("room", "4B")], 0, Rates { crash: 100 })
  expect history.events.any(timed => timed.event is :crashed(:record, _))
}

test "of devices that submit from one revision at once, just one is accepted" (seed: Int) {
  names = ["room", "desk", "nurse"]
  steps = names.map(name => Step.submit(name, "4B", marks("+{name}")))
  history = run(steps, seed, Rates { loss: 30, delay: 50, duplicate: 30 })
  [winner] = names.filter(name => response(history, name, 1) is some(:accepted(_))) else {
    panic("there isn't exactly one winner")
  }

  official = roll(1, "+{winner}")
  expect history.record.roll("4B") == official
  expect names.all(name => name == winner or response(history, name, 1) == :conflict(official))
}

test "a teacher's correction of her own roll is what's recorded" {
  history = calm_run([take_roll, :submit("room", "4B", marks("+ada"))])
  expect history.record.roll("4B") == roll(2, "+ada +ben@1")
}

test "a mark that's changed and changed back ends as the teacher left it" {
  presses = ["-ada", "+ada", "-ada", "-ada"].map(text => Step.submit("room", "4B", marks(text)))
  expect calm_run(presses).record.roll("4B") == roll(3, "-ada")

  turned_away = calm_run([Step.submit("desk", "4B", marks("+ben"))] + presses)
  expect turned_away.unresolved.map(line => line.marks) == [marks("-ada")]
}

test "a mark that's entered again doesn't lose to one that the teacher has seen since" {
  history = calm_run([
    :mishap(room, :lose),
    take_roll,
    :submit("desk", "4B", marks("+ada")),
    :look("room", "4B"),
    :wait(500ms),
    take_roll,
    take_roll,
  ])
  expect history.record.roll("4B") == roll(2, "-ada +ben")
}

test "a submission whose key was taken by other contents is reported as failed" {
  history = calm_run([:inject(submission("room", 1, 0, "+cy")), take_roll])
  expect response(history, "room", 1) == :key_reused
  expect history.record.roll("4B") == roll(1, "+cy")
}

test "a run ends even if every message is lost at first" {
  history = run([take_roll], 0, Rates { loss: 100 })
  expect response(history, "room", 1) == accepted
  expect times_sent(history, :record) == [10m + 1s + 20ms]
}

test "a run that's still busy at its deadline is stopped" {
  history = run_until(5s, [:offline(:record, 1m), take_roll], 0, Rates {})
  expect not history.has_gone_quiet and times_sent(history, room) == [0s, 1s, 3s]
}

test "a mark isn't lost while a later one for the pupil is unanswered" {
  beaten: List<Step> = [
    :submit("desk", "4B", marks("+ada")),
    take_roll,
    :wait(1s),
    :offline(:record, 1m),
  ]
  (first, held) = (each("-ada", "+cy"), each("-ada -ben", "-cy"))
  later = [first, held].map(text => Step.submit("room", "4B", marks(text)))
  lost = run_until(5s, beaten + later, 0, Rates {}).lost.map(line => line.marks)
  expect lost == if first == "+cy" and held == "-cy" { [marks("-ada")] } else { [] }
}

test "a long chain of planned faults is given time to go quiet" {
  fault = each(
    Step.mishap(room, :lose),
    :mishap(:record, :lose),
    :crash(:record, Crash { point: :before_save, downtime: 61s }),
  )
  history = calm_run(List.filled(500, fault) + [take_roll])
  expect history.has_gone_quiet and response(history, "room", 1) == accepted
}

// Generated scripts have few names and short times, so that their steps run into each other.
type Actor = room | desk
type Small = Int where 0 <= it <= 2

table Span | length: Duration {
  instant  | 0s
  one_way  | 20ms
  second   | 1s
  minute   | 1m
}

type Move =
  | submit(Actor, is_present: Bool)
  | submit_elsewhere(Actor)  // To a second roll.
  | resolve(Actor)
  | look(Actor)
  | inject(Actor, number: Small, revision: Small, is_present: Bool)
  | lose(Actor?)
  | delay(Actor?, Span)
  | duplicate(Actor?, Span)
  | offline(Actor?, Span)
  | crash(Actor?, CrashPoint?, Span)
  | wait(Span)

fn node_of(actor: Actor?) -> Node {
  if actor is some(who) { :device(who.name) } else { :record }
}

fn mark_ada(is_present: Bool) -> Str {
  if is_present { "+ada" } else { "-ada" }
}

fn step_of(move: Move) -> Step {
  match move {
    :submit(actor, is_present) => :submit(actor.name, "4B", marks(mark_ada(is_present)))
    :submit_elsewhere(actor) => :submit(actor.name, "5C", marks("+ada"))
    :resolve(actor) => :resolve(actor.name, "4B")
    :look(actor) => :look(actor.name, "4B")
    :inject(actor, number, revision, is_present) => {
      :inject(submission(actor.name, number, revision, mark_ada(is_present)))
    }
    :lose(actor) => :mishap(node_of(actor), :lose)
    :delay(actor, span) => :mishap(node_of(actor), :delay(span.length))
    :duplicate(actor, span) => :mishap(node_of(actor), :duplicate(span.length))
    :offline(actor, span) => :offline(node_of(actor), span.length)
    :crash(actor, point, span) => :crash(node_of(actor), Crash { point, downtime: span.length })
    :wait(span) => :wait(span.length)
  }
}

test "every rule holds for any script" (moves: List<Move>, seed: Int, rates: Rates?) {
  expect audit.violations(run(moves.map(step_of), seed, rates else Rates {})) == []
}

// Submissions overlap in some of their pupils, so that a resolve both keeps marks and leaves them
// out.
table Pupils | text: Str {
  ada        | "-ada"
  ben        | "+ben"
  ada_ben    | "+ada -ben"
  ben_cy     | "+ben -cy"
  everyone   | "-ada -ben +cy"
}

// Each device enters some marks and resolves, with anything else in between.
data Round { room: Pupils, desk: Pupils, nurse: Pupils?, meanwhile: Move, pause: Span }

fn steps_of(round: Round) -> List<Step> {
  var steps: List<Step> = [
    :submit("room", "4B", marks(round.room.text)),
    :resolve("desk", "4B"),
    :submit("desk", "4B", marks(round.desk.text)),
    step_of(round.meanwhile),
    :resolve("room", "4B"),
    :wait(round.pause.length),
    :resolve("nurse", "4B"),
  ]
  if round.nurse is some(pupils) { steps.push(:submit("nurse", "4B", marks(pupils.text))) }
  steps
}

test "every rule holds as devices race to submit and resolve" (
  rounds: List<Round>,
  seed: Int,
  rates: Rates?,
) {
  set_time_limit(120s)
  expect audit.violations(run(rounds.flat_map(steps_of), seed, rates else Rates {})) == []
}

test "if each device in turn keeps resolving, nothing is left to resolve" (rounds: [Round; 4]) {
  var steps = rounds.flat_map(steps_of)
  for name in ["room", "desk", "nurse"] {
    // Each round's fault may spoil one try, and one more may be turned away to bring the roll.
    for _ in 0..rounds.size + 2 { steps.extend([:wait(1h), :resolve(name, "4B")]) }
  }

  expect calm_run(steps).unresolved == []
}

test "pressing each Submit twice only adds the lines that say so" (rounds: [Round; 4]) {
  // After a crash that loses the first press, the second isn't a repeat.
  once = rounds.flat_map(steps_of)
    .filter(step => not (step is :crash(:device(_), crash) and crash.point == :before_save))
  twice = once.flat_map(step => List.filled(if step is :submit(_, _, _) { 2 } else { 1 }, step))
  expect deeds(calm_run(twice)) == deeds(calm_run(once))
}

fn deeds(history: History) -> List<TimedEvent> {
  history.events.filter(timed => timed.event is not :had_already_saved(_, _) | :ignored_step(_))
}

// Gives each device a roll of its own, and leaves its keys to it.
fn kept_apart(step: Step) -> Step? {
  match step {
    :submit(name, _, entered) => :submit(name, name, entered)
    :resolve(name, _) => :resolve(name, name)
    :look(name, _) => :look(name, name)
    :inject(_) => none
    else => step
  }
}

test "left alone, a device has all that it saves accepted, in order" (
  moves: List<Move>,
  seed: Int,
  rates: Rates?,
) {
  history = run(moves.map(step_of).filter_map(kept_apart), seed, rates else Rates {})
  var latest = Map<Text, Roll>()
  for timed in history.events {
    if timed.event is :device_saved(name, :submitted(Entered { submission: entered, .. })) {
      edit expected = latest.get_or_insert(name, Roll {})
      expected = roll(expected.revision + 1, mark_ada(entered.marks["ada"] == :present))
      expect response(history, name, entered.key.number) == :accepted(expected)
    }
  }

  expect history.record.rolls == latest
}

test "a crashed node is down for just its downtime" (moves: List<Move>, seed: Int, rates: Rates?) {
  var back_at = Map<Node, Duration>()  // For each node that's down.
  for timed in run(moves.map(step_of), seed, rates else Rates {}).events {
    match timed.event {
      :crashed(node, crash) => back_at[node] = timed.at + crash.downtime
      :restarted(node) => { expect back_at.swap_remove(node) == timed.at }
      :ignored_step(node) => { expect back_at.get(node) is some(end) and timed.at < end }
      :sent(message, _) => { expect not back_at.has(message.sender()) }
      :received(message) => { expect not back_at.has(message.receiver()) }
      else => {}
    }
  }

  expect back_at.is_empty()
}

// Returns the node that's given an input by this event, if there is one.
fn prompted_node(event: Event) -> Node? {
  match event {
    :received(message) => message.receiver()
    :had_nothing_open(name, _) | :had_already_saved(name, _) => :device(name)
    :restarted(:device(name)) | :sent(:from_device(name, :look(_)), _) => :device(name)
    else => none
  }
}

test "at 100%, every input ends in a crash, whatever is planned" (moves: List<Move>, seed: Int) {
  events = run(moves.map(step_of), seed, Rates { crash: 100 }).events
  for position, timed in events {
    if timed.at < rough_tail and prompted_node(timed.event) is some(node) {
      outcome = events[position + 1..].first_where(
        later => later.event is not :record_saved(_) | :device_saved(_, _) | :sent(_, _)
      )
      expect outcome?.event is some(:crashed(victim, _)) and victim == node
    }
  }
}
