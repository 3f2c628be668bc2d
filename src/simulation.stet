// Runs the nodes through a script, on a simulated network and clock. The same script, seed and
// rates always give the same run.
import ./device { Timer }
import ./ending
import ./faults { Crash, Faults, Mishap, Node, Rates, Threat }
import ./history { Event, History, Message, TimedEvent }
import ./machines { DeviceInput, DeviceMachine, RecordMachine }
import ./protocol { Marks, Request, Submission }

// Random faults go on for this long after the script's end.
const rough_tail = 10m

pub type Step =
  | submit(device: Text, roll_name: Text, Marks)
  | resolve(device: Text, roll_name: Text)
  | look(device: Text, roll_name: Text)
  | inject(Submission)  // The key's device sends it once, outside its rules, as a faulty one might.
  | mishap(sender: Node, Mishap)
  | offline(Node, Duration)
  | crash(Node, Crash)
  | wait(Duration)

// Goes on after the last step, until no message is on its way and no device has anything to retry.
pub fn run(steps: [Step], seed: Int, rates: Rates) -> History {
  run_until(time_to_go_quiet(steps), steps, seed, rates)
}

// Nodes that are still busy by then never will go quiet, and the run has to stop for the audit to
// say so. At worst, each planned fault strikes after the last has ended, and costs a retry as well.
fn time_to_go_quiet(steps: [Step]) -> Duration {
  var total = rough_tail + 1h
  for step in steps {
    total += match step {
      :wait(span) => span
      :mishap(_, :delay(span) | :duplicate(span)) | :offline(_, span) => span + device.longest_wait
      :mishap(_, :lose) => device.longest_wait
      :crash(_, crash) => crash.downtime + device.longest_wait
      // Each may hold up the next for a round trip.
      :submit(_, _, _) | :resolve(_, _) => faults.latency * 2
      :look(_, _) | :inject(_) => 0s
    }
  }

  total
}

fn run_until(deadline: Duration, steps: [Step], seed: Int, rates: Rates) -> History {
  var script_length = 0s
  for step in steps {
    if step is :wait(span) { script_length += span }
  }

  var world = World { faults: Faults(seed, rates, script_length + rough_tail) }
  for position, step in steps { world.follow(position, step) }
  world.advance_to(deadline)
  devices = world.devices.map((_, machine) => machine.device)
  History {
    unresolved: ending.still_to_resolve(devices, world.record.record),
    lost: ending.lost_marks(devices, world.record.record),
    unstruck_steps: world.faults.still_waiting(),
    record: world.record.record,
    devices,
    has_gone_quiet: world.agenda.is_empty(),
    events: take world.events,
  }
}

type Task = deliver(Message) | fire(device: Text, Timer) | restart(Node)

// `order` breaks ties, so that tasks that are due together happen in the order they were added.
data Appointment { at: Duration, order: Int, task: Task }

fn is_sooner(a: Appointment, b: Appointment) -> Bool { (a.at, a.order) < (b.at, b.order) }

type World {
  faults: Faults,
  now: Duration = 0s,
  agenda: Heap<Appointment> = Heap(),
  appointments_made: Int = 0,
  record: RecordMachine = RecordMachine(),
  devices: Map<Text, DeviceMachine> = Map(),   // Each is added when it's first used.
  screens: Map<Text, Map<Text, Int>> = Map(),  // What each device last showed of each roll.
  down: Set<Node> = Set(),
  events: List<TimedEvent> = [],
}

fn World.follow(edit self, position: Int, step: Step) {
  @advance_to(@now)  // The last step may have crashed a node that restarts at once.
  if needed_node(step) is some(node) and @down.has(node) {
    @log(:ignored_step(node))
    return
  }

  match step {
    :submit(name, roll_name, marks) => @run_device(name, :submit(roll_name, marks))
    :resolve(name, roll_name) => @run_device(name, :resolve(roll_name))
    :look(name, roll_name) => @run_device(name, :look(roll_name))
    :inject(submission) => {
      @log(:misbehaved(:device(submission.key.device)))
      @send(:from_device(submission.key.device, :submit(submission)))
    }
    :mishap(sender, mishap) => @faults.plan_mishap(sender, mishap, position)
    :offline(node, span) => {
      @faults.disconnect(node, @now + span)
      @log(:went_offline(node, span))
    }
    :crash(node, crash) if crash.point is none => @crash_now(node, crash.downtime)
    :crash(node, crash) => @faults.plan_crash(node, crash, position)
    :wait(span) => @advance_to(@now + span)
  }
}

// Returns the node that has to be running for the step to happen.
fn needed_node(step: Step) -> Node? {
  match step {
    :submit(name, _, _) | :resolve(name, _) | :look(name, _) => :device(name)
    :inject(submission) => :device(submission.key.device)
    :crash(node, crash) if crash.point is none => node
    :crash(_, _) | :mishap(_, _) | :offline(_, _) | :wait(_) => none
  }
}

fn World.advance_to(edit self, time: Duration) {
  while @agenda.peek() is some(next) and next.at <= time { @do_next() }
  @now = time
}

fn World.do_next(edit self) {
  next = @agenda.pop(is_sooner) else panic("the agenda is empty")
  @now = next.at
  match next.task {
    :deliver(message) => @deliver(message)
    :fire(name, timer) => @run_device(name, :timer(timer))
    :restart(node) => {
      _ = @down.swap_remove(node)
      @log(:restarted(node))
      if node is :device(name) { @run_device(name, :resume) }
    }
  }
}

fn World.send(edit self, message: Message) {
  travel_times = @faults.transmit(message.sender(), @now)
  for time in travel_times { @schedule(time, :deliver(message)) }
  @log(:sent(message, travel_times))
}

fn World.deliver(edit self, message: Message) {
  receiver = message.receiver()
  if @down.has(receiver) or @faults.is_offline(receiver, @now) {
    @log(:missed(message))
    return
  }

  @log(:received(message))
  match message {
    :from_device(name, request) => @run_record(name, request)
    :to_device(name, reply) => {
      @run_device(name, :reply(reply))
      @watch(name, reply.roll_name())
    }
  }
}

fn World.run_record(edit self, asker: Str, request: Request) {
  threat = @faults.threat_to(:record, @now)
  progress = @record.receive(request, threat.crash()?.point)
  for action in progress.done {
    match action {
      :save(receipt) => @log(:record_saved(receipt))
      :reply(reply) => @send(:to_device(asker, reply))
    }
  }

  @carry_out_threat(:record, threat, progress.has_crashed)
}

fn World.run_device(edit self, name: Str, input: DeviceInput) {
  threat = @faults.threat_to(:device(name), @now)
  progress = @machine_of(name).receive(input, threat.crash()?.point)
  for action in progress.done {
    match action {
      :save(entry) => @log(:device_saved(name, entry))
      :send(request) => @send(:from_device(name, request))
      :set_timer(timer) => @schedule(timer.wait, :fire(name, timer))
      :say_nothing_is_open(roll_name) => @log(:had_nothing_open(name, roll_name))
      :say_already_saved(repeat) => @log(:had_already_saved(name, repeat))
    }
  }

  @carry_out_threat(:device(name), threat, progress.has_crashed)
}

// If the node saved nothing, a planned crash goes on waiting and leaves this input to chance, but a
// random one strikes now.
fn World.carry_out_threat(edit self, node: Node, threat: Threat, was_interrupted: Bool) {
  match threat {
    :planned(crash) if was_interrupted => {
      @faults.use_planned_crash(node)
      @take_down(node, crash)
    }
    :planned(_) => if @faults.random_crash(@now) is some(crash) { @crash_now(node, crash.downtime) }
    :random(crash) if was_interrupted => @take_down(node, crash)
    :random(crash) => @crash_now(node, crash.downtime)
    :safe => {}
  }
}

fn World.crash_now(edit self, node: Node, downtime: Duration) {
  match node {
    :record => @record.restart()
    :device(name) => @machine_of(name).restart()
  }

  @take_down(node, Crash { point: none, downtime })
}

// The machine has already lost its memory. This drops its timers, and keeps it off for a while.
fn World.take_down(edit self, node: Node, crash: Crash) {
  if node is :device(name) {
    @agenda.retain(due => not (due.task is :fire(owner, _) and owner == name), is_sooner)
  }

  @down.add(node)
  @schedule(crash.downtime, :restart(node))
  @log(:crashed(node, crash))
  if node is :device(name) and @screens.get(name) is some(screen) {
    for roll_name in screen.keys() { @watch(name, roll_name) }
  }
}

// Logs the revision that the device is showing, if that has changed.
fn World.watch(edit self, name: Str, roll_name: Str) {
  revision = @machine_of(name).device.rolls.get(roll_name)?.revision else 0
  edit shown = @screens.get_or_insert(name, Map()).get_or_insert(roll_name, 0)
  if replace(edit shown, revision) != revision { @log(:showed(name, roll_name, revision)) }
}

fn World.machine_of(edit self, name: Str) -> edit DeviceMachine {
  @devices.get_or_insert_by(name, () => DeviceMachine(name))
}

fn World.schedule(edit self, after: Duration, take task: Task) {
  @appointments_made += 1
  @agenda.push(Appointment { at: @now + after, order: @appointments_made, task }, is_sooner)
}

fn World.log(edit self, take event: Event) { @events.push(TimedEvent { at: @now, event }) }
