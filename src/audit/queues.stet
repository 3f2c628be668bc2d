// The rules for what a device sends: each roll's submissions go one at a time, in order and as they
// were saved, and each gets its true answer.
part of audit

type Queues {
  // By device and then roll, and not by View, so that a restart finds one device's queues without
  // searching everybody's.
  unanswered: Map<Text, Map<Text, Deque<Placed>>> = Map(),
  unheld: Map<RequestKey, Placed> = Map(),  // With the revisions that they have to carry.
  answered: Set<RequestKey> = Set(),
  own_accepted: Map<View, Int> = Map(),  // The latest revision that the device's own work made.
  due: Deque<Submission> = Deque(),  // What has to be sent next, before anything else happens.
  is_injecting: Bool = false,  // The next submission that's sent is the script's, not a device's.
}

fn Queues.check_entered(
  edit self,
  position: Int,
  view: View,
  entered: Entered,
  edit found: Findings,
) {
  placed = Placed { submission: entered.submission, position }
  found.demand(entered.behind == @queue(view).last()?.submission.key, :wrongly_held)
  if entered.behind is none { @unheld[entered.submission.key] = placed }
  @queue(view).push_back(placed)
}

fn Queues.note_injection(edit self) { @is_injecting = true }

fn Queues.check_sent(edit self, name: Str, submission: Submission, edit found: Findings) {
  if replace(edit @is_injecting, false) { return }
  found.demand(@has_made(name, submission), :sent_unsaved)
  if @queue(view_of(name, submission)).first() is some(first) {
    found.demand(submission.key.number <= first.submission.key.number, :out_of_turn)
  }
}

fn Queues.check_answer(
  edit self,
  view: View,
  receipt: Receipt,
  record: RecordModel,
  edit found: Findings,
) {
  found.demand(@has_made(view.device, receipt.submission), :answered_early)
  found.demand(not @answered.has(receipt.submission.key), :answered_twice)
  found.demand(record.true_answer(receipt.submission) == receipt.response, :wrong_answer)
  @answered.add(receipt.submission.key)
  if receipt.response is :accepted(roll) { @own_accepted[view] = roll.revision }
}

fn Queues.check_release(edit self, view: View, released: Submission?, edit found: Findings) {
  next = @release_next(view)
  found.demand(released == next, :wrongly_released)
  if next is some(submission) { @due.push_back(submission) }
}

fn Queues.release_next(edit self, view: View) -> Submission? {
  edit queue = @queue(view)
  queue.pop_front()
  Placed { submission: held, position } = try queue.first()
  seen_revision = max(held.seen_revision, @own_accepted.get(view) else 0)
  submission = Submission { ..held, seen_revision }
  @unheld[held.key] = Placed { submission, position }
  submission
}

fn Queues.note_restart(edit self, name: Str) { @due = Deque.of(@being_sent_by(name)) }

// In the order of their keys.
fn Queues.being_sent_by(self, name: Str) -> List<Submission> {
  queues = @unanswered.get(name) else return []
  keys = queues.filter_map((_, queue) => queue.first()?.submission.key)
  keys.sorted_by(key => key.number).filter_map(key => @unheld.get(key)?.submission)
}

// Only its own crash, just after the save that released it, excuses a device from sending one.
fn Queues.check_due(edit self, event: Event, edit found: Findings) {
  next = @due.pop_front() else return
  is_excused = event is :crashed(:device(name), crash)
    and name == next.key.device
    and crash.point == :after_save
  is_sent = event is :sent(:from_device(_, :submit(sent)), _) and sent == next
  found.demand(is_sent or is_excused, :not_sent_at_once)
}

fn Queues.check_nothing_is_due(self, edit found: Findings) {
  found.demand(@due.is_empty(), :not_sent_at_once)
}

fn Queues.check_final(self, devices: Map<Text, Device>, record: RecordModel, edit found: Findings) {
  for key, made in @unheld {
    match devices.get(key.device)?.responses.get(key) {
      some(shown) => found.demand(record.true_answer(made.submission) == shown, :wrong_answer)
      none => found.demand(false, :unanswered)
    }
  }
}

fn Queues.has_made(self, name: Str, submission: Submission) -> Bool {
  submission.key.device == name and @unheld.get(submission.key)?.submission == submission
}

fn Queues.queue(edit self, view: View) -> edit Deque<Placed> {
  @unanswered.get_or_insert(view.device, Map()).get_or_insert(view.roll_name, Deque())
}
