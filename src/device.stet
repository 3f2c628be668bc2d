// The rules of a device, in a classroom or in the office. Like the record node, it returns a list
// of actions, which its host carries out in order, and a crash may cut that short.
part device_terms

import ./backlog { Backlog, is_last_naming, is_last_with }
import ./order { is_kept, is_orderly }
import ./protocol { Mark, Marks, Receipt, Reply, Request, RequestKey, Response, Roll, Submission }
import ./resolving { Sifted, left_out_mark, standing_mark }

const first_wait = 1s
pub const longest_wait = 30s

// A line of the device's journal.
pub type Entry =
  | submitted(Entered)
  // One entry has both an answer and the submission that was held for it, as that's to be sent, so
  // no crash can keep one of them and lose the other.
  | answered(Receipt, released: Submission?)
  | saw(roll_name: Text, Roll)
  // Likewise, one entry both closes a roll's open submissions and enters what stands of them.
  | resolved(Resolution, remainder: Entered?)

pub data Resolution { roll_name: Text, closed: List<RequestKey>, left_out: Marks }

// A new submission, from a `submit` or a `resolve`, and the one that it's held behind, if any. It
// has the revision that the device was showing.
pub data Entered { submission: Submission, behind: RequestKey? }

pub fn Entry.entered(self) -> read Entered? {
  if self is :submitted(entered) | :resolved(_, some(entered)) { entered } else { none }
}

// Returns the submission that may be sent once this entry is saved.
pub fn Entry.ready(self) -> Submission? {
  if self is :answered(_, released) { return released }
  entered = try @entered()
  if entered.behind is none { entered.submission } else { none }
}

// When the wait is over, the host passes this to `Device.retry`. A crash loses it.
pub data Timer { key: RequestKey, wait: Duration }

// Marks that were submitted again, and the key that they're already saved under.
pub data Repeat { roll_name: Text, marks: Marks, key: RequestKey }

pub type Action =
  | save(Entry)
  | send(Request)
  | set_timer(Timer)
  | say_nothing_is_open(roll_name: Text)
  | say_already_saved(Repeat)

pub fn Action.saved(self) -> Entry? {
  if self is :save(entry) { entry } else { none }
}

// The device's user can see all of this.
pub type Device {
  pub readonly name: Text,
  // The submissions that are being sent or have been answered. A held one is only in its queue.
  pub readonly unheld: Map<RequestKey, Submission> = Map(),
  pub readonly responses: Map<RequestKey, Response> = Map(),
  pub readonly rolls: Map<Text, Roll> = Map(),  // The newest revision that it has seen of each.
  // Each roll's unanswered submissions, as they were entered. All but the first are held.
  pub readonly queues: Map<Text, Backlog> = Map(),
  // Each roll's submissions that were turned away and aren't resolved yet, oldest first.
  pub readonly open: Map<Text, List<RequestKey>> = Map(),
  last_number: Int = 0,
}
  claim every key, _ in @unheld { key.number <= @last_number }
  claim every key, made in @unheld { made.key == key }
  claim every name: Text {
    every entered in @queue(name) { entered.key.number <= @last_number }
  }
  claim every _, keys in @open { keys.size > 0 }

pub fn Device.new(name: Str) -> Device { Device { name } }

// Submits marks on top of the roll that the device is showing. They're held if an earlier
// submission for that roll is unanswered, since the two would otherwise race. A repeat isn't
// entered again.
pub fn Device.submit(edit self, roll_name: Str, marks: Marks) -> List<Action> {
  proved require is_orderly(self)
  claim if is_repeat(old self, roll_name, marks) {
    only_names_key(result, self, roll_name, marks) and identical(self, old self)
  } else {
    result is [:save(entry), ..]
      and is_right_entry(entry, old self, roll_name, marks)
      and is_entered(entry, old self, self)
      and saves_then_sends(result, entry)
  }

  claim only_learns(old self, self)
  claim is_orderly(self)

  if @repeated_key(roll_name, marks) is some(key) {
    return [:say_already_saved(Repeat { roll_name, marks, key })]
  }

  @commit(:submitted(@next_submission(roll_name, marks)))
}

// Closes the roll's open submissions, and submits what still stands of them.
pub fn Device.resolve(edit self, roll_name: Str) -> List<Action> {
  proved require is_orderly(self)
  claim if (old self).open_keys(roll_name).is_empty() {
    result is [:say_nothing_is_open(_)] and identical(self, old self)
  } else {
    result is [:save(entry), ..]
      and is_right_resolution(entry, old self, roll_name)
      and is_entered(entry, old self, self)
      and saves_then_sends(result, entry)
  }

  claim only_learns(old self, self)
  claim is_orderly(self)

  closed = @open.get(roll_name) else return [:say_nothing_is_open(roll_name)]
  Sifted { standing, left_out } = resolving.sift(self, roll_name, @roll(roll_name))
  remainder: Entered? = if standing.is_empty() {
    none
  } else {
    @next_submission(roll_name, standing)
  }

  @commit(:resolved(Resolution { roll_name, closed, left_out }, remainder))
}

// A conflict is kept for the user to see, along with the newer roll. Only the user can decide to
// submit again.
pub fn Device.receive(edit self, reply: Reply) -> List<Action> {
  proved require is_orderly(self)
  claim takes_in(reply, old self, self)

  // Whatever it learns, it saves, and it does nothing else but send what that releases.
  claim match result {
    [] => identical(self, old self)
    [:save(entry), ..] => {
      entry is :answered(_, _) | :saw(_, _)
        and is_entered(entry, old self, self)
        and saves_then_sends(result, entry)
    }
    else => false
  }

  claim only_learns(old self, self)
  claim is_orderly(self)

  entry = @news_in(reply) else return []
  @commit(entry)
}

// Asks for the current roll, just once. If the answer is lost, the worst that follows is a
// conflict.
pub fn Device.look(self, roll_name: Str) -> List<Action> { [:send(:look(roll_name))] }

pub fn Device.retry(self, timer: Timer) -> List<Action> {
  // An unanswered submission is sent just as it was made, and will be tried again.
  claim if @unheld.get(timer.key) is some(made) and not @responses.has(timer.key) {
    result is [:send(:submit(sent)), :set_timer(next)]
      and identical(sent, made)
      and next.key == timer.key
      and next.wait <= 30s
  } else {
    result.is_empty()
  }

  @send_if_unanswered(Timer { key: timer.key, wait: min(timer.wait * 2, longest_wait) })
}

// Starts again on every unanswered submission that isn't held, since a crash has lost their timers.
pub fn Device.resume(self) -> List<Action> {
  claim every key, made in @unheld { @responses.has(key) or keeps_trying(result, made) }

  // It sends nothing else, and saves nothing.
  claim every action in result {
    match action {
      :send(:submit(sent)) => {
        identical(@unheld.get(sent.key), some(sent)) and not @responses.has(sent.key)
      }
      :set_timer(_) => true
      :send(:look(_)) | :save(_) | :say_nothing_is_open(_) | :say_already_saved(_) => false
    }
  }

  keys = @unheld.keys().sorted_by(key => key.number)
  keys.flat_map(key => @send_if_unanswered(Timer { key, wait: first_wait }))
}

// Rebuilds the device after a crash, which only the journal survives. Call `resume` next.
pub fn Device.recover(name: Str, journal: [Entry]) -> Device {
  claim result.name == name and result.agrees_with(journal)

  var device = Device { name }
  for at, entry in journal {
    invariant device.name == name and device.agrees_with(journal[..at])

    device.enter(entry)
  }

  device
}

pub fn Device.roll(self, name: Str) -> Roll {
  // The other claims rely on this function, so it has one of its own.
  claim if @rolls.get(name) is some(roll) {
    identical(result, roll)
  } else {
    result.revision == 0 and result.marks.is_empty()
  }

  @rolls.get(name) else Roll {}
}

pub fn Device.has_unanswered_mark(self, roll_name: Str, pupil: Str) -> Bool {
  claim result == any queued in @queue(roll_name) { queued.marks.has(pupil) }

  @queues.get(roll_name)?.last_naming(pupil) is not none
}

// Returns the key of the last unanswered submission with just these marks, unless one of them has
// been contradicted since. That one would be lost if they weren't entered again.
fn Device.repeated_key(self, roll_name: Str, marks: Marks) -> RequestKey? {
  spec queue = @queue(roll_name)

  proved require is_orderly(self)
  claim (result is not none) == is_repeat(self, roll_name, marks)
  claim if result is some(key) {
    any at in 0..queue.size { is_last_with(queue, at, marks) and queue[at].key == key }
  }

  backlog = try @queues.get(roll_name)
  same = try backlog.last_with(marks)

  // Whatever is held will carry at least the revision of the one that's being sent.
  sent_revision = @unheld[backlog.entered[0].key].seen_revision
  are_standing = marks.all((pupil, mark) => {
    backlog.last_naming(pupil) is some(latest)
      and latest.marks.get(pupil) == mark
      and not @shows_other_mark(roll_name, pupil, mark, max(latest.seen_revision, sent_revision))
  })

  if are_standing { same.key } else { none }
}

fn Device.shows_other_mark(self, roll_name: Str, pupil: Str, mark: Mark, since: Int) -> Bool {
  @rolls.get(roll_name) is some(roll)
    and roll.revision > since
    and roll.marks.get(pupil) is some(shown)
    and shown.mark != mark
    and shown.named_at > since
}

fn Device.next_submission(self, roll_name: Str, marks: Marks) -> Entered {
  key = RequestKey { device: @name, number: @last_number + 1 }
  submission = Submission { key, roll_name, seen_revision: @roll(roll_name).revision, marks }
  Entered { submission, behind: @queues.get(roll_name)?.entered.last()?.key }
}

// Returns none for a reply that's a duplicate or outdated, or is about some other use of a key.
fn Device.news_in(self, reply: Reply) -> Entry? {
  match reply {
    :receipt(receipt) if @is_waiting_for(receipt.submission) =>
      :answered(receipt, @released_by(receipt))
    :roll(name, roll) if @is_newer(name, roll) => :saw(name, roll)
    :receipt(_) | :roll(_, _) => none
  }
}

// Returns the submission that's held just behind the answered one. It builds on the device's own
// accepted work, but never on a roll that a look or a conflict brought, which its maker hadn't
// seen.
fn Device.released_by(self, receipt: Receipt) -> Submission? {
  held = try @queues.get(receipt.submission.roll_name)?.entered.get(1)
  own_revision = match receipt.response {
    :accepted(roll) => roll.revision
    // The answered one already built on all that had been accepted, and on no more than `held` saw.
    :conflict(_) | :key_reused => receipt.submission.seen_revision
  }

  Submission { ..held, seen_revision: max(held.seen_revision, own_revision) }
}

fn Device.is_waiting_for(self, submission: Submission) -> Bool {
  @unheld.get(submission.key) == submission and not @responses.has(submission.key)
}

fn Device.is_newer(self, name: Str, roll: Roll) -> Bool { roll.revision > @roll(name).revision }

// Never bring the submission's revision up to date here. Its marks would then overwrite a
// correction that the person who made them hadn't seen.
fn Device.send_if_unanswered(self, timer: Timer) -> List<Action> {
  if @unheld.get(timer.key) is some(submission) and not @responses.has(timer.key) {
    [:send(:submit(submission)), :set_timer(timer)]
  } else {
    []
  }
}

// Takes in the entry and saves it, and only then sends any submission that it makes ready.
fn Device.commit(edit self, entry: Entry) -> List<Action> {
  @enter(entry)
  ready = entry.ready() else return [:save(entry)]
  [:save(entry), :send(:submit(ready)), :set_timer(Timer { key: ready.key, wait: first_wait })]
}

fn Device.enter(edit self, entry: Entry) {
  claim is_entered(entry, old self, self)

  if entry.ready() is some(ready) {
    @last_number = max(@last_number, ready.key.number)
    @unheld[ready.key] = ready
  }

  if entry.entered() is some(entered) { @enqueue(entered.submission) }
  match entry {
    :submitted(_) => {}
    :answered(Receipt { submission, response }, _) => {
      @responses[submission.key] = response
      if edit @queues.get(submission.roll_name) is some(queue) { queue.remove_first() }
      if response is :accepted(roll) | :conflict(roll) { @see(submission.roll_name, roll) }
      if response is :conflict(_) | :key_reused {
        @open.get_or_insert(submission.roll_name, []).push(submission.key)
      }
    }
    :saw(name, roll) => @see(name, roll)
    :resolved(resolution, _) => { _ = @open.swap_remove(resolution.roll_name) }
  }
}

fn Device.enqueue(edit self, submission: Submission) {
  @last_number = max(@last_number, submission.key.number)
  @queues.get_or_insert(submission.roll_name, Backlog()).add(submission)
}

// The response to a retry may hold a roll that's older than one the device has seen since.
fn Device.see(edit self, name: Str, roll: Roll) {
  if @is_newer(name, roll) { @rolls[name] = roll }
}
