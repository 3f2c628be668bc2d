// The rules of a device, in a classroom or in the office. Like the record node, it returns a list
// of actions, which its host carries out in order, and a crash may cut that short.
import ./backlog { Backlog, is_last_naming, is_last_with }
import ./order { is_kept, is_orderly }
import ./protocol { Mark, Marks, Receipt, Reply, Request, RequestKey, Response, Roll, Submission }
import ./resolving { Sifted, left_out_mark, standing_mark }

const first_wait = 1s
pub const longest_wait = 30s

// A line of the device's journal.
pub type Entry =
  | made(Submission)
  | held(Submission, behind: RequestKey)  // It has the revision that the device was showing.
  // One entry has both an answer and the submission that was held for it, as that's to be sent, so
  // no crash can keep one of them and lose the other.
  | answered(Receipt, released: Submission?)
  | saw(roll_name: Text, Roll)
  // Likewise, one entry both closes a roll's open submissions and enters what stands of them.
  | resolved(Resolution, remainder: Entered?)

pub data Resolution { roll_name: Text, closed: List<RequestKey>, left_out: Marks }

// A new submission, and the one that it's held behind, if any.
pub data Entered { submission: Submission, behind: RequestKey? }

pub fn Entry.entered(self) -> Entered? {
  match self {
    :made(submission) => Entered { submission, behind: none }
    :held(submission, ahead) => Entered { submission, behind: ahead }
    :resolved(_, remainder) => remainder
    :answered(_, _) | :saw(_, _) => none
  }
}

// Returns the submission that may be sent once this entry is saved.
pub fn Entry.ready(self) -> Submission? {
  match self {
    :made(submission) => submission
    :answered(_, released) => released
    :resolved(_, some(Entered { submission, behind: none })) => submission
    :held(_, _) | :saw(_, _) | :resolved(_, _) => none
  }
}

// When the wait is over, the host passes this to `Device.retry`. A crash loses it.
pub data Timer { key: RequestKey, wait: Duration }

// Marks that were submitted again, and the key that they're already saved under.
pub data Repeat { roll_name: Text, marks: Marks, key: RequestKey }

pub type Action =
  | save(Entry)
  | send(Request)
  | set_timer(Timer)
  | say_nothing_is_open(roll_name: Text)
  | say_already_saved(Repeat)

pub fn Action.saved(self) -> Entry? {
  if self is :save(entry) { entry } else { none }
}

// The device's user can see all of this.
pub type Device {
  pub readonly name: Text,
  pub readonly submissions: Map<RequestKey, Submission> = Map(),  // All but those that are held.
  pub readonly responses: Map<RequestKey, Response> = Map(),
  pub readonly rolls: Map<Text, Roll> = Map(),  // The newest revision that it has seen of each.
  // Each roll's unanswered submissions, as they were entered. All but the first are held.
  pub readonly queues: Map<Text, Backlog> = Map(),
  // Each roll's submissions that were turned away and aren't resolved yet, oldest first.
  pub readonly open: Map<Text, List<RequestKey>> = Map(),
  last_number: Int = 0,
}
  claim every key, _ in @submissions { key.number <= @last_number }
  claim every key, made in @submissions { made.key == key }
  claim every name: Text {
    every entered in @queue(name) { entered.key.number <= @last_number }
  }
  claim every _, keys in @open { keys.size > 0 }

pub fn Device.new(name: Str) -> Device { Device { name } }

// Rebuilds the device after a crash, which only the journal survives. Call `resume` next.
pub fn Device.recover(name: Str, journal: [Entry]) -> Device {
  claim result.name == name and result.agrees_with(journal)

  var device = Device { name }
  for at, entry in journal {
    invariant device.name == name and device.agrees_with(journal[..at])

    device.enter(entry)
  }

  device
}

// The device knows all that the journal holds, and nothing else.
pub spec fn Device.agrees_with(self, journal: [Entry]) -> Bool {
  has_submissions = every key: RequestKey {
    identical(@submissions.get(key), submission_in(journal, key))
  }

  has_responses = every key: RequestKey {
    identical(@responses.get(key), response_in(journal, key))
  }

  has_rolls = every name: Text { identical(@roll(name), newest_roll_in(journal, name)) }
  has_queues = every name: Text { identical(@queue(name), queue_in(journal, name)) }
  has_open = every name: Text { identical(@open_keys(name), open_in(journal, name)) }
  has_submissions and has_responses and has_rolls and has_queues and has_open
}

pub spec fn submission_in(journal: [Entry], key: RequestKey) -> Submission? {
  last = try journal.last()
  if last.ready() is some(made) and made.key == key { return made }
  submission_in(journal[..journal.size - 1], key)
}

pub spec fn response_in(journal: [Entry], key: RequestKey) -> Response? {
  last = try journal.last()
  if last is :answered(receipt, _) and receipt.submission.key == key { return receipt.response }
  response_in(journal[..journal.size - 1], key)
}

pub spec fn newest_roll_in(journal: [Entry], name: Str) -> Roll {
  last = journal.last() else return Roll {}
  newer(newest_roll_in(journal[..journal.size - 1], name), roll_in_entry(last, name))
}

pub spec fn queue_in(journal: [Entry], name: Str) -> [Submission] {
  last = journal.last() else return []
  queue_after(queue_in(journal[..journal.size - 1], name), last, name)
}

pub spec fn queue_after(queue: [Submission], entry: Entry, name: Str) -> [Submission] {
  match entry {
    :made(entered) | :held(entered, _) | :resolved(_, some(Entered { submission: entered, .. }))
      if entered.roll_name == name => queue + [entered]
    :answered(receipt, _) if receipt.submission.roll_name == name and queue.size > 0 => queue[1..]
    else => queue
  }
}

pub spec fn open_in(journal: [Entry], name: Str) -> [RequestKey] {
  last = journal.last() else return []
  open_after(open_in(journal[..journal.size - 1], name), last, name)
}

pub spec fn open_after(open: [RequestKey], entry: Entry, name: Str) -> [RequestKey] {
  match entry {
    :answered(Receipt { submission, response: :conflict(_) | :key_reused }, _)
      if submission.roll_name == name => open + [submission.key]
    :resolved(resolution, _) if resolution.roll_name == name => []
    else => open
  }
}

pub spec fn roll_in_entry(entry: Entry, name: Str) -> Roll? {
  match entry {
    :saw(seen_name, roll) if seen_name == name => roll
    :answered(Receipt { submission, response: :accepted(roll) | :conflict(roll) }, _)
      if submission.roll_name == name => roll
    else => none
  }
}

pub spec fn newer(shown: Roll, offered: Roll?) -> Roll {
  if offered is some(roll) and roll.revision > shown.revision { roll } else { shown }
}

// The device has gained what's in the entry, and all else is as it was.
pub spec fn is_entered(entry: Entry, before: Device, after: Device) -> Bool {
  has_submissions = every key: RequestKey {
    if entry.ready() is some(made) and made.key == key {
      identical(after.submissions.get(key), some(made))
    } else {
      identical(after.submissions.get(key), before.submissions.get(key))
    }
  }

  has_responses = every key: RequestKey {
    if entry is :answered(receipt, _) and receipt.submission.key == key {
      identical(after.responses.get(key), some(receipt.response))
    } else {
      identical(after.responses.get(key), before.responses.get(key))
    }
  }

  has_rolls = every name: Text {
    identical(after.roll(name), newer(before.roll(name), roll_in_entry(entry, name)))
  }

  has_queues = every name: Text {
    identical(after.queue(name), queue_after(before.queue(name), entry, name))
  }

  has_open = every name: Text {
    identical(after.open_keys(name), open_after(before.open_keys(name), entry, name))
  }

  after.name == before.name
    and has_submissions
    and has_responses
    and has_rolls
    and has_queues
    and has_open
}

pub spec fn Device.queue(self, name: Str) -> [Submission] {
  if @queues.get(name) is some(queue) { queue.entered.items() } else { [] }
}

pub spec fn Device.open_keys(self, name: Str) -> [RequestKey] {
  if @open.get(name) is some(keys) { keys } else { [] }
}

pub fn Device.roll(self, name: Str) -> Roll {
  // The other claims rely on this function, so it has one of its own.
  claim if @rolls.get(name) is some(roll) {
    identical(result, roll)
  } else {
    result.revision == 0 and result.marks.is_empty()
  }

  @rolls.get(name) else Roll {}
}

// Submits marks on top of the roll that the device is showing. They're held if an earlier
// submission for that roll is unanswered, since the two would otherwise race. A repeat isn't
// entered again.
pub fn Device.submit(edit self, roll_name: Str, marks: Marks) -> List<Action> {
  proved require is_orderly(self)
  claim if is_repeat(old self, roll_name, marks) {
    only_names_key(result, self, roll_name, marks) and identical(self, old self)
  } else {
    result is [:save(entry), ..]
      and is_right_entry(entry, old self, roll_name, marks)
      and is_entered(entry, old self, self)
      and saves_then_sends(result, entry)
  }

  claim only_learns(old self, self)
  claim is_orderly(self)

  if @repeated_key(roll_name, marks) is some(key) {
    return [:say_already_saved(Repeat { roll_name, marks, key })]
  }

  Entered { submission, behind } = @next_submission(roll_name, marks)
  @commit(if behind is some(ahead) { :held(submission, ahead) } else { :made(submission) })
}

// An unanswered submission has just these marks, and none of them has been contradicted since.
pub spec fn is_repeat(device: Device, roll_name: Str, marks: Marks) -> Bool {
  opaque
  (any entered in device.queue(roll_name) { entered.marks == marks })
    and every pupil, mark in marks { is_uncontradicted(device, roll_name, pupil, mark) }
}

pub spec fn is_uncontradicted(device: Device, roll_name: Str, pupil: Str, mark: Mark) -> Bool {
  queue = device.queue(roll_name)
  any at in 0..queue.size {
    is_last_naming(queue, at, pupil)
      and queue[at].marks.get(pupil) == mark
      and device.submissions.get(queue[0].key) is some(sent)
      and not contradicts(
        device.roll(roll_name),
        pupil,
        mark,
        max(queue[at].seen_revision, sent.seen_revision),
      )
  }
}

// The roll has the pupil's other mark, from a revision after `since`.
pub spec fn contradicts(roll: Roll, pupil: Str, mark: Mark, since: Int) -> Bool {
  recorded = roll.marks.get(pupil) else return false
  recorded.mark != mark and min(recorded.named_at, roll.revision) > since
}

// Nothing is saved, sent or timed. The key is that of the last unanswered submission like this one.
pub spec fn only_names_key(
  actions: [Action],
  device: Device,
  roll_name: Str,
  marks: Marks,
) -> Bool {
  queue = device.queue(roll_name)
  actions is [:say_already_saved(repeat)] and any at in 0..queue.size {
    is_last_with(queue, at, marks) and queue[at].key == repeat.key
  }
}

// Returns the key of the last unanswered submission with just these marks, unless one of them has
// been contradicted since. That one would be lost if they weren't entered again.
fn Device.repeated_key(self, roll_name: Str, marks: Marks) -> RequestKey? {
  spec queue = @queue(roll_name)

  proved require is_orderly(self)
  claim (result is not none) == is_repeat(self, roll_name, marks)
  claim if result is some(key) {
    any at in 0..queue.size { is_last_with(queue, at, marks) and queue[at].key == key }
  }

  backlog = try @queues.get(roll_name)
  same = try backlog.last_with(marks)

  // Whatever is held will carry at least the revision of the one that's being sent.
  sent_revision = @submissions[backlog.entered[0].key].seen_revision
  are_standing = marks.all((pupil, mark) => {
    backlog.last_naming(pupil) is some(latest)
      and latest.marks.get(pupil) == mark
      and not @shows_other_mark(roll_name, pupil, mark, max(latest.seen_revision, sent_revision))
  })

  if are_standing { same.key } else { none }
}

fn Device.shows_other_mark(self, roll_name: Str, pupil: Str, mark: Mark, since: Int) -> Bool {
  @rolls.get(roll_name) is some(roll)
    and roll.revision > since
    and roll.marks.get(pupil) is some(shown)
    and shown.mark != mark
    and shown.named_at > since
}

fn Device.next_submission(self, roll_name: Str, marks: Marks) -> Entered {
  key = RequestKey { device: @name, number: @last_number + 1 }
  submission = Submission { key, roll_name, seen_revision: @roll(roll_name).revision, marks }
  Entered { submission, behind: @queues.get(roll_name)?.entered.last()?.key }
}

// Closes the roll's open submissions, and submits what still stands of them.
pub fn Device.resolve(edit self, roll_name: Str) -> List<Action> {
  proved require is_orderly(self)
  claim if (old self).open_keys(roll_name).is_empty() {
    result is [:say_nothing_is_open(_)] and identical(self, old self)
  } else {
    result is [:save(entry), ..]
      and is_right_resolution(entry, old self, roll_name)
      and is_entered(entry, old self, self)
      and saves_then_sends(result, entry)
  }

  claim only_learns(old self, self)
  claim is_orderly(self)

  closed = @open.get(roll_name) else return [:say_nothing_is_open(roll_name)]
  Sifted { standing, left_out } = resolving.sift(self, roll_name, @roll(roll_name))
  remainder: Entered? = if standing.is_empty() {
    none
  } else {
    @next_submission(roll_name, standing)
  }

  @commit(:resolved(Resolution { roll_name, closed, left_out }, remainder))
}

// It closes all that's open, and submits just the marks that stand, if there are any.
pub spec fn is_right_resolution(entry: Entry, before: Device, roll_name: Str) -> Bool {
  :resolved(resolution, remainder) = entry else return false
  shown = before.roll(roll_name)
  has_marks = every pupil: Text {
    remainder?.submission.marks.get(pupil) == standing_mark(before, roll_name, shown, pupil)
      and resolution.left_out.get(pupil) == left_out_mark(before, roll_name, shown, pupil)
  }

  is_ordinary = if remainder is some(next) {
    not next.submission.marks.is_empty() and is_next(next, before, roll_name)
  }

  resolution.roll_name == roll_name
    and identical(resolution.closed[..], before.open_keys(roll_name))
    and has_marks
    and is_ordinary
}

// It submits the user's marks, and does nothing else.
pub spec fn is_right_entry(entry: Entry, before: Device, roll_name: Str, marks: Marks) -> Bool {
  entry is :made(_) | :held(_, _)
    and entry.entered() is some(next)
    and is_next(next, before, roll_name)
    and identical(next.submission.marks, marks)
}

// It has a new key and the revision last seen. It's held just if the roll has an unanswered
// submission, and names the last of those.
pub spec fn is_next(next: Entered, before: Device, roll_name: Str) -> Bool {
  entered = next.submission
  is_in_turn = next.behind == before.queue(roll_name).last()?.key
  is_after_ready = every key: RequestKey {
    if before.submissions.has(key) { key.number < entered.key.number }
  }

  is_after_queued = every name: Text {
    every queued in before.queue(name) { queued.key.number < entered.key.number }
  }

  is_in_turn
    and is_after_ready
    and is_after_queued
    and entered.key.device == before.name
    and entered.roll_name == roll_name
    and entered.seen_revision == before.roll(roll_name).revision
}

// The entry is saved. Then any submission that it makes ready is sent, and nothing else is done.
pub spec fn saves_then_sends(actions: [Action], entry: Entry) -> Bool {
  if entry.ready() is some(ready) {
    actions is [:save(saved), :send(:submit(sent)), :set_timer(timer)]
      and identical(saved, entry)
      and identical(sent, ready)
      and timer.key == ready.key
      and timer.wait <= 30s
  } else {
    actions is [:save(saved)] and identical(saved, entry)
  }
}

// Asks for the current roll, just once. If the answer is lost, the worst that follows is a
// conflict.
pub fn Device.look(self, roll_name: Str) -> List<Action> { [:send(:look(roll_name))] }

pub fn Device.retry(self, timer: Timer) -> List<Action> {
  // An unanswered submission is sent just as it was made, and will be tried again.
  claim if @submissions.get(timer.key) is some(made) and not @responses.has(timer.key) {
    result is [:send(:submit(sent)), :set_timer(next)]
      and identical(sent, made)
      and next.key == timer.key
      and next.wait <= 30s
  } else {
    result.is_empty()
  }

  @send_if_unanswered(Timer { key: timer.key, wait: min(timer.wait * 2, longest_wait) })
}

// Starts again on every unanswered submission that isn't held, since a crash has lost their timers.
pub fn Device.resume(self) -> List<Action> {
  claim every key, made in @submissions { @responses.has(key) or keeps_trying(result, made) }

  // It sends nothing else, and saves nothing.
  claim every action in result {
    match action {
      :send(:submit(sent)) => {
        identical(@submissions.get(sent.key), some(sent)) and not @responses.has(sent.key)
      }
      :set_timer(_) => true
      :send(:look(_)) | :save(_) | :say_nothing_is_open(_) | :say_already_saved(_) => false
    }
  }

  keys = @submissions.keys().sorted_by(key => key.number)
  keys.flat_map(key => @send_if_unanswered(Timer { key, wait: first_wait }))
}

// The submission is sent just as it was made, and a timer will try it again within 30 seconds.
pub spec fn keeps_trying(actions: [Action], made: Submission) -> Bool {
  is_sent = any action in actions { action is :send(:submit(sent)) and identical(sent, made) }
  is_timed = any action in actions {
    action is :set_timer(timer) and timer.key == made.key and timer.wait <= 30s
  }

  is_sent and is_timed
}

// Never bring the submission's revision up to date here. Its marks would then overwrite a
// correction that the person who made them hadn't seen.
fn Device.send_if_unanswered(self, timer: Timer) -> List<Action> {
  if @submissions.get(timer.key) is some(submission) and not @responses.has(timer.key) {
    [:send(:submit(submission)), :set_timer(timer)]
  } else {
    []
  }
}

// A conflict is kept for the user to see, along with the newer roll. Only the user can decide to
// submit again.
pub fn Device.receive(edit self, reply: Reply) -> List<Action> {
  proved require is_orderly(self)
  claim takes_in(reply, old self, self)

  // Whatever it learns, it saves, and it does nothing else but send what that releases.
  claim match result {
    [] => identical(self, old self)
    [:save(entry), ..] => {
      entry is :answered(_, _) | :saw(_, _)
        and is_entered(entry, old self, self)
        and saves_then_sends(result, entry)
    }
    else => false
  }

  claim only_learns(old self, self)
  claim is_orderly(self)

  entry = @news_in(reply) else return []
  @commit(entry)
}

pub spec fn takes_in(reply: Reply, before: Device, after: Device) -> Bool {
  // A submission is settled by the first receipt for those very contents, and by nothing else.
  has_responses = every key: RequestKey {
    if reply is :receipt(receipt)
        and receipt.submission.key == key
        and before.submissions.get(key) == receipt.submission
        and not before.responses.has(key) {
      identical(after.responses.get(key), some(receipt.response))
    } else {
      identical(after.responses.get(key), before.responses.get(key))
    }
  }

  // The roll that comes with that receipt, or with the answer to a look, is shown if it's newer.
  has_rolls = every name: Text {
    identical(after.roll(name), newer(before.roll(name), roll_offered(reply, before, name)))
  }

  // That receipt, and nothing else, takes the first from its roll's queue and releases the next.
  has_queues = every name: Text {
    if settling(reply, before) is some(receipt) and receipt.submission.roll_name == name {
      before.queue(name).size > 0 and identical(after.queue(name), before.queue(name)[1..])
    } else {
      identical(after.queue(name), before.queue(name))
    }
  }

  has_submissions = every key: RequestKey {
    if settling(reply, before) is some(receipt)
        and before.released_by(receipt) is some(released)
        and released.key == key {
      identical(after.submissions.get(key), some(released))
    } else {
      identical(after.submissions.get(key), before.submissions.get(key))
    }
  }

  // It opens that submission if it was turned away, and nothing else opens or closes any.
  has_open = every name: Text {
    if settling(reply, before) is some(receipt) {
      identical(
        after.open_keys(name),
        open_after(before.open_keys(name), :answered(receipt, none), name),
      )
    } else {
      identical(after.open_keys(name), before.open_keys(name))
    }
  }

  has_responses and has_rolls and has_queues and has_submissions and has_open
}

// Returns the reply's receipt, if it's one that the device is waiting for.
pub spec fn settling(reply: Reply, device: Device) -> Receipt? {
  :receipt(receipt) = reply else return none
  key = receipt.submission.key
  is_awaited = device.submissions.get(key) == receipt.submission and not device.responses.has(key)
  if is_awaited { receipt } else { none }
}

// Returns none for a receipt that the device isn't waiting for.
pub spec fn roll_offered(reply: Reply, device: Device, name: Str) -> Roll? {
  match reply {
    :roll(offered_name, roll) if offered_name == name => roll
    :receipt(receipt)
      if device.submissions.get(receipt.submission.key) == receipt.submission
        and not device.responses.has(receipt.submission.key) =>
          roll_in_entry(:answered(receipt, none), name)
    else => none
  }
}

// No submission or response is lost or altered, and a roll is only replaced by a newer one.
pub spec fn only_learns(before: Device, after: Device) -> Bool {
  keeps_submissions = every key, made in before.submissions {
    identical(after.submissions.get(key), some(made))
  }

  keeps_responses = every key, response in before.responses {
    identical(after.responses.get(key), some(response))
  }

  keeps_rolls = every name: Text {
    after.roll(name).revision > before.roll(name).revision
      or identical(after.roll(name), before.roll(name))
  }

  keeps_queued = every name: Text {
    every entered in before.queue(name) { is_kept(after, entered) }
  }

  keeps_submissions and keeps_responses and keeps_rolls and keeps_queued
}

pub spec fn knows_the_same(before: Device, after: Device) -> Bool {
  has_keys = every key: RequestKey {
    identical(after.submissions.get(key), before.submissions.get(key))
      and identical(after.responses.get(key), before.responses.get(key))
  }

  has_rolls = every name: Text { identical(after.roll(name), before.roll(name)) }
  has_queues = every name: Text { identical(after.queue(name), before.queue(name)) }
  has_open = every name: Text { identical(after.open_keys(name), before.open_keys(name)) }
  after.name == before.name and has_keys and has_rolls and has_queues and has_open
}

// Returns none for a reply that's repeated or outdated, or is about some other use of a key.
fn Device.news_in(self, reply: Reply) -> Entry? {
  match reply {
    :receipt(receipt) if @is_waiting_for(receipt.submission) =>
      :answered(receipt, @released_by(receipt))
    :roll(name, roll) if @is_newer(name, roll) => :saw(name, roll)
    :receipt(_) | :roll(_, _) => none
  }
}

// Returns the submission that's held just behind the answered one. It builds on the device's own
// accepted work, but never on a roll that a look or a conflict brought, which its maker hadn't
// seen.
fn Device.released_by(self, receipt: Receipt) -> Submission? {
  held = try @queues.get(receipt.submission.roll_name)?.entered.get(1)
  own_revision = match receipt.response {
    :accepted(roll) => roll.revision
    // The answered one already built on all that had been accepted, and on no more than `held` saw.
    :conflict(_) | :key_reused => receipt.submission.seen_revision
  }

  Submission { ..held, seen_revision: max(held.seen_revision, own_revision) }
}

fn Device.is_waiting_for(self, submission: Submission) -> Bool {
  @submissions.get(submission.key) == submission and not @responses.has(submission.key)
}

fn Device.is_newer(self, name: Str, roll: Roll) -> Bool { roll.revision > @roll(name).revision }

// Takes in the entry and saves it, and only then sends any submission that it makes ready.
fn Device.commit(edit self, entry: Entry) -> List<Action> {
  @enter(entry)
  ready = entry.ready() else return [:save(entry)]
  [:save(entry), :send(:submit(ready)), :set_timer(Timer { key: ready.key, wait: first_wait })]
}

fn Device.enter(edit self, entry: Entry) {
  claim is_entered(entry, old self, self)

  if entry.ready() is some(ready) {
    @last_number = max(@last_number, ready.key.number)
    @submissions[ready.key] = ready
  }

  match entry {
    :made(submission) | :held(submission, _) => @enqueue(submission)
    :answered(Receipt { submission, response }, _) => {
      @responses[submission.key] = response
      if edit @queues.get(submission.roll_name) is some(queue) { queue.remove_first() }
      if response is :accepted(roll) | :conflict(roll) { @see(submission.roll_name, roll) }
      if response is :conflict(_) | :key_reused {
        @open.get_or_insert(submission.roll_name, []).push(submission.key)
      }
    }
    :saw(name, roll) => @see(name, roll)
    :resolved(resolution, remainder) => {
      @open.swap_remove(resolution.roll_name)
      if remainder is some(entered) { @enqueue(entered.submission) }
    }
  }
}

fn Device.enqueue(edit self, submission: Submission) {
  @last_number = max(@last_number, submission.key.number)
  @queues.get_or_insert(submission.roll_name, Backlog()).add(submission)
}

// The response to a retry may hold a roll that's older than one the device has seen since.
fn Device.see(edit self, name: Str, roll: Roll) {
  if @is_newer(name, roll) { @rolls[name] = roll }
}
