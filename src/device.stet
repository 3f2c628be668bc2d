// The rules of a device, in a classroom or in the office. Like the record node, it returns a list
// of actions, which its host carries out in order, and a crash may cut that short.
import ./protocol { Marks, Receipt, Reply, Request, RequestKey, Response, Roll, Submission }

const first_wait = 1s
pub const longest_wait = 30s

// A line of the device's journal.
pub type Entry = made(Submission) | answered(Receipt) | saw(roll_name: Text, Roll)

// When the wait is over, the host passes this to `Device.retry`. A crash loses it.
pub data Timer { key: RequestKey, wait: Duration }

pub type Action = save(Entry) | send(Request) | set_timer(Timer)

pub fn Action.saved(self) -> Entry? {
  if self is :save(entry) { entry } else { none }
}

// The device's user can see all of this.
pub type Device {
  pub readonly name: Text,
  pub readonly submissions: Map<RequestKey, Submission> = Map(),
  pub readonly responses: Map<RequestKey, Response> = Map(),
  pub readonly rolls: Map<Text, Roll> = Map(),  // The newest revision that it has seen of each.
  last_number: Int = 0,
}
  claim every key, _ in @submissions { key.number <= @last_number }

pub fn Device.new(name: Str) -> Device { Device { name } }

// Rebuilds the device after a crash, which only the journal survives. Call `resume` next.
pub fn Device.recover(name: Str, journal: [Entry]) -> Device {
  var device = Device { name }
  for entry in journal { device.enter(entry) }
  device
}

pub fn Device.roll(self, name: Str) -> Roll { @rolls.get(name) else Roll {} }

// Submits marks on top of the roll that the device is showing.
pub fn Device.submit(edit self, roll_name: Str, marks: Marks) -> List<Action> {
  // It has a new key and the revision last seen, and it's saved before it's sent.
  claim result is [:save(:made(made)), :send(:submit(sent)), :set_timer(timer)]
    and identical(made, sent)
    and identical(@submissions.get(made.key), some(made))
    and timer.key == made.key
    and made.key.device == @name
    and not (old @submissions).has(made.key)
    and made.roll_name == roll_name
    and made.seen_revision == (old self).roll(roll_name).revision
    and identical(made.marks, marks)
  claim only_learns(old self, self)

  key = RequestKey { device: @name, number: @last_number + 1 }
  submission = Submission { key, roll_name, seen_revision: @roll(roll_name).revision, marks }
  @enter(:made(submission))
  [
    :save(:made(submission)),
    :send(:submit(submission)),
    :set_timer(Timer { key, wait: first_wait }),
  ]
}

// Asks for the current roll, just once. If the answer is lost, the worst that follows is a
// conflict.
pub fn Device.look(self, roll_name: Str) -> List<Action> { [:send(:look(roll_name))] }

pub fn Device.retry(self, timer: Timer) -> List<Action> {
  // An unanswered submission is sent just as it was made, and will be tried again.
  claim if @submissions.get(timer.key) is some(made) and not @responses.has(timer.key) {
    result is [:send(:submit(sent)), :set_timer(next)]
      and identical(sent, made)
      and next.key == timer.key
  } else {
    result.is_empty()
  }

  @send_if_unanswered(Timer { key: timer.key, wait: min(timer.wait * 2, longest_wait) })
}

// Starts again on every unanswered submission, since a crash has lost their timers.
pub fn Device.resume(self) -> List<Action> {
  @submissions.keys().flat_map(key => @send_if_unanswered(Timer { key, wait: first_wait }))
}

// Never bring the submission's revision up to date here. Its marks would then overwrite a
// correction that the person who made them hadn't seen.
fn Device.send_if_unanswered(self, timer: Timer) -> List<Action> {
  if @submissions.get(timer.key) is some(submission) and not @responses.has(timer.key) {
    [:send(:submit(submission)), :set_timer(timer)]
  } else {
    []
  }
}

// A conflict is kept for the user to see, along with the newer roll. Only the user can decide to
// submit again.
pub fn Device.receive(edit self, reply: Reply) -> List<Action> {
  // A submission is settled by the first receipt for those very contents, and by nothing else.
  claim every key: RequestKey {
    if reply is :receipt(receipt)
        and receipt.submission.key == key
        and (old @submissions).get(key) == receipt.submission
        and not (old @responses).has(key) {
      identical(@responses.get(key), some(receipt.response))
    } else {
      identical(@responses.get(key), (old @responses).get(key))
    }
  }

  claim result.all(action => action is :save(_))
  claim only_learns(old self, self)

  entry = @news_in(reply) else return []
  @enter(entry)
  [:save(entry)]
}

// No submission or response is lost or altered, and a roll is only replaced by a newer one.
pub spec fn only_learns(before: Device, after: Device) -> Bool {
  keeps_submissions = every key, made in before.submissions {
    identical(after.submissions.get(key), some(made))
  }

  keeps_responses = every key, response in before.responses {
    identical(after.responses.get(key), some(response))
  }

  keeps_rolls = every name: Text {
    after.roll(name).revision > before.roll(name).revision
      or identical(after.roll(name), before.roll(name))
  }

  keeps_submissions and keeps_responses and keeps_rolls
}

// Returns none for a reply that's repeated or outdated, or is about some other use of a key.
fn Device.news_in(self, reply: Reply) -> Entry? {
  match reply {
    :receipt(receipt) if @is_waiting_for(receipt.submission) => :answered(receipt)
    :roll(name, roll) if @is_newer(name, roll) => :saw(name, roll)
    :receipt(_) | :roll(_, _) => none
  }
}

fn Device.is_waiting_for(self, submission: Submission) -> Bool {
  @submissions.get(submission.key) == submission and not @responses.has(submission.key)
}

fn Device.is_newer(self, name: Str, roll: Roll) -> Bool { roll.revision > @roll(name).revision }

fn Device.enter(edit self, entry: Entry) {
  match entry {
    :made(submission) => {
      @last_number = max(@last_number, submission.key.number)
      @submissions[submission.key] = submission
    }
    :answered(Receipt { submission, response }) => {
      @responses[submission.key] = response
      if response is :accepted(roll) | :conflict(roll) { @see(submission.roll_name, roll) }
    }
    :saw(name, roll) => @see(name, roll)
  }
}

// The response to a retry may hold a roll that's older than one the device has seen since.
fn Device.see(edit self, name: Str, roll: Roll) {
  if @is_newer(name, roll) { @rolls[name] = roll }
}
