// Checks a finished run against the rules, by following what was saved and sent with a plain model
// of its own. Keep it apart from the nodes' code, or one slip could change both.
part audit/record_model, audit/screens, audit/queues

import ./device { Device, Entered, Repeat, Resolution }
import ./history { Event, History }
import ./protocol {
  Mark, Marks, Receipt, RecordedMark, RecordedMarks, Reply, RequestKey, Response, Roll, Submission,
}
import ./record { Record }
import ./resolving { ListedMarks }

pub table Violation | message: Str {
  saved_twice       | "the record saved two responses for one key"
  replied_unsaved   | "the record sent a response that it hadn't saved"
  retry_differed    | "a retry didn't get the first response"
  reuse_allowed     | "a key didn't fail for different contents"
  misjudged         | "a submission got the wrong response for its revision"
  undid_later_work  | "a submission was accepted on top of one that came in after it was made"
  wrong_roll_sent   | "the record sent a roll that wasn't the current one"
  wrong_final_rolls | "the final rolls aren't what the accepted submissions add up to"
  wrong_final_keys  | "the final responses aren't those that the record saved"
  key_made_twice    | "a device gave two submissions one key"
  wrong_answer      | "a device shows a response that the record didn't give its submission"
  unanswered        | "a submission was lost or never answered"
  invented_roll     | "a device shows a roll that the record never held"
  went_back         | "a device went back to an older roll than one that it had shown"
  wrong_basis       | "a submission doesn't carry the revision that its device last saw"
  missed_roll       | "a device didn't take in a roll that reached it"
  sent_unsaved      | "a device sent a submission that isn't one that it had saved"
  answered_twice    | "a device saved two responses for one submission"
  out_of_turn       | "a device sent a submission before an earlier one for that roll was answered"
  wrongly_held      | "a submission wasn't held behind just the one that was ahead of it"
  wrongly_released  | "a device didn't release the next held submission, with the right revision"
  answered_early    | "a device took a reply as the answer to a submission that it wasn't sending"
  not_sent_at_once  | "what an answer or a restart made due wasn't sent at once and in order"
  lost_to_itself    | "a submission was a conflict, though nobody else had changed the roll"
  wrongly_closed    | "a resolve didn't close just the submissions that were open"
  wrongly_resolved  | "a resolve didn't submit just the marks that still stood, and name the rest"
  undid_newer_mark  | "a resolved mark overwrote a later one, or one that its device hadn't shown"
  wrongly_listed    | "the ending doesn't list just the marks that are still to resolve"
  went_missing      | "a device's latest mark wasn't accepted, beaten or listed as still to resolve"
  wrongly_lost      | "the ending doesn't list just the marks that lost to somebody else's"
  lost_silently     | "a mark that was turned away, and isn't the official one, isn't in just one list"
  entered_twice     | "a device entered a repeat as a new submission"
  wrong_repeat      | "a device took new marks for a repeat, or named the wrong key"
  never_settled     | "the nodes were still busy long after the last fault"
}

// Returns each kind of violation that the run has, in the order they were found.
pub fn violations(history: History) -> List<Violation> {
  var model = Model {}
  for position, timed in history.events {
    if not is_cut_short(history, position) { model.follow(position, timed.event) }
  }

  model.check_ending(history)
  model.found.violations
}

// A reply doesn't count as having reached a device that crashes before it can save it.
fn is_cut_short(history: History, position: Int) -> Bool {
  history.events[position].event is :received(:to_device(name, _))
    and history.events.get(position + 1)?.event is some(:crashed(:device(victim), crash))
    and victim == name
    and crash.point == :before_save
}

type Findings { violations: List<Violation> = [] }

fn Findings.demand(edit self, holds: Bool, violation: Violation) {
  if not holds { @violations.push_unique(violation) }
}

// A submission, and the position among the events at which it was entered or accepted.
data Placed { submission: Submission, position: Int }

// One roll on one device.
data View { device: Text, roll_name: Text }

fn view_of(name: Str, submission: Submission) -> View {
  View { device: name, roll_name: submission.roll_name }
}

// When a mark was first entered: the number of its key then, and the revision on the screen.
data Origin { number: Int, shown: Int }

// The last mark that a device saved for a pupil, and the number of its key.
data Saved { mark: Mark, number: Int }

// A mark in a repeat, and the revision that was on the screen.
data Repeated { mark: Mark, shown: Int }

type Model {
  record: RecordModel = RecordModel {},
  screens: Screens = Screens {},
  queues: Queues = Queues {},

  origins: Map<RequestKey, Origin> = Map(),  // For all that the devices have saved.
  resolved_origins: Map<RequestKey, Map<Text, Origin>> = Map(),  // For marks that are older.
  open: Map<View, List<Submission>> = Map(),
  last_saved: Map<View, Map<Text, Saved>> = Map(),
  last_alike: Map<(View, Text), RequestKey> = Map(),  // By the spelling of its marks.
  repeated: Map<View, Map<Text, Repeated>> = Map(),   // Until the user enters the pupil anew.

  found: Findings = Findings {},
}

fn Model.follow(edit self, position: Int, event: Event) {
  @queues.check_due(event, edit @found)
  match event {
    :device_saved(name, :submitted(entered)) => {
      @check_is_new(name, entered.submission)
      @check_entered(position, name, entered)
    }
    :device_saved(name, :answered(receipt, released)) => @check_answer(name, receipt, released)
    :device_saved(name, :resolved(resolution, remainder)) => {
      @check_resolved(position, name, resolution, remainder)
    }
    :had_nothing_open(name, roll_name) => {
      @found.demand(not @open.has(View { device: name, roll_name }), :wrongly_closed)
    }
    :had_already_saved(name, repeat) => @check_repeat(name, repeat)
    :restarted(:device(name)) => @queues.note_restart(name)
    :misbehaved(_) => @queues.note_injection()
    :sent(:from_device(name, :submit(sent)), _) => @queues.check_sent(name, sent, edit @found)
    :received(:to_device(name, reply)) => @check_arrival(name, reply)
    :showed(name, roll_name, revision) => {
      @screens.check_shown(View { device: name, roll_name }, revision, edit @found)
    }
    :record_saved(receipt) => @check_save(position, receipt)
    :sent(:to_device(_, reply), _) => @record.check_reply(reply, edit @found)
    else => {}
  }
}

fn Model.check_entered(edit self, position: Int, name: Str, entered: Entered) {
  submission = entered.submission
  view = view_of(name, submission)
  @queues.check_entered(position, view, entered, edit @found)
  @found.demand(not @origins.has(submission.key), :key_made_twice)
  @screens.check_basis(view, submission, edit @found)
  @origins[submission.key] = Origin {
    number: submission.key.number,
    shown: @screens.revision(view),
  }

  @last_alike[(view, spelling(submission.marks))] = submission.key
  edit last_saved = @last_saved.get_or_insert(view, Map())
  for pupil, mark in submission.marks {
    last_saved[pupil] = Saved { mark, number: submission.key.number }
  }
}

fn Model.check_is_new(edit self, name: Str, submission: Submission) {
  view = view_of(name, submission)
  @found.demand(@repeated_key(view, submission.marks) is none, :entered_twice)
  if edit @repeated.get(view) is some(repeated) {
    for pupil, _ in submission.marks { repeated.swap_remove(pupil) }
  }
}

fn Model.check_repeat(edit self, name: Str, repeat: Repeat) {
  view = View { device: name, roll_name: repeat.roll_name }
  @found.demand(@repeated_key(view, repeat.marks) == repeat.key, :wrong_repeat)
  shown = @screens.revision(view)
  edit repeated = @repeated.get_or_insert(view, Map())
  for pupil, mark in repeat.marks { repeated[pupil] = Repeated { mark, shown } }
}

// Returns none unless submitting these marks now would be a repeat.
fn Model.repeated_key(self, view: View, marks: Marks) -> RequestKey? {
  key = try @last_alike.get((view, spelling(marks)))
  is_new =
    @queues.answered.has(key) or marks.any((pupil, mark) => @is_contradicted(view, pupil, mark))
  if is_new { none } else { key }
}

fn Model.is_contradicted(self, view: View, pupil: Str, mark: Mark) -> Bool {
  last = @last_saved[view][pupil]
  origin = @origins.get(RequestKey { device: view.device, number: last.number })
  basis = max(origin?.shown else 0, @queues.own_accepted.get(view) else 0)
  shown = @record.version(view.roll_name, @screens.revision(view))?.marks.get(pupil)
  last.mark != mark or (shown is some(other) and other.mark != mark and other.named_at > basis)
}

// A name has no space in it, so only the same marks are spelled alike.
fn spelling(marks: Marks) -> Text {
  marks.map((pupil, mark) => "{pupil}={mark.name}").sorted().join(" ")
}

fn Model.check_resolved(
  edit self,
  position: Int,
  name: Str,
  resolution: Resolution,
  remainder: Entered?,
) {
  view = View { device: name, roll_name: resolution.roll_name }
  (standing, left_out) = @sift(view, @screens.revision(view))
  closed = @open.swap_remove(view)
  @found.demand(closed?.map(open => open.key) == resolution.closed, :wrongly_closed)
  @found.demand(resolution.left_out == left_out, :wrongly_resolved)
  entered = remainder else {
    @found.demand(standing.is_empty(), :wrongly_resolved)
    return
  }

  submission = entered.submission
  is_right = submission.roll_name == view.roll_name and submission.marks == standing
  @found.demand(is_right and not standing.is_empty(), :wrongly_resolved)
  @check_entered(position, name, entered)
  if closed is some(sources) { @inherit_origins(submission.key, sources) }
}

fn Model.inherit_origins(edit self, key: RequestKey, closed: [Submission]) {
  var origins = Map<Text, Origin>()
  for source in closed {
    for pupil, _ in source.marks {
      if @origin_of(source.key, pupil) is some(origin) { origins[pupil] = origin }
    }
  }

  @resolved_origins[key] = origins
}

fn Model.origin_of(self, key: RequestKey, pupil: Str) -> Origin? {
  @resolved_origins.get(key)?.get(pupil) else @origins.get(key)
}

// Returns the open marks that stand and those that are left out, going by the roll at `revision`.
fn Model.sift(self, view: View, revision: Int) -> (Marks, Marks) {
  var standing: Marks = Map(), left_out: Marks = Map()
  submissions = @open.get(view) else return (standing, left_out)
  roll = @record.version(view.roll_name, revision) else Roll {}
  for open in submissions.reversed() {
    for pupil, mark in open.marks {
      if standing.has(pupil) or left_out.has(pupil) { continue }
      is_named = (roll.marks.get(pupil)?.named_at else 0) > open.seen_revision
      is_last = @last_saved.get(view)?.get(pupil)?.number == open.key.number
      if is_last and not is_named { standing[pupil] = mark } else { left_out[pupil] = mark }
    }
  }

  (standing, left_out)
}

fn Model.check_answer(edit self, name: Str, receipt: Receipt, released: Submission?) {
  view = view_of(name, receipt.submission)
  @queues.check_answer(view, receipt, @record, edit @found)
  @queues.check_release(view, released, edit @found)
  if receipt.response is :conflict(_) | :key_reused {
    @open.get_or_insert(view, []).push(receipt.submission)
  }
}

fn Model.check_arrival(edit self, name: Str, reply: Reply) {
  (roll_name, revision) = match reply {
    :roll(roll_name, roll) => (roll_name, roll.revision)
    :receipt(Receipt { submission, response: :accepted(roll) | :conflict(roll) })
      if @queues.has_made(name, submission) => (submission.roll_name, roll.revision)
    :receipt(_) => return
  }

  @screens.check_arrival(View { device: name, roll_name }, revision, edit @found)
}

fn Model.check_save(edit self, position: Int, receipt: Receipt) {
  submission = receipt.submission
  @record.check_save(receipt, edit @found)
  if @queues.made.get(submission.key) is some(made) and made.submission == submission {
    @check_harm(made, receipt.response)
    if receipt.response is :accepted(_) and @resolved_origins.has(submission.key) {
      is_harmless = submission.marks.all((pupil, _) => @may_overwrite(submission, pupil))
      @found.demand(is_harmless, :undid_newer_mark)
    }
  }

  if receipt.response is :accepted(roll) { @record.note_acceptance(position, submission, roll) }
}

// This goes by who did what, and in what order, so it would catch a flaw in the revisions
// themselves. A submission may follow its device's own, since that one was entered before it, and
// was checked in the same way.
fn Model.check_harm(edit self, made: Placed, response: Response) {
  last = @record.last_accepted.get(made.submission.roll_name) else return
  is_own = @queues.has_made(made.submission.key.device, last.submission)
  match response {
    :accepted(_) => @found.demand(is_own or last.position < made.position, :undid_later_work)
    :conflict(_) => @found.demand(not is_own, :lost_to_itself)
    :key_reused => {}
  }
}

// However often a mark has been resolved, this goes by when it was first entered. The pupil's last
// mark has to have been on the screen then, or else be an earlier one of the device's own.
fn Model.may_overwrite(self, resolved: Submission, pupil: Str) -> Bool {
  last = @record.last_named.get(resolved.roll_name)?.get(pupil) else return true
  origin = @origin_of(resolved.key, pupil) else return false
  last.revision <= origin.shown
    or (@is_own(resolved.key.device, last.key)
      and @origin_of(last.key, pupil) is some(other)
      and other.number < origin.number)
}

fn Model.check_ending(edit self, history: History) {
  @found.demand(history.has_settled, :never_settled)
  @queues.check_nothing_is_due(edit @found)
  @record.check_final(history.record, edit @found)

  devices = Map.of(history.devices, device => (device.name, device))
  @queues.check_final(devices, @record, edit @found)
  @screens.check_final(devices, edit @found)
  for device in history.devices {
    @found.demand(@record.has_held_all_rolls_of(device), :invented_roll)
  }

  @check_unresolved(history.unresolved)
  @check_lost(history)
}

fn by_view(lines: [ListedMarks]) -> Map<View, Marks> {
  Map.of(lines, line => (View { device: line.device, roll_name: line.roll_name }, line.marks))
}

fn Model.check_unresolved(edit self, unresolved: [ListedMarks]) {
  listed = by_view(unresolved)
  var expected = Map<View, Marks>()
  for view, _ in @open {
    (standing, _) = @sift(view, @record.current(view.roll_name).revision)
    if not standing.is_empty() { expected[view] = standing }
  }

  @found.demand(listed == expected and listed.size == unresolved.size, :wrongly_listed)

  // This doesn't go by what's open, so it would catch a flaw in the rules for resolving themselves.
  is_all_there = @last_saved.all((view, marks) => {
    marks.all((pupil, last) => @is_accounted_for(view, pupil, last.number, listed.get(view)))
  })

  // Nor does this go by the rules for what's a repeat.
  are_repeats_there = @repeated.all((view, marks) => {
    marks.all((pupil, last) => @is_repeat_accounted_for(view, pupil, last, listed.get(view)))
  })

  @found.demand(is_all_there and are_repeats_there, :went_missing)
}

fn Model.check_lost(edit self, history: History) {
  (unresolved, lost) = (by_view(history.unresolved), by_view(history.lost))
  var expected = Map<View, Marks>(), is_all_listed = true
  for view, marks in @last_saved {
    for pupil, last in marks {
      if not @was_turned_away(RequestKey { device: view.device, number: last.number }) { continue }
      official = @record.official_mark(view.roll_name, pupil)
      is_unresolved = unresolved.get(view)?.get(pupil) == last.mark
      if official is some(other) and other != last.mark and not is_unresolved {
        expected.get_or_insert(view, Map())[pupil] = last.mark
      }

      // This doesn't go by the rule for either list, so it would catch a gap between the two.
      is_in_one_list = is_unresolved != (lost.get(view)?.get(pupil) == last.mark)
      if official != last.mark and not is_in_one_list { is_all_listed = false }
    }
  }

  @found.demand(lost == expected and lost.size == history.lost.size, :wrongly_lost)
  @found.demand(is_all_listed, :lost_silently)
}

fn Model.was_turned_away(self, key: RequestKey) -> Bool {
  @queues.answered.has(key)
    and @queues.made.get(key) is some(made)
    and @record.true_answer(made.submission) is some(:conflict(_) | :key_reused)
}

// A repeat's mark counts as saved. So it's listed or is the official one, or else somebody else has
// marked the pupil in a revision that wasn't shown when it was repeated.
fn Model.is_repeat_accounted_for(
  self,
  view: View,
  pupil: Str,
  repeated: Repeated,
  listed: Marks?,
) -> Bool {
  if listed?.get(pupil) is some(mark) { return mark == repeated.mark }
  last = @record.last_named.get(view.roll_name)?.get(pupil) else return false
  @record.receipts[last.key].submission.marks.get(pupil) == repeated.mark
    or (last.revision > repeated.shown and not @is_own(view.device, last.key))
}

// The pupil's mark under the key with this number is listed or is the official one, or else
// somebody else has marked the pupil in a revision that wasn't shown when it was first entered.
fn Model.is_accounted_for(self, view: View, pupil: Str, number: Int, listed: Marks?) -> Bool {
  key = RequestKey { device: view.device, number }
  if listed?.get(pupil) is some(mark) {
    return @queues.made.get(key)?.submission.marks.get(pupil) == mark
  }

  last = @record.last_named.get(view.roll_name)?.get(pupil) else return false
  if @is_own(view.device, last.key) { return last.key == key }
  @origin_of(key, pupil) is some(origin) and last.revision > origin.shown
}

// What the record holds under this key is the device's own submission, and not an injected one.
fn Model.is_own(self, name: Str, key: RequestKey) -> Bool {
  @record.receipts.get(key) is some(receipt) and @queues.has_made(name, receipt.submission)
}
