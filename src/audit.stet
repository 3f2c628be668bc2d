// Checks a finished run against the rules, by following what was saved and sent with a plain model
// of its own. Keep it apart from the nodes' code, or one slip could change both.
part audit/record_model, audit/screens, audit/queues
part audit/saved_marks, audit/resolves, audit/repeats, audit/lists, audit/harms

import ./device { Device, Entered, Repeat, Resolution }
import ./ending { ListedMarks }
import ./history { Event, History }
import ./protocol {
  Mark, Marks, Receipt, RecordedMark, RecordedMarks, Reply, RequestKey, Response, Roll, Submission,
}
import ./record { Record }

pub table Violation | message: Str {
  saved_twice       | "the record saved two responses for one key"
  replied_unsaved   | "the record sent a response that it hadn't saved"
  retry_differed    | "a retry didn't get the first response"
  reuse_allowed     | "a key didn't fail for different contents"
  misjudged         | "a submission got the wrong response for its revision"
  undid_later_work  | "a submission was accepted on top of one that came in after it was made"
  wrong_roll_sent   | "the record sent a roll that wasn't the current one"
  wrong_final_rolls | "the final rolls aren't what the accepted submissions add up to"
  wrong_final_keys  | "the final responses aren't those that the record saved"
  key_made_twice    | "a device gave two submissions one key"
  wrong_answer      | "a device shows a response that the record didn't give its submission"
  unanswered        | "a submission was lost or never answered"
  invented_roll     | "a device shows a roll that the record never held"
  went_back         | "a device went back to an older roll than one that it had shown"
  wrong_basis       | "a submission doesn't carry the revision that its device last saw"
  missed_roll       | "a device didn't take in a roll that reached it"
  sent_unsaved      | "a device sent a submission that isn't one that it had saved"
  answered_twice    | "a device saved two responses for one submission"
  out_of_turn       | "a device sent a submission before an earlier one for that roll was answered"
  wrongly_held      | "a submission wasn't held behind just the one that was ahead of it"
  wrongly_released  | "a device didn't release the next held submission, with the right revision"
  answered_early    | "a device took a reply as the answer to a submission that it wasn't sending"
  not_sent_at_once  | "what an answer or a restart made due wasn't sent at once and in order"
  lost_to_itself    | "a submission was a conflict, though nobody else had changed the roll"
  wrongly_closed    | "a resolve didn't close just the submissions that were open"
  wrongly_resolved  | "a resolve didn't submit just the marks that still stood, and name the rest"
  undid_newer_mark  | "a resolved mark overwrote a later one, or one that its device hadn't shown"
  wrongly_listed    | "the ending doesn't list just the marks that are still to resolve"
  went_missing      | "a device's latest mark wasn't accepted, beaten or listed as still to resolve"
  wrongly_lost      | "the ending doesn't list just the marks that lost to somebody else's"
  lost_silently     | "a mark that was turned away, and isn't the official one, isn't in just one list"
  entered_twice     | "a device entered a repeat as a new submission"
  wrong_repeat      | "a device took new marks for a repeat, or named the wrong key"
  never_went_quiet  | "the nodes were still busy long after the last fault"
}

// Returns each kind of violation that the run has, in the order they were found.
pub fn violations(history: History) -> List<Violation> {
  var model = Model {}
  for position, timed in history.events {
    if not is_cut_short(history, position) { model.follow(position, timed.event) }
  }

  model.check_ending(history)
  model.found.violations
}

// A reply doesn't count as having reached a device that crashes before it can save it.
fn is_cut_short(history: History, position: Int) -> Bool {
  history.events[position].event is :received(:to_device(name, _))
    and history.events.get(position + 1)?.event is some(:crashed(:device(victim), crash))
    and victim == name
    and crash.point == :before_save
}

type Findings { violations: List<Violation> = [] }

fn Findings.demand(edit self, holds: Bool, violation: Violation) {
  if not holds { @violations.push_unique(violation) }
}

// A submission, and the position among the events at which it was entered or accepted.
data Placed { submission: Submission, position: Int }

// One roll on one device.
data View { device: Text, roll_name: Text }

fn view_of(name: Str, submission: Submission) -> View {
  View { device: name, roll_name: submission.roll_name }
}

// Each field follows one group of rules, which the file that declares its type gives.
type Model {
  record: RecordModel = RecordModel {},
  screens: Screens = Screens {},
  queues: Queues = Queues {},
  saved: SavedMarks = SavedMarks {},
  resolves: Resolves = Resolves {},
  repeats: Repeats = Repeats {},
  found: Findings = Findings {},
}

fn Model.follow(edit self, position: Int, event: Event) {
  @queues.check_due(event, edit @found)
  match event {
    :device_saved(name, :submitted(entered)) => {
      @check_is_new(name, entered.submission)
      @check_entered(position, name, entered)
    }
    :device_saved(name, :answered(receipt, released)) => @check_answer(name, receipt, released)
    :device_saved(name, :resolved(resolution, remainder)) => {
      @check_resolved(position, name, resolution, remainder)
    }
    :had_nothing_open(name, roll_name) => {
      @resolves.check_nothing_is_open(View { device: name, roll_name }, edit @found)
    }
    :had_already_saved(name, repeat) => @check_repeat(name, repeat)
    :restarted(:device(name)) => @queues.note_restart(name)
    :misbehaved(_) => @queues.note_injection()
    :sent(:from_device(name, :submit(sent)), _) => @queues.check_sent(name, sent, edit @found)
    :received(:to_device(name, reply)) => @check_arrival(name, reply)
    :showed(name, roll_name, revision) => {
      @screens.check_shown(View { device: name, roll_name }, revision, edit @found)
    }
    :record_saved(receipt) => @check_save(position, receipt)
    :sent(:to_device(_, reply), _) => @record.check_reply(reply, edit @found)
    else => {}
  }
}

// The submission may come from a submit or a resolve.
fn Model.check_entered(edit self, position: Int, name: Str, entered: Entered) {
  view = view_of(name, entered.submission)
  @queues.check_entered(position, view, entered, edit @found)
  @saved.check_entered(view, entered.submission, @screens.revision(view), edit @found)
  @screens.check_basis(view, entered.submission, edit @found)
  @repeats.note_entered(view, entered.submission)
}

fn Model.check_answer(edit self, name: Str, receipt: Receipt, released: Submission?) {
  view = view_of(name, receipt.submission)
  @queues.check_answer(view, receipt, @record, edit @found)
  @queues.check_release(view, released, edit @found)
  @resolves.note_answer(view, receipt)
}

fn Model.check_arrival(edit self, name: Str, reply: Reply) {
  (roll_name, revision) = match reply {
    :roll(roll_name, roll) => (roll_name, roll.revision)
    :receipt(Receipt { submission, response: :accepted(roll) | :conflict(roll) })
      if @queues.has_made(name, submission) => (submission.roll_name, roll.revision)
    :receipt(_) => return
  }

  @screens.check_arrival(View { device: name, roll_name }, revision, edit @found)
}

fn Model.check_save(edit self, position: Int, receipt: Receipt) {
  @record.check_save(receipt, edit @found)
  @check_harms_of_save(receipt)
  if receipt.response is :accepted(roll) {
    @record.note_acceptance(position, receipt.submission, roll)
  }
}

fn Model.check_ending(edit self, history: History) {
  @found.demand(history.has_gone_quiet, :never_went_quiet)
  @queues.check_nothing_is_due(edit @found)
  @record.check_final(history.record, edit @found)

  devices = Map.of(history.devices, device => (device.name, device))
  @queues.check_final(devices, @record, edit @found)
  @screens.check_final(devices, edit @found)
  for device in history.devices {
    @found.demand(@record.has_held_all_rolls_of(device), :invented_roll)
  }

  (unresolved, lost) = (Listed(history.unresolved), Listed(history.lost))
  @check_unresolved(unresolved)
  @check_none_went_missing(unresolved)
  @check_lost(unresolved, lost)
  @check_none_lost_silently(unresolved, lost)
}
