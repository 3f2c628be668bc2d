// The harms that the rules are there to prevent: a mark overwrites one that its maker hadn't seen,
// loses to its own device, or goes missing. These checks don't go by the rules for revisions,
// resolves, repeats or the lists, so they would catch a flaw in those rules themselves.
part of audit

// Call this before the record's model notes an acceptance, since it goes by the one before.
fn Model.check_harms_of_save(edit self, receipt: Receipt) {
  submission = receipt.submission
  made = @queues.unheld.get(submission.key) else return
  if made.submission != submission { return }
  @check_who_was_last(made, receipt.response)
  if receipt.response is :accepted(_) and @saved.resolved_origins.has(submission.key) {
    is_harmless = submission.marks.all((pupil, _) => @may_overwrite(submission, pupil))
    @found.demand(is_harmless, :undid_newer_mark)
  }
}

// This goes by who did what, and in what order. A submission may follow its device's own, since
// that one was entered before it, and was checked in the same way.
fn Model.check_who_was_last(edit self, made: Placed, response: Response) {
  last = @record.last_accepted.get(made.submission.roll_name) else return
  is_own = @queues.has_made(made.submission.key.device, last.submission)
  match response {
    :accepted(_) => @found.demand(is_own or last.position < made.position, :undid_later_work)
    :conflict(_) => @found.demand(not is_own, :lost_to_itself)
    :key_reused => {}
  }
}

// However often a mark has been resolved, this goes by when it was first entered. The pupil's last
// mark has to have been on the screen then, or else be an earlier one of the device's own.
fn Model.may_overwrite(self, resolved: Submission, pupil: Str) -> Bool {
  last = @record.last_named.get(resolved.roll_name)?.get(pupil) else return true
  origin = @saved.origin_of(resolved.key, pupil) else return false
  last.revision <= origin.shown
    or (@is_own(resolved.key.device, last.key)
      and @saved.origin_of(last.key, pupil) is some(other)
      and other.number < origin.number)
}

// Each device's latest mark for a pupil is accounted for, whether it was saved or repeated.
fn Model.check_none_went_missing(edit self, unresolved: Listed) {
  are_saved_there = @saved.latest.all((view, marks) => {
    marks.all((pupil, last) => @is_accounted_for(view, pupil, last.number, unresolved))
  })

  are_repeats_there = @repeats.repeated.all((view, marks) => {
    marks.all((pupil, last) => @is_repeat_accounted_for(view, pupil, last, unresolved))
  })

  @found.demand(are_saved_there and are_repeats_there, :went_missing)
}

// The pupil's mark under the key with this number is listed or is the official one, or else
// somebody else has marked the pupil in a revision that wasn't shown when it was first entered.
fn Model.is_accounted_for(self, view: View, pupil: Str, number: Int, unresolved: Listed) -> Bool {
  key = RequestKey { device: view.device, number }
  if unresolved.mark(view, pupil) is some(mark) {
    return @queues.unheld.get(key)?.submission.marks.get(pupil) == mark
  }

  last = @record.last_named.get(view.roll_name)?.get(pupil) else return false
  if @is_own(view.device, last.key) { return last.key == key }
  @saved.origin_of(key, pupil) is some(origin) and last.revision > origin.shown
}

// A repeat's mark counts as saved. So it's listed or is the official one, or else somebody else has
// marked the pupil in a revision that wasn't shown when it was repeated.
fn Model.is_repeat_accounted_for(
  self,
  view: View,
  pupil: Str,
  repeated: Repeated,
  unresolved: Listed,
) -> Bool {
  if unresolved.mark(view, pupil) is some(mark) { return mark == repeated.mark }
  last = @record.last_named.get(view.roll_name)?.get(pupil) else return false
  @record.receipts[last.key].submission.marks.get(pupil) == repeated.mark
    or (last.revision > repeated.shown and not @is_own(view.device, last.key))
}

// No latest mark that was turned away falls between the two lists, or is in both, unless it's the
// official one anyway.
fn Model.check_none_lost_silently(edit self, unresolved: Listed, lost: Listed) {
  is_all_listed = @saved.latest.all((view, marks) => {
    marks.all((pupil, last) => {
      is_unresolved = unresolved.mark(view, pupil) == last.mark
      is_lost = lost.mark(view, pupil) == last.mark
      is_unresolved != is_lost
        or @record.official_mark(view.roll_name, pupil) == last.mark
        or not @was_turned_away(view, last)
    })
  })

  @found.demand(is_all_listed, :lost_silently)
}

// What the record holds under this key is the device's own submission, and not an injected one.
fn Model.is_own(self, name: Str, key: RequestKey) -> Bool {
  @record.receipts.get(key) is some(receipt) and @queues.has_made(name, receipt.submission)
}
