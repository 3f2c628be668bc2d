// The rules for resolving: it closes just what's open, and submits just the marks that stand.
part of audit

type Resolves {
  open: Map<View, List<Submission>> = Map(),  // Turned away and not yet resolved, oldest first.
}

fn Resolves.note_answer(edit self, view: View, receipt: Receipt) {
  if receipt.response is :conflict(_) | :key_reused {
    @open.get_or_insert(view, []).push(receipt.submission)
  }
}

fn Resolves.check_nothing_is_open(self, view: View, edit found: Findings) {
  found.demand(not @open.has(view), :wrongly_closed)
}

fn Model.check_resolved(
  edit self,
  position: Int,
  name: Str,
  resolution: Resolution,
  remainder: Entered?,
) {
  view = View { device: name, roll_name: resolution.roll_name }
  (standing, left_out) = @sift(view, @screens.revision(view))
  closed = @resolves.open.swap_remove(view)
  @found.demand(closed?.map(open => open.key) == resolution.closed, :wrongly_closed)
  @found.demand(resolution.left_out == left_out, :wrongly_resolved)
  entered = remainder else {
    @found.demand(standing.is_empty(), :wrongly_resolved)
    return
  }

  submission = entered.submission
  is_right = submission.roll_name == view.roll_name and submission.marks == standing
  @found.demand(is_right and not standing.is_empty(), :wrongly_resolved)
  @check_entered(position, name, entered)
  if closed is some(sources) { @saved.inherit_origins(submission.key, sources) }
}

// Returns the open marks that stand and those that are left out, going by the roll at `revision`.
fn Model.sift(self, view: View, revision: Int) -> (Marks, Marks) {
  var standing: Marks = Map(), left_out: Marks = Map()
  submissions = @resolves.open.get(view) else return (standing, left_out)
  roll = @record.version(view.roll_name, revision) else Roll {}
  for open in submissions.reversed() {
    for pupil, mark in open.marks {
      if standing.has(pupil) or left_out.has(pupil) { continue }
      is_named = (roll.marks.get(pupil)?.named_at else 0) > open.seen_revision
      is_last = @saved.latest.get(view)?.get(pupil)?.number == open.key.number
      if is_last and not is_named { standing[pupil] = mark } else { left_out[pupil] = mark }
    }
  }

  (standing, left_out)
}
