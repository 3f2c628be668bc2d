// The rules for what a device shows: it takes in each roll that reaches it, never goes back to an
// older one, and bases a new submission on the one that's on its screen.
part of audit

type Screens {
  shown: Map<View, Int> = Map(),    // The highest revision that has been on the screen.
  reached: Map<View, Int> = Map(),  // The highest that has come in a reply.
}

fn Screens.revision(self, view: View) -> Int { @shown.get(view) else 0 }

fn Screens.check_arrival(edit self, view: View, revision: Int, edit found: Findings) {
  @check_taken_in(view, edit found)
  @reached[view] = max(@reached.get(view) else 0, revision)
}

fn Screens.check_shown(edit self, view: View, revision: Int, edit found: Findings) {
  highest = @revision(view)
  found.demand(revision >= highest, :went_back)
  @shown[view] = max(highest, revision)
}

fn Screens.check_basis(self, view: View, submission: Submission, edit found: Findings) {
  found.demand(submission.seen_revision == @revision(view), :wrong_basis)
  @check_taken_in(view, edit found)
}

fn Screens.check_final(edit self, devices: Map<Text, Device>, edit found: Findings) {
  for view in @shown.keys() {
    revision = devices.get(view.device)?.rolls.get(view.roll_name)?.revision else 0
    @check_shown(view, revision, edit found)
  }

  for view, _ in @reached { @check_taken_in(view, edit found) }
}

fn Screens.check_taken_in(self, view: View, edit found: Findings) {
  found.demand(@revision(view) >= (@reached.get(view) else 0), :missed_roll)
}
