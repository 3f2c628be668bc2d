// The rules for pressing Submit again: no repeat is entered, and nothing else is taken for one.
part of audit

// A mark in a repeat, and the revision that was on the screen.
data Repeated { mark: Mark, shown: Int }

type Repeats {
  last_alike: Map<(View, Text), RequestKey> = Map(),  // By the spelling of its marks.
  repeated: Map<View, Map<Text, Repeated>> = Map(),   // Until the user enters the pupil anew.
}

fn Repeats.note_entered(edit self, view: View, submission: Submission) {
  @last_alike[(view, spelling(submission.marks))] = submission.key
}

fn Model.check_is_new(edit self, name: Str, submission: Submission) {
  view = view_of(name, submission)
  @found.demand(@repeated_key(view, submission.marks) is none, :entered_twice)
  if edit @repeats.repeated.get(view) is some(repeated) {
    for pupil, _ in submission.marks { repeated.swap_remove(pupil) }
  }
}

fn Model.check_repeat(edit self, name: Str, repeat: Repeat) {
  view = View { device: name, roll_name: repeat.roll_name }
  @found.demand(@repeated_key(view, repeat.marks) == repeat.key, :wrong_repeat)
  shown = @screens.revision(view)
  edit repeated = @repeats.repeated.get_or_insert(view, Map())
  for pupil, mark in repeat.marks { repeated[pupil] = Repeated { mark, shown } }
}

// Returns none unless submitting these marks now would be a repeat.
fn Model.repeated_key(self, view: View, marks: Marks) -> RequestKey? {
  key = try @repeats.last_alike.get((view, spelling(marks)))
  is_new =
    @queues.answered.has(key) or marks.any((pupil, mark) => @is_contradicted(view, pupil, mark))
  if is_new { none } else { key }
}

fn Model.is_contradicted(self, view: View, pupil: Str, mark: Mark) -> Bool {
  last = @saved.latest[view][pupil]
  origin = @saved.origins.get(RequestKey { device: view.device, number: last.number })
  basis = max(origin?.shown else 0, @queues.own_accepted.get(view) else 0)
  shown = @record.version(view.roll_name, @screens.revision(view))?.marks.get(pupil)
  last.mark != mark or (shown is some(other) and other.mark != mark and other.named_at > basis)
}

// A name has no space in it, so only the same marks are spelled alike.
fn spelling(marks: Marks) -> Text {
  marks.map((pupil, mark) => "{pupil}={mark.name}").sorted().join(" ")
}
