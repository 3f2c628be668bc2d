// The rules for the ending's two lists of marks: each has just the marks that README.md describes,
// and one line for a device and roll.
part of audit

// One of the lists, as the ending has it.
type Listed { marks: Map<View, Marks>, line_count: Int }

fn Listed.new(lines: [ListedMarks]) -> Listed {
  marks =
    Map.of(lines, line => (View { device: line.device, roll_name: line.roll_name }, line.marks))
  Listed { marks, line_count: lines.size }
}

fn Listed.mark(self, view: View, pupil: Str) -> Mark? { @marks.get(view)?.get(pupil) }

fn Listed.has_just(self, expected: Map<View, Marks>) -> Bool {
  @marks == expected and @line_count == expected.size
}

fn Model.check_unresolved(edit self, unresolved: Listed) {
  var expected = Map<View, Marks>()
  for view, _ in @resolves.open {
    (standing, _) = @sift(view, @record.current(view.roll_name).revision)
    if not standing.is_empty() { expected[view] = standing }
  }

  @found.demand(unresolved.has_just(expected), :wrongly_listed)
}

fn Model.check_lost(edit self, unresolved: Listed, lost: Listed) {
  var expected = Map<View, Marks>()
  for view, marks in @saved.latest {
    for pupil, last in marks {
      is_lost = @record.official_mark(view.roll_name, pupil) is some(official)
        and official != last.mark
        and @was_turned_away(view, last)
        and unresolved.mark(view, pupil) != last.mark
      if is_lost { expected.get_or_insert(view, Map())[pupil] = last.mark }
    }
  }

  @found.demand(lost.has_just(expected), :wrongly_lost)
}

fn Model.was_turned_away(self, view: View, saved: Saved) -> Bool {
  key = RequestKey { device: view.device, number: saved.number }
  @queues.answered.has(key)
    and @queues.unheld.get(key) is some(made)
    and @record.true_answer(made.submission) is some(:conflict(_) | :key_reused)
}
