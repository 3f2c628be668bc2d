import ./helpers { marks, submission }

table Choice | text: Str {
  ada_in     | "+ada"
  ada_out    | "-ada"
  ben_in     | "+ben"
  ada_ben    | "-ada +ben"
  ben_ada    | "+ben -ada"
  swapped    | "+ada -ben"
}

// A change of none is an answer.
test "it finds what a search from the back finds" (changes: List<Choice?>) {
  var backlog = Backlog(), plain = List<Submission>()
  for number, change in changes {
    if change is some(choice) {
      added = submission("room", number, 0, choice.text)
      backlog.add(added)
      plain.push(added)
    } else {
      backlog.remove_first()
      if not plain.is_empty() { _ = plain.remove(0) }
    }

    for wanted in Choice.all.map(choice => marks(choice.text)) {
      expect backlog.last_with(wanted)?.key == plain.last_where(one => one.marks == wanted)?.key
    }

    for pupil in ["ada", "ben", "cy"] {
      expect backlog.last_naming(pupil)?.key == plain.last_where(one => one.marks.has(pupil))?.key
    }
  }
}
