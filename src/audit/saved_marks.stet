// Which marks each device has saved, and when each was first entered. The one rule here is that no
// two submissions get one key. The rest is what resolves, repeats and harms are judged by.
part of audit

// When a mark was first entered: the number of its key then, and the revision on the screen.
data Origin { number: Int, shown: Int }

// The last mark that a device saved for a pupil, and the number of its key.
data Saved { mark: Mark, number: Int }

type SavedMarks {
  latest: Map<View, Map<Text, Saved>> = Map(),  // By pupil.
  origins: Map<RequestKey, Origin> = Map(),     // For all that the devices have saved.
  // By pupil, for what a resolve submitted, since those marks are older than their key.
  resolved_origins: Map<RequestKey, Map<Text, Origin>> = Map(),
}

fn SavedMarks.check_entered(
  edit self,
  view: View,
  submission: Submission,
  shown: Int,
  edit found: Findings,
) {
  number = submission.key.number
  found.demand(not @origins.has(submission.key), :key_made_twice)
  @origins[submission.key] = Origin { number, shown }
  edit latest = @latest.get_or_insert(view, Map())
  for pupil, mark in submission.marks { latest[pupil] = Saved { mark, number } }
}

fn SavedMarks.inherit_origins(edit self, key: RequestKey, closed: [Submission]) {
  var origins = Map<Text, Origin>()
  for source in closed {
    for pupil, _ in source.marks {
      if @origin_of(source.key, pupil) is some(origin) { origins[pupil] = origin }
    }
  }

  @resolved_origins[key] = origins
}

fn SavedMarks.origin_of(self, key: RequestKey, pupil: Str) -> Origin? {
  @resolved_origins.get(key)?.get(pupil) else @origins.get(key)
}
