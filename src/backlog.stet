// One roll's unanswered submissions on a device. Every `submit` searches them, and an outage can
// leave very many, so they're indexed.
import xxh
import ./protocol { Marks, Submission }

// The indexes count from the first submission that was ever added, so an answer doesn't move them.
pub type Backlog {
  pub readonly entered: Deque<Submission> = Deque(),  // Oldest first.
  answered: Size = 0,
  last_by_digest: Map<Int, Size> = Map(),
  last_by_pupil: Map<Text, Size> = Map(),
}

pub fn Backlog.new() -> Backlog { Backlog {} }

pub fn Backlog.add(edit self, submission: Submission) {
  place = @answered + @entered.size
  @last_by_digest[digest(submission.marks)] = place
  for pupil, _ in submission.marks { @last_by_pupil[pupil] = place }
  @entered.push_back(submission)
}

pub fn Backlog.remove_first(edit self) {
  if @entered.pop_front() is not none { @answered += 1 }
}

// Returns the last submission that has just these marks.
pub fn Backlog.last_with(self, marks: Marks) -> read Submission? {
  place = try @last_by_digest.get(digest(marks))

  // The first try finds it, unless other marks have the same digest.
  for at in reverse 0..place - @answered + 1 {
    if @entered[at].marks == marks { return @entered[at] }
  }

  none
}

pub fn Backlog.last_naming(self, pupil: Str) -> read Submission? {
  place = try @last_by_pupil.get(pupil)
  @entered.get(place - @answered)
}

// It's a sum, so the order of the pupils makes no difference.
fn digest(marks: Marks) -> Int {
  marks.map((pupil, mark) => Int(xxh.xxh32(pupil, u32(Int(mark))))).sum()
}
