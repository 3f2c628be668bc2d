// One roll's unanswered submissions on a device. Every `submit` searches them, and an outage can
// leave very many, so they're indexed.
import xxh
import ./protocol { Mark, Marks, Submission }

// The indexes count from the first submission that was ever added, so an answer doesn't move them.
pub type Backlog {
  pub readonly entered: Deque<Submission> = Deque(),  // Oldest first.
  answered: Size = 0,
  last_by_digest: Map<Int, Size> = Map(),
  last_by_pupil: Map<Text, Size> = Map(),
}
  claim every _, place in @last_by_digest { place < @answered + @entered.size }
  claim every at, submission in @entered.items() {
    @last_by_digest.get(exact_digest(submission.marks)) is some(place) and place >= @answered + at
  }

  claim every pupil: Text {
    if @last_by_pupil.get(pupil) is some(place) and place >= @answered {
      is_last_naming(@entered.items(), place - @answered, pupil)
    } else {
      every submission in @entered.items() { not submission.marks.has(pupil) }
    }
  }

pub spec fn is_last_with(queue: [Submission], at: Int, marks: Marks) -> Bool {
  0 <= at < queue.size
    and queue[at].marks == marks
    and every later in at + 1..queue.size { queue[later].marks != marks }
}

pub spec fn is_last_naming(queue: [Submission], at: Int, pupil: Str) -> Bool {
  0 <= at < queue.size
    and queue[at].marks.has(pupil)
    and every later in at + 1..queue.size { not queue[later].marks.has(pupil) }
}

pub fn Backlog.new() -> Backlog { Backlog {} }

pub fn Backlog.add(edit self, submission: Submission) {
  claim identical(@entered.items(), (old @entered).items() + [submission])

  place = @answered + @entered.size
  @last_by_digest[digest(submission.marks)] = place
  for pupil, _ in submission.marks {
    invariant every name: Text {
      if submission.marks.has(name) and not _rest.has(name) {
        @last_by_pupil.get(name) == place
      } else {
        @last_by_pupil.get(name) == (old @last_by_pupil).get(name)
      }
    }

    @last_by_pupil[pupil] = place
  }

  @entered.push_back(submission)
}

pub fn Backlog.remove_first(edit self) {
  claim identical(@entered.items(), (old @entered).items()[min(1, (old @entered).size)..])

  if @entered.pop_front() is not none { @answered += 1 }
}

// Returns the last submission that has just these marks.
pub fn Backlog.last_with(self, marks: Marks) -> read Submission? {
  spec queue = @entered.items()
  claim match result {
    some(found) => any at in 0..queue.size {
      is_last_with(queue, at, marks) and identical(queue[at], found)
    }
    none => every submission in queue { submission.marks != marks }
  }

  prove every submission in queue {
    if submission.marks == marks { exact_digest(submission.marks) == exact_digest(marks) }
  } by {
    digest_ignores_order(submission.marks, marks)
  }

  place = try @last_by_digest.get(digest(marks))

  // The first try finds it, unless other marks have the same digest.
  for at in reverse 0..place - @answered + 1 {
    invariant every later in max(at, 0)..queue.size { queue[later].marks != marks }

    if @entered[at].marks == marks { return @entered[at] }
  }

  none
}

pub fn Backlog.last_naming(self, pupil: Str) -> read Submission? {
  spec queue = @entered.items()
  claim match result {
    some(found) => any at in 0..queue.size {
      is_last_naming(queue, at, pupil) and identical(queue[at], found)
    }
    none => every submission in queue { not submission.marks.has(pupil) }
  }

  place = try @last_by_pupil.get(pupil)
  @entered.get(place - @answered)
}

// It's a sum, so the order of the pupils makes no difference.
fn digest(marks: Marks) -> Int {
  claim result == exact_digest(marks)

  marks.map((pupil, mark) => hash(pupil, mark)).sum()
}

spec fn exact_digest(marks: Marks) -> Int {
  marks.entry_list().sum(entry => hash(entry.key, entry.value))
}

fn hash(pupil: Str, mark: Mark) -> Int { Int(xxh.xxh32(pupil, u32(Int(mark)))) }

proof fn digest_ignores_order(a: Marks, b: Marks) {
  require a == b
  claim exact_digest(a) == exact_digest(b)

  permutation_of_equal_maps(a, b)
}
