// Makes up a script from a seed. It has few rolls and pupils, so that submissions often collide.
import random
import ./faults { Node, random_span }
import ./protocol { Mark, Marks, RequestKey, Submission }
import ./simulation { Step }

data Class { roll_name: Text, room: Text, pupils: List<Text> }

const classes = [
  Class { roll_name: "4B", room: "room-4", pupils: ["ada", "ben", "cy"] },
  Class { roll_name: "5C", room: "room-5", pupils: ["dee", "eve", "flo"] },
]

const office_devices: List<Text> = ["office", "nurse"]
const happenings_in_a_day = 20

pub fn generate(seed: Int) -> List<Step> {
  var rng = random.stream(seed, 1)  // The faults have a generator of their own.
  var steps = List<Step>()
  for _ in 0..happenings_in_a_day {
    steps.append(happening(edit rng))
    if rng.below(2) == 0 { steps.push(resolution(edit rng)) }
    steps.push(:wait(random_span(edit rng)))
  }

  steps
}

fn happening(edit rng: random.Rng) -> List<Step> {
  class = pick(edit rng, classes)
  staff = pick(edit rng, office_devices)
  whole_roll = random_marks(edit rng, class.pupils)
  correction = random_marks(edit rng, [pick(edit rng, class.pupils)])
  match rng.below(10) {
    0..=2 => [:submit(class.room, class.roll_name, whole_roll)]
    3..=6 => [:look(staff, class.roll_name), :wait(1s), :submit(staff, class.roll_name, correction)]
    7 => [:look(class.room, class.roll_name)]
    8 => [:offline(pick(edit rng, [Node.device(class.room), :record]), random_span(edit rng))]
    else => {
      // The key may be one that the room has used, or one that it will use later.
      key = RequestKey { device: class.room, number: rng.between(1, 3) }
      seen_revision = rng.below(4)
      [:inject(Submission { key, roll_name: class.roll_name, seen_revision, marks: whole_roll })]
    }
  }
}

// It comes straight after a happening, so that it often races with a submission.
fn resolution(edit rng: random.Rng) -> Step {
  class = pick(edit rng, classes)
  device = if rng.below(3) == 0 { pick(edit rng, office_devices) } else { class.room }
  :resolve(device, class.roll_name)
}

fn random_marks(edit rng: random.Rng, pupils: [Text]) -> Marks {
  Map.of(pupils, pupil => (pupil, pick(edit rng, Mark.all)))
}

fn pick<T: Copy>(edit rng: random.Rng, choices: [T]) -> T {
  rng.choice(choices) else panic("there's nothing to choose from")
}
