// The real nodes never break a rule, so these tests forge the histories of nodes that do.
import ./helpers { calm_run, marks, morning, resolved, roll, submission, submitted }
import ./faults { Crash }
import ./history { TimedEvent }
import ./machines { CrashPoint }

// The morning roll is accepted, and then the office corrects it.
fn good_run() -> History {
  calm_run([
    :submit("room", "4B", morning.marks),
    :wait(1s),
    :look("desk", "4B"),
    :wait(1s),
    :submit("desk", "4B", marks("+ada")),
  ])
}

fn found_after(forged: Event) -> List<Violation> { found_after_all([forged]) }

fn found_after_all(forged: [Event]) -> List<Violation> {
  var history = good_run()
  for event in forged { history.events.push(TimedEvent { at: 1h, event }) }
  violations(history)
}

fn reply(answered: Submission, response: Response) -> Event {
  :sent(:to_device("room", :receipt(Receipt { submission: answered, response })), [])
}

fn sending(sent: Submission) -> Event { :sent(:from_device("room", :submit(sent)), []) }

fn save(answered: Submission, response: Response) -> Event {
  :record_saved(Receipt { submission: answered, response })
}

test "a good run passes" { expect violations(good_run()) == [] }

test "it notices wrong replies" {
  corrected = roll(2, "+ada +ben@1")
  expect found_after(reply(morning, :conflict(corrected))) == [:retry_differed]
  expect found_after(reply(submission("room", 1, 0, "+cy"), :conflict(corrected)))
    == [:reuse_allowed]
  expect found_after(reply(submission("room", 2, 0, "+cy"), :conflict(corrected)))
    == [:replied_unsaved]
  expect found_after(:sent(:to_device("room", :roll("4B", Roll {})), [])) == [:wrong_roll_sent]
}

test "it notices wrong saves" {
  corrected = roll(2, "+ada +ben@1")
  expect found_after(save(morning, :conflict(corrected)))
    == [:saved_twice, :wrong_final_keys, :wrong_answer, :wrongly_lost, :lost_silently]
  expect found_after(save(submission("lab", 1, 2, "+cy"), :conflict(corrected)))
    == [:misjudged, :wrong_final_keys]
  expect found_after(save(submission("lab", 1, 0, "-ada"), :accepted(roll(3, "-ada +ben@1"))))
    == [:misjudged, :wrong_final_rolls, :wrong_final_keys]
}

test "it notices a roll that's wrong about when a pupil was last named" {
  marked = each("+ada@2 +ben@3", "+ada@2 +ben@1", "+ada@3 +ben@3")
  found = found_after(save(submission("lab", 1, 2, "+ben"), :accepted(roll(3, marked))))
  expect found.has(:misjudged) == (marked != "+ada@2 +ben@3")
}

test "it notices a late roll that undoes a correction, even if its revision looks right" {
  late = submission("lab", 1, 2, "-ada")
  var history = good_run()
  history.events.insert(0, TimedEvent { at: 0s, event: :device_saved("lab", submitted(late)) })
  history.events.push(TimedEvent { at: 1h, event: save(late, :accepted(roll(3, "-ada +ben@1"))) })
  expect violations(history)
    == [:wrong_basis, :undid_later_work, :wrong_final_rolls, :wrong_final_keys, :unanswered]
}

test "it notices a record that has forgotten its rolls" {
  expect violations(History { ..good_run(), record: Record() })
    == [:wrong_final_rolls, :wrong_final_keys]
}

test "it notices faulty devices" {
  expect found_after(:device_saved("room", submitted(submission("room", 1, 1, "+cy"))))
    == [:key_made_twice, :wrong_answer, :went_missing, :wrongly_lost, :lost_silently]
  expect found_after(:device_saved("room", submitted(submission("room", 2, 1, "+cy"))))
    == [:unanswered, :went_missing]

  var history = good_run()
  history.devices.push(Device.recover("lab", [:saw("4B", roll(2, "-ada"))]))
  expect violations(history) == [:invented_roll]
}

test "it notices a device that goes back to an older roll, even if it catches up again" {
  expect found_after_all([:showed("desk", "4B", each(0, 1)), :showed("desk", "4B", 2)])
    == [:went_back]
}

test "it notices a device that ends on an older roll than it had shown" {
  var history = good_run()
  edit desk = history.devices[1]
  own = desk.unheld.values()[0]
  desk = Device.recover("desk", [submitted(own), :saw("4B", roll(1, "-ada +ben"))])
  expect violations(history) == [:unanswered, :went_back]
}

test "it notices a submission from any revision but the one that its device last saw" {
  // The room has seen revision 1, though the record is at 2.
  forged = submission("room", 2, each(0, 2), "+cy")
  expect found_after(:device_saved("room", submitted(forged)))
    == [:wrong_basis, :unanswered, :went_missing]
}

const news = Event.received(:to_device("room", :roll("4B", roll(2, "+ada +ben@1"))))

test "it notices a device that doesn't take in a roll, even if it takes in the next" {
  expect found_after(news) == [:missed_roll]
  expect found_after_all([news, news, :showed("room", "4B", 2)]).has(:missed_roll)
  stale = Event.device_saved("room", submitted(submission("room", 2, 1, "+cy")))
  expect found_after_all([news, stale, :showed("room", "4B", 2)]).has(:missed_roll)

  var history = good_run()
  history.events.retain(timed => timed.event is not :showed("room", _, _))
  expect violations(history) == [:missed_roll]
}

test "only its own crash before saving excuses a device from taking in a roll" {
  (name, point) = (each("room", "desk"), each(CrashPoint.before_save, :after_save))
  found = found_after_all([news, :crashed(:device(name), Crash { point, downtime: 1s })])
  expect found == if name == "room" and point == :before_save { [] } else { [:missed_roll] }
}

test "it notices a device that sends anything but a submission that it saved" {
  sent = each(Submission { ..morning, seen_revision: 1 }, submission("room", 2, 1, "+cy"))
  injection = Event.misbehaved(:device("room"))
  expect found_after(sending(sent)) == [:sent_unsaved]
  expect found_after_all([injection, sending(sent)]) == []
  expect found_after_all([injection, sending(sent), sending(sent)]) == [:sent_unsaved]
}

test "it notices a device that forgets an answer, or shows a wrong one for a while" {
  right = Receipt { submission: morning, response: :accepted(roll(1, "-ada +ben")) }
  expect found_after(:device_saved("room", :answered(right, none))) == [:answered_twice]
  wrong = Receipt { ..right, response: :key_reused }
  expect found_after(:device_saved("room", :answered(wrong, none)))
    == [:answered_twice, :wrong_answer]
}

test "it notices a device that sends a submission ahead of an earlier one" {
  saves = [second, third].map(made => Event.device_saved("room", submitted(made)))
  expect not found_after_all(saves + [sending(second)]).has(:out_of_turn)
  expect found_after_all(saves + [sending(third)]).has(:out_of_turn)
}

test "it notices a device that loses to itself, but lets it lose to another" {
  name = each("desk", "room")  // The desk made the last change.
  stale = submission(name, 2, 1, "+cy")
  found = found_after_all([
    :device_saved(name, submitted(stale)),
    save(stale, :conflict(roll(2, "+ada +ben@1"))),
  ])
  expect found.has(:lost_to_itself) == (name == "desk")
}

// The room has seen revision 1, and holds its third submission behind its second.
const second = submission("room", 2, 1, "+cy")
const third = submission("room", 3, 1, "-cy")

const holding: List<Event> = [
  :device_saved("room", submitted(second)),
  :device_saved("room", submitted(third, second.key)),
]

fn learning(answered: Submission, response: Response, released: Submission?) -> Event {
  :device_saved("room", :answered(Receipt { submission: answered, response }, released))
}

test "it notices a submission that's held wrongly, or isn't held" {
  expect found_after_all(holding) == [:unanswered, :went_missing]
  expect found_after(:device_saved("room", submitted(second, morning.key)))
    == [:wrongly_held, :went_missing]
  fourth = submission("room", 4, 1, "+cy")
  entry = each(submitted(fourth), submitted(fourth, second.key))
  expect found_after_all(holding + [:device_saved("room", entry)])
    == [:wrongly_held, :unanswered, :went_missing]
}

test "it notices a held submission that shares a key, or is sent or answered" {
  expect found_after_all(holding + [:device_saved("room", submitted(third, third.key))])
    == [:entered_twice, :key_made_twice, :unanswered, :went_missing]
  expect found_after_all(holding + [sending(third)])
    == [:sent_unsaved, :out_of_turn, :unanswered, :went_missing]
  expect found_after_all(holding + [learning(third, :key_reused, none)]).has(:answered_early)
}

test "it notices a release with any revision but the right one, or no release" {
  (response, right) = each(
    (Response.accepted(roll(2, "+cy")), 2),
    (:conflict(roll(2, "+ada +ben@1")), 1),
    (:key_reused, 1),
  )
  revision: Int? = each(none, 0, 1, 2, 3)
  released = revision.map(seen_revision => Submission { ..third, seen_revision })
  found = found_after_all(holding + [learning(second, response, released)])
  expect found.has(:wrongly_released) == (revision != right)
}

fn is_release_late(next: [Event]) -> Bool {
  found_after_all(holding + [learning(second, :key_reused, third)] + next).has(:not_sent_at_once)
}

test "it notices a released submission that isn't sent at once, unless its device crashes" {
  expect not is_release_late([sending(third)])
  expect is_release_late([]) and is_release_late([news, sending(third)])

  (name, point) = (each("room", "desk"), each(none, CrashPoint.after_save))
  expect is_release_late([:crashed(:device(name), Crash { point, downtime: 1s })])
    == (name == "desk" or point is none)
}

test "it notices a restart that doesn't send what isn't held, in the order of the keys" {
  other = Submission { ..submission("room", 4, 0, "+dee"), roll_name: "5C" }
  sent: List<Submission> = each([second, other], [other, second], [second], [second, third, other])
  restart: List<Event> = [:device_saved("room", submitted(other)), :restarted(:device("room"))]
  found = found_after_all(holding + restart + sent.map(sending))
  expect found.has(:not_sent_at_once) == (sent != [second, other])
}

// The room has seen revision 1, and is turned away for the desk's mark, which it now shows.
const turned_away = submission("room", 2, 1, "-ada +cy")

const opening: List<Event> = [
  :device_saved("room", submitted(turned_away)),
  learning(turned_away, :conflict(roll(2, "+ada +ben@1")), none),
  :showed("room", "4B", 2),
]

fn resolving_to(numbers: [Int], left_out: Str, rest: Submission?) -> Event {
  :device_saved("room", resolved(numbers, left_out, rest))
}

test "it notices a resolve that closes anything but what's open" {
  numbers: List<Int> = each([2], [], [1, 2], [2, 2])
  closing = resolving_to(numbers, "-ada", submission("room", 3, 2, "+cy"))
  expect found_after_all(opening + [closing]).has(:wrongly_closed) == (numbers != [2])
  expect found_after_all(opening + [closing, closing]).has(:wrongly_closed)
  expect found_after(resolving_to([], "", none)) == [:wrongly_closed]
}

test "it notices a device that has forgotten what's open" {
  (name, roll_name) = (each("room", "desk"), each("4B", "5C"))
  expect found_after_all(opening + [:had_nothing_open(name, roll_name)]).has(:wrongly_closed)
    == (name == "room" and roll_name == "4B")
}

test "it notices a resolve that submits or leaves out the wrong marks" {
  left_out = each("-ada", "", "-ada +cy")
  right = submission("room", 3, 2, "+cy")
  rest: Submission? = each(
    right,
    none,
    submission("room", 3, 2, "-cy"),
    submission("room", 3, 2, "-ada +cy"),
    Submission { ..right, roll_name: "5C" },
  )
  expect found_after_all(opening + [resolving_to([2], left_out, rest)]).has(:wrongly_resolved)
    == (left_out != "-ada" or rest != right)
}

test "it notices a resolve that ignores a later mark, or takes a key for no marks" {
  later = Event.device_saved("room", submitted(submission("room", 3, 2, "-cy")))
  (left_out, rest): (Str, Submission?) = each(
    ("-ada +cy", none),
    ("-ada +cy", submission("room", 4, 2, "")),
    ("-ada", submission("room", 4, 2, "+cy")),
  )
  found = found_after_all(opening + [later, resolving_to([2], left_out, rest)])
  expect found.has(:wrongly_resolved) == (rest is not none)
}

test "what remains of a resolve is audited as any other submission is" {
  stale = submission("room", 2, 1, "+cy")
  found = found_after_all(opening + [resolving_to([2], "-ada", stale)])
  expect found.has(:key_made_twice) and found.has(:wrong_basis)
}

fn accepting(made: Submission) -> Event { save(made, :accepted(roll(made.seen_revision + 1, ""))) }

test "it notices a resolved mark that overwrites one that wasn't shown when it was first entered" {
  text = each("+cy", "-ada +cy")
  rest = submission("room", 3, 2, text)
  found = found_after_all(opening + [resolving_to([2], "", rest), accepting(rest)])
  expect found.has(:undid_newer_mark) == (text != "+cy")
}

test "it goes by when a mark was first entered, even if it has been resolved twice" {
  (once, twice) = (submission("room", 3, 2, "-ada"), submission("room", 4, 2, "-ada"))
  found = found_after_all(
    opening + [
      resolving_to([2], "", once),
      learning(once, :key_reused, none),
      resolving_to([3], "", twice),
      accepting(twice),
    ]
  )
  expect found.has(:undid_newer_mark)
}

test "it notices a resolved mark that overwrites a later one of its device's own" {
  text = each("-cy", "-dee")
  (later, rest) = (submission("room", 3, 2, text), submission("room", 4, 3, "+cy"))
  found = found_after_all(
    opening + [
      :device_saved("room", submitted(later)),
      accepting(later),
      resolving_to([2], "-ada", rest),
      accepting(rest),
    ]
  )
  expect found.has(:undid_newer_mark) == (text == "-cy")
}

// The desk marks Ada first, so the room's roll is turned away. Ben is still to resolve.
fn unresolved_run() -> History {
  calm_run([:submit("desk", "4B", marks("+ada")), :submit("room", "4B", morning.marks)])
}

fn found_if_listed(unresolved: [Str], lost: [Str] = ["-ada"]) -> List<Violation> {
  violations(History {
    ..unresolved_run(),
    unresolved: unresolved.map(listing),
    lost: lost.map(listing),
  })
}

fn listing(text: Str) -> ListedMarks {
  ListedMarks { device: "room", roll_name: "4B", marks: marks(text) }
}

test "it notices an ending that lists too much or too little" {
  expect found_if_listed(["+ben"]) == []
  expect found_if_listed(["-ada +ben"], lost: []) == [:wrongly_listed]
  expect found_if_listed(["+ben", "+ben"]) == [:wrongly_listed]
  expect found_if_listed(["-ben"]) == [:wrongly_listed, :went_missing, :lost_silently]
  expect found_if_listed([]) == [:wrongly_listed, :went_missing, :lost_silently]
}

test "it notices an ending that's wrong about what was lost, or has a mark in both lists" {
  expect found_if_listed(["+ben"], lost: []) == [:wrongly_lost, :lost_silently]
  expect found_if_listed(["+ben"], lost: ["+ada"]) == [:wrongly_lost, :lost_silently]
  expect found_if_listed(["+ben"], lost: ["-ada +ben"]) == [:wrongly_lost, :lost_silently]
  expect found_if_listed(["+ben"], lost: ["-ada +cy"]) == [:wrongly_lost]
  expect found_if_listed(["+ben"], lost: ["-ada", "-ada"]) == [:wrongly_lost]
}

test "it notices a dropped mark, unless somebody else's that wasn't shown has beaten it" {
  // The room had seen its own mark for Ben, and hadn't seen the desk's for Ada.
  text = each("-ada", "-ben", "+cy")
  dropped = submission("room", 2, 1, text)
  found = found_after_all([
    :device_saved("room", submitted(dropped)),
    learning(dropped, :key_reused, none),
    resolving_to([2], text, none),
  ])
  expect found.has(:went_missing) == (text != "-ada")
}

test "a mark that was on the screen doesn't excuse a dropped one" {
  dropped = submission("room", 2, 2, "-ada")
  found = found_after_all([
    :showed("room", "4B", 2),
    :device_saved("room", submitted(dropped)),
    learning(dropped, :key_reused, none),
    resolving_to([2], "-ada", none),
  ])
  expect found.has(:went_missing)
}

fn repeating(number: Int, text: Str) -> Event {
  key = RequestKey { device: "room", number }
  :had_already_saved("room", Repeat { roll_name: "4B", marks: marks(text), key })
}

test "it notices a repeat that's entered again" {
  text = each("+cy", "-cy", "-cy +dee")
  again = Event.device_saved("room", submitted(submission("room", 4, 1, text), third.key))
  expect found_after_all(holding + [again]).has(:entered_twice) == (text == "-cy")
}

test "it notices a repeat of marks that are answered, contradicted or under another key" {
  (number, text) = (each(1, 2, 3), each("-ada +ben", "+cy", "-cy", "-cy +dee"))
  expect found_after_all(holding + [repeating(number, text)]).has(:wrong_repeat)
    == (number != 3 or text != "-cy")
}

test "it notices a repeated mark that has lost to its device's own, or to one that was shown" {
  expect found_after(repeating(1, "-ben")).has(:went_missing)
  expect not found_after(repeating(1, "-ada +ben")).has(:went_missing)
  expect found_after_all([:showed("room", "4B", 2), repeating(1, "-ada +ben")]).has(:went_missing)
}

test "it notices a run that had to be stopped" {
  expect violations(History { ..good_run(), has_gone_quiet: false }) == [:never_went_quiet]
}
