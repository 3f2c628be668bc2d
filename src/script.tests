import ./helpers { Fault, marks, submission }

const room = Node.device("room")

test "it reads every kind of step" {
  script = """
    # Comments and blank lines are skipped.

    submit room 4B ada=absent zoë=present  # So is this.
    resolve room 4B
    look room 4B\r
    inject room 2 4B 7 ada=present
    lose record
    delay room 1m30s
    repeat record 250ms
    offline room 24h
    crash room 0s
    crash record 5s before-save
    crash record 5s after-save
    \twait 2s
    """
  expected: List<Step> = [
    :submit("room", "4B", marks("-ada +zoë")),
    :resolve("room", "4B"),
    :look("room", "4B"),
    :inject(submission("room", 2, 7, "+ada")),
    :mishap(:record, :lose),
    :mishap(room, :delay(90s)),
    :mishap(:record, :duplicate(250ms)),
    :offline(room, 24h),
    :crash(room, Crash { point: none, downtime: 0s }),
    :crash(:record, Crash { point: :before_save, downtime: 5s }),
    :crash(:record, Crash { point: :after_save, downtime: 5s }),
    :wait(2s),
  ]
  expect parse(script).steps == expected
}

expect parse("").steps == []
expect parse("look room class#4 #note").steps == [:look("room", "class#4")]
expect parse("wait 1s\n\nwait") fails BadLine { number: 3, problem: :wait_usage, found: none }
expect parse([0xff]) fails BadLine { number: 1, problem: :not_utf8, found: none }

fn mistake_in(script: Str) -> BadLine? {
  _ = parse(script) catch bad { return bad }
  none
}

fn problem_in(line: Str) -> Problem? { mistake_in(line)?.problem }

test problem_in {
  "dance room"                            => :unknown_step
  "submit room 4B"                        => :submit_usage
  "submit room ada=absent ben=present"    => :bad_name
  "submit record 4B ada=absent"           => :record_as_device
  "submit room 4B ada"                    => :bad_mark
  "submit room 4B ada=late"               => :bad_mark
  "submit room 4B =absent"                => :bad_name
  "submit room 4B #7=absent"              => :mark_as_comment
  "submit room 4B ada=absent ada=present" => :marked_twice
  "resolve room"                          => :resolve_usage
  "resolve room 4B ada=absent"            => :resolve_usage
  "resolve record 4B"                     => :record_as_device
  "resolve room 4B"                       => :unknown_device
  "look room"                             => :look_usage
  "look ro\u{1b}om 4B"                    => :bad_name
  "inject room 1 4B 0"                    => :inject_usage
  "inject room 1 4B -1 ada=absent"        => :bad_number
  "inject room 9223372036854775808 4B 0 ada=absent" => :bad_number
  "lose room 1s"                          => :lose_usage
  "delay room"                            => :node_span_usage
  "crash room 1s soon"                    => :crash_usage
  "wait 5"                                => :bad_span
  "wait -1s"                              => :bad_span
  "wait 24h1s"                            => :bad_span
}

table SampleLine | words: Str {
  blank          | ""
  comment        | "# A note."
  submit         | "submit room 4B zoë=absent"
  wait           | "wait 1s # A note."
  mistake        | "wait"
}

table Ending | chars: Str {
  lf         | "\n"
  cr         | "\r"
  crlf       | "\r\n"
}

// The other ways in which editors differ when they save the same lines.
data Layout { has_byte_order_mark: Bool, has_tabs: Bool, has_last_ending: Bool }

fn saved_as(lines: [(SampleLine, Ending)], layout: Layout) -> Text {
  var text = ""
  for index, (line, ending) in lines {
    text.add(line.words)
    if text.ends_with("\r") and ending == :lf { text.add(" ") }  // Or the two would be one CR LF.
    if index < lines.size - 1 or layout.has_last_ending { text.add(ending.chars) }
  }

  if layout.has_tabs { text = text.replace(" ", "\t") }
  if layout.has_byte_order_mark { "\u{feff}{text}" } else { text }
}

test "a script means what its lines do, in any layout" (
  ended: List<(SampleLine, Ending)>,
  layout: Layout,
) {
  script = saved_as(ended, layout)
  lines = ended.map(((line, _)) => line)
  if lines.find(:mistake) is some(index) {
    expect mistake_in(script) == BadLine { number: index + 1, problem: :wait_usage }
  } else {
    parsed = parse(script)
    expect parsed.steps == lines.flat_map(line => parse(line.words).steps)
    for line in parsed.lines {
      expect line.words == lines[line.number - 1].words.cut('#').0.trim()
    }
  }
}

// Two of these differ only in case, and the last is also the roll's and the pupil's name.
table SampleName | word: Str {
  room           | "room"
  capital        | "Room"
  misspelt       | "recrod"
  other          | "x"
}

table Deed | verb: Str | rest: Str {
  submit   | "submit"  | "x x=absent"
  look     | "look"    | "x"
  inject   | "inject"  | "1 x 0 x=absent"
}

// A fault with no name is the record's.
type NodeLine =
  | deed(Deed, SampleName)
  | fault(Fault, SampleName?)
  | resolve(SampleName)
  | comment(SampleName)

fn NodeLine.words(self) -> Text {
  match self {
    :deed(deed, name) => "{deed.verb} {name.word} {deed.rest}"
    :fault(fault, name) => fault.line(name?.word else "record")
    :resolve(name) => "resolve {name.word} x"
    :comment(name) => "# look {name.word} x"
  }
}

test "a script is refused at its first fault or resolve for a node that takes no part" (
  lines: List<NodeLine>,
) {
  script = lines.map(line => line.words()).join("\n")
  index = lines.find_where(line => {
    line is :fault(_, some(name)) | :resolve(name)
      and not Deed.all.any(deed => lines.has(:deed(deed, name)))
  })

  expect mistake_in(script)?.number == index.map(at => at + 1)

  // A line that can't be read is reported first, though it comes later.
  expect mistake_in("{script}\nwait")?.problem == :wait_usage
}

table Commented | words: Str                      | has_marks: Bool {
  nothing       | ""                              | false
  submit        | "submit room 4B ada=absent"     | true
  inject        | "inject room 1 4B 0 ada=absent" | true
  look          | "look room 4B"                  | false
  lose          | "lose record"                   | false
  wait          | "wait 1s"                       | false
}

table NamePiece | chars: Str {
  hash          | "#"
  digit         | "7"
  letter        | "ë"
}

type Spelling = List<NamePiece> where it.size <= 3

fn marks_in(step: Step) -> Marks? {
  if step is :submit(_, _, given) | :inject(Submission { marks: given, .. }) { given } else { none }
}

test "a line of marks is either refused, or read with every one of them" (
  others: List<(Spelling, Mark)>,
  is_injected: Bool,
) {
  written = others.map(((spelling, mark)) => (spelling.map(piece => piece.chars).join(""), mark))
  start = if is_injected { Commented.inject } else { Commented.submit }
  line = start.words + written.map(((pupil, mark)) => " {pupil}={mark.name}").join("")
  pupils = Set.of(written.map(((pupil, _)) => pupil))
  parsed = parse(line) catch _ {
    expect pupils.size < written.size or pupils.any(pupil => pupil.get(0) is none | some('#'))
    return
  }

  expect marks_in(parsed.steps[0]) == Map.of_pairs(written + [("ada", Mark.absent)])
}

test "a comment is only refused if it begins like a mark, on a line that takes marks" {
  line = each(Commented.all)
  (comment, is_like_mark) = each(
    ("#7=absent", true),
    ("#=present is a note", true),
    ("#a=b=absent", true),
    ("# ben=absent", false),
    ("#note #7=absent", false),
    ("#absent", false),
    ("#7=absent?", false),
    ("#too=late", false),
  )
  if line.has_marks and is_like_mark {
    expect mistake_in("{line.words} {comment}")?.message().contains("can't begin with #") == true
  } else {
    expect parse("{line.words} {comment}") == parse(line.words)
  }
}

// All of Unicode's White_Space, but for the five that end a word or a line.
const other_spaces = "\u{b}\u{85}\u{a0}\u{1680}\u{2000}\u{2001}\u{2002}\u{2003}\u{2004}\u{2005}"
  + "\u{2006}\u{2007}\u{2008}\u{2009}\u{200a}\u{2028}\u{2029}\u{202f}\u{205f}\u{3000}"

// Each place where a step has a name, with NAME in it.
fn places_for_names() -> List<Text> {
  deeds: List<Text> = [
    "submit NAME x x=absent",
    "submit x NAME x=absent",
    "submit x x NAME=absent",
    "inject NAME 1 x 0 x=absent",
    "inject x 1 NAME 0 x=absent",
    "inject x 1 x 0 NAME=absent",
    "resolve NAME x",
    "resolve x NAME",
    "look NAME x",
    "look x NAME",
  ]
  deeds + Fault.all.map(fault => fault.line("NAME"))
}

test "no name in any step has white space anywhere in it" {
  line = each(places_for_names())
  for space in other_spaces.chars {
    for name in ["{space}", "{space}a", "a{space}b", "a{space}"] {
      expect mistake_in(line.replace("NAME", name))?.message().contains("space") == true
    }
  }
}

test "a name can have any other character that's hard to see" {
  (line, name) = (each(places_for_names()), each("a\u{200b}", "a\u{2060}", "a\u{feff}", "e\u{308}"))
  expect mistake_in("look x x\nlook NAME x\n{line}".replace("NAME", name)) is none
  expect parse("look {name} x").steps == [:look(name, "x")]
}
