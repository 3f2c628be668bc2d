import ./helpers { marks, submission }

const room = Node.device("room")

test "it reads every kind of step" {
  script = """
    # Comments and blank lines are skipped.

    submit room 4B ada=absent zoë=present  # So is this.
    look room 4B\r
    inject room 2 4B 7 ada=present
    lose record
    delay room 1m30s
    repeat record 250ms
    offline room 24h
    crash room 0s
    crash record 5s before-save
    crash record 5s after-save
    \twait 2s
    """
  expected: List<Step> = [
    :submit("room", "4B", marks("-ada +zoë")),
    :look("room", "4B"),
    :inject(submission("room", 2, 7, "+ada")),
    :mishap(:record, :lose),
    :mishap(room, :delay(90s)),
    :mishap(:record, :repeat(250ms)),
    :offline(room, 24h),
    :crash(room, Crash { point: none, downtime: 0s }),
    :crash(:record, Crash { point: :before_save, downtime: 5s }),
    :crash(:record, Crash { point: :after_save, downtime: 5s }),
    :wait(2s),
  ]
  expect parse(script) == expected
}

expect parse("") == []
expect parse("look room class#4 #note") == [:look("room", "class#4")]
expect parse("wait 1s\n\nwait") fails BadLine { number: 3, problem: :wait_usage }
expect parse([0xff]) fails BadLine { number: 1, problem: :not_utf8 }

fn mistake_in(script: Str) -> BadLine? {
  _ = parse(script) catch bad { return bad }
  none
}

fn problem_in(line: Str) -> Problem? { mistake_in(line)?.problem }

test problem_in {
  "dance room"                            => :unknown_step
  "submit room 4B"                        => :submit_usage
  "submit room ada=absent ben=present"    => :bad_name
  "submit record 4B ada=absent"           => :record_as_device
  "submit room 4B ada"                    => :bad_mark
  "submit room 4B ada=late"               => :bad_mark
  "submit room 4B =absent"                => :bad_name
  "submit room 4B ada=absent ada=present" => :repeated_pupil
  "look room"                             => :look_usage
  "look ro\u{1b}om 4B"                    => :bad_name
  "inject room 1 4B 0"                    => :inject_usage
  "inject room 1 4B -1 ada=absent"        => :bad_number
  "inject room 9223372036854775808 4B 0 ada=absent" => :bad_number
  "lose room 1s"                          => :lose_usage
  "delay room"                            => :node_span_usage
  "crash room 1s soon"                    => :crash_usage
  "wait 5"                                => :bad_span
  "wait -1s"                              => :bad_span
  "wait 24h1s"                            => :bad_span
}

table SampleLine | words: Str {
  blank          | ""
  comment        | "# A note."
  submit         | "submit room 4B zoë=absent"
  wait           | "wait 1s # A note."
  mistake        | "wait"
}

// The ways in which editors differ when they save the same lines.
data Layout { has_byte_order_mark: Bool, has_crlf: Bool, has_tabs: Bool, has_last_ending: Bool }

fn saved_as(lines: [SampleLine], layout: Layout) -> Text {
  ending = if layout.has_crlf { "\r\n" } else { "\n" }
  var text = lines.map(line => line.words).join(ending)
  if layout.has_tabs { text = text.replace(" ", "\t") }
  if layout.has_last_ending { text.add(ending) }
  if layout.has_byte_order_mark { "\u{feff}{text}" } else { text }
}

test "a script means what its lines do, in any layout" (lines: List<SampleLine>, layout: Layout) {
  script = saved_as(lines, layout)
  if lines.find(:mistake) is some(index) {
    expect mistake_in(script) == BadLine { number: index + 1, problem: :wait_usage }
  } else {
    expect parse(script) == lines.flat_map(line => parse(line.words))
  }
}
