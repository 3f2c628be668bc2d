// The command that drives the simulation.
import cli
import io
import system
import ./audit
import ./faults { Percent, Rates }
import ./history { History }
import ./report
import ./school_day
import ./script { Line }
import ./simulation { Step }
import ./tally { Tally }

// The rates for made-up days, unless options say otherwise.
const rough_rates = Rates { loss: 20, delay: 20, duplicate: 20, crash: 5 }

// Simulates devices that submit attendance to a record node over an unreliable network.
data Options {
  seed: Int = 1,     // the seed for all that's random
  loss: Percent?,    // the chance that a message is lost
  delay: Percent?,   // the chance that a message is delayed
  repeat: Percent?,  // the chance that a message arrives twice
  crash: Percent?,   // the chance that a node crashes as it handles an input
  command: Command,
}

type Command =
  | play(script: cli.FileOrDash)  // play a script, and print what happens
  | day                           // make up a school day from the seed, and print what happens
  | sweep(days: Days)             // run many made-up days, from the seed on, and print totals

type Days = Int where it >= 1

Options is cli.Cli {
  loss as "--loss PERCENT",
  delay as "--delay PERCENT",
  repeat as "--repeat PERCENT",
  crash as "--crash PERCENT",
  command as "COMMAND"
}

fn Options.rates(self, usual: Rates) -> Rates {
  Rates {
    loss: @loss else usual.loss,
    delay: @delay else usual.delay,
    duplicate: @repeat else usual.duplicate,
    crash: @crash else usual.crash,
  }
}

// The real nodes never break a rule, so this is a port, where a test can put in a run that does.
port Simulator {
  run(steps: [Step], seed: Int, rates: Rates) -> History
}

type RealNodes {}

RealNodes is Simulator {
  fn run(self, steps: [Step], seed: Int, rates: Rates) -> History {
    simulation.run(steps, seed, rates)
  }
}

default Simulator = RealNodes {}

// Returns whether every rule held.
fn run(options: Options) -> Bool {
  match options.command {
    :play(file) => {
      parsed = script.parse(io.reader_or_stdin(file.path()).read_all())
      history = Simulator.run(parsed.steps, options.seed, options.rates(Rates {}))
      print_run(history, parsed.lines)
    }
    // A made-up day plans no faults, so its ending quotes no lines.
    :day => print_run(run_day(options.seed, options.rates(rough_rates)), script_lines: [])
    :sweep(days) => sweep(options.seed, days, options.rates(rough_rates))
  }
}

fn run_day(seed: Int, rates: Rates) -> History {
  Simulator.run(school_day.generate(seed), seed, rates)
}

fn print_run(history: History, script_lines: [Line]) -> Bool {
  violations = audit.violations(history)
  io.with_stdout(add => {
    for timed in history.events { add(report.trace_lines(timed)) }
    add("\n{report.ending(history, script_lines)}")
    add(report.verdict(violations))
  })

  violations.is_empty()
}

// Stops at the first day that breaks a rule.
fn sweep(first_seed: Int, days: Days, rates: Rates) -> Bool {
  var tally = Tally()
  for day in 0..days {
    seed = first_seed +% day  // Any Int is a seed, so the largest is followed by the smallest.
    history = run_day(seed, rates)
    violations = audit.violations(history)
    if not violations.is_empty() {
      io.write_stdout("On the day with --seed {seed}:\n{report.verdict(violations)}")
      return false
    }

    tally.add(history)
  }

  io.write_stdout("In {days.with_noun("day", "days")}:\n{report.totals(tally)}{report.verdict([])}")
  true
}

// Returns the exit code. If cli printed the help itself, losing it would give 101.
fn print_help(lines: [LogLine]) -> u8 {
  io.with_stdout(add => for line in lines { add("{line.unquoted()}\n") }) catch reason {
    return io.report(2, "rollcall: {reason}")
  }

  0
}

fn main() -> u8 {
  // It only exits with 0 if every run was audited, and the audit found nothing.
  claim if result == 0 {
    after Simulator.run(_, _, _) returned history {
      any audit.violations(audited) returned found {
        identical(audited, history) and found.is_empty()
      }
    }
  }

  claim never uses simulation.run except [Simulator.run]

  options = cli.read<Options>("rollcall", prints_help: false) catch e {
    return if e.reason is :help { print_help(e.help) } else { cli.report(e) }
  }

  has_rules_held = run(options) catch e {
    return match e {
      script.BadLine(bad) => {
        io.report(2, "rollcall: line {bad.number}: {system.unquoted_line(bad.message())}")
      }
      io.Error(reason) => io.report(2, "rollcall: {reason}")
    }
  }

  if has_rules_held { 0 } else { 1 }
}
