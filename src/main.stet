// rollcall FIELD BULLETIN
import cli
import io
import sockets
import system
import tasks
import ./base { Base, Tries, default_tries }
import ./field { Field }
import ./protocol { Bulletin, BundleSize, Percent, sends_per_percent }
import ./report
import ./simulation { Setup }

// Delivers a bulletin to a field of simulated radios, and reports each shelter's answer.
data Options {
  field: cli.FileOrDash,       // the radios and who hears whom, as JSON
  bulletin: BulletinText,      // what to tell the shelters
  number: BulletinNumber = 1,  // the bulletin's number, which each answer has to quote
  // give up after N tries in a row find nothing new, or N plus three at most
  tries: Tries = default_tries,
  bundle: BundleSize = 1,  // the most answers that a relay may send in one transmission
  keep: Percent = 0,       // the percentage of charge to leave in every relay
  seed: Int = 1,           // decides which transmissions a faint link loses
  log: Bool,               // print every transmission on standard error
  pace: Pace = 0s,         // the real time that a slot takes, as in 100ms
}

Options is cli.Cli {
  field as "FIELD", bulletin as "BULLETIN", keep as "--keep P", pace as "--pace DURATION"
}

type BulletinText = Text where not it.is_blank(), "can't be blank"
type BulletinNumber = Int where it >= 1
type Pace = Duration where it >= 0s

table Exit     | code: u8 {
  all_reached  | 0
  some_missing | 1
  bad_input    | 2
  output_lost  | 3
}

fn give_up(exit: Exit, message: Str) -> u8 {
  io.report(exit.code, "rollcall: {system.unquoted_line(message)}")
}

fn call_roll(radios: Field, options: Options) -> Base {
  // The base is told to keep the crew's percentage of a full battery's 1,000 sends.
  claim before base.call_roll(keep: kept) { kept * 100 == options.keep * 1000 }

  bulletin = Bulletin { number: options.number, text: options.bulletin }
  setup = Setup {
    bulletin,
    tries: options.tries,
    bundle_size: options.bundle,
    keep: options.keep * sends_per_percent,
    seed: options.seed,
    pace: options.pace,
  }

  simulation.run(radios, setup, traffic => {
    if options.log {
      io.print_error(report.log_lines(traffic, radios.names).join("\n"))
    }
  })
}

fn call_and_report(source: [u8], options: Options) -> u8 {
  radios = field.parse(source) catch e { return give_up(:bad_input, "can't read the field: {e}") }
  outcome = call_roll(radios, options)
  tasks.uncanceled(forever, () => io.write_stdout(report.summary(outcome, radios.names))) catch e {
    return give_up(:output_lost, "the report is incomplete: {e}")
  }

  if outcome.survey.roll.missing().is_empty() {
    Exit.all_reached.code
  } else {
    Exit.some_missing.code
  }
}

fn main() -> u8 {
  options = cli.read<Options>("rollcall") catch e { return cli.report(e) }
  source = io.reader_or_stdin(options.field.path()).read_all() catch e {
    return give_up(:bad_input, "can't read the field: {e}")
  }

  // A signal cuts the roll call short, but never the report. Only a second Ctrl-C can do that.
  (code, received) =
    sockets.until_signal([:int, :term, :hup], forever, () => call_and_report(source, options))
  if received is some(signal) and code != Exit.output_lost.code { Signals.exit_with_signal(signal) }
  code
}
