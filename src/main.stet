// rollcall FIELD BULLETIN
import cli
import io
import system
import ./base { Tries, default_tries }
import ./field
import ./protocol { Bulletin }
import ./report
import ./simulation { Setup }

// Delivers a bulletin to a field of simulated radios, and reports each shelter's answer.
data Options {
  field: cli.FileOrDash,         // the radios and who hears whom, as JSON
  bulletin: BulletinText,        // what to tell the shelters
  number: BulletinNumber = 1,    // the bulletin's number, which each answer has to quote
  tries: Tries = default_tries,  // give up after this many searches in a row find nothing new
  seed: Int = 1,                 // decides which transmissions a faint link loses
}

Options is cli.Cli { field as "FIELD", bulletin as "BULLETIN" }

type BulletinText = Text where not it.is_blank(), "can't be blank"
type BulletinNumber = Int where it >= 1

table Exit     | code: u8 {
  all_reached  | 0
  some_missing | 1
  bad_input    | 2
  output_lost  | 3
}

fn give_up(exit: Exit, message: Str) -> u8 {
  io.report(exit.code, "rollcall: {system.unquoted_line(message)}")
}

fn main() -> u8 {
  options = cli.read<Options>("rollcall") catch e { return cli.report(e) }
  radios = field.parse(io.reader_or_stdin(options.field.path()).read_all()) catch e {
    return give_up(:bad_input, "can't read the field: {e}")
  }

  setup = Setup {
    bulletin: Bulletin { number: options.number, text: options.bulletin },
    tries: options.tries,
    seed: options.seed,
  }

  outcome = simulation.run(radios, setup, _ => {})
  io.write_stdout(report.summary(outcome, radios.names)) catch e {
    return give_up(:output_lost, "the report is incomplete: {e}")
  }

  if outcome.survey.missing().is_empty() { Exit.all_reached.code } else { Exit.some_missing.code }
}
