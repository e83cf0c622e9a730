// resend-resolver JOURNAL [--out FILE]
//
// This is the only module that uses files or the terminal.
must only panic explicitly

import cli
import io
import ./report
import ./resolve

// Works out what brings a warehouse and its customs gateway back into step.
data Options {
  journal: cli.File,  // the messages that the warehouse sent and received
  out: cli.File?,     // save the recovery messages here, as lines for the journal
}

Options is cli.Cli { journal as "JOURNAL", out as "-o --out" }

table Outcome     | exit_code: u8 {
  clean           | 0
  needs_attention | 1
  cannot_start    | 2
  output_lost     | 3
}

fn stop(outcome: Outcome, error: io.Error) -> u8 {
  io.report(outcome.exit_code, "resend-resolver: {error}")
}

fn main() -> u8 {
  options = cli.read<Options>("resend-resolver") catch e { return cli.report(e) }
  if options.out is some(out) {
    is_journal = io.is_same_file(out.path(), options.journal.path()) catch e {
      return stop(:cannot_start, e)
    }

    if is_journal {
      return cli.report(cli.invalid("resend-resolver", "--out is the journal"))
    }
  }

  journal = io.reader(options.journal.path()).read_all() catch e { return stop(:cannot_start, e) }
  resolution = resolve.resolve(journal)
  if options.out is some(out) {
    io.save_or_print(out.path(), add => add(report.recovery_file(resolution))) catch e {
      return stop(:output_lost, e)
    }
  }

  io.with_stdout(add => add(report.render(resolution))) catch e { return stop(:output_lost, e) }

  outcome: Outcome = if resolution.needs_attention() { :needs_attention } else { :clean }
  outcome.exit_code
}
