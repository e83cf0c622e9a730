// resend-resolver JOURNAL [--out FILE]
//
// This is the only module that uses files or the terminal.
must only panic explicitly

import cli
import io
import ./journal
import ./report
import ./resolve

// Works out what brings a warehouse and its customs gateway back into step.
data Options {
  journal: cli.File,  // the messages that the warehouse sent and received
  out: cli.File?,     // save the recovery messages here, as lines for the journal
}

Options is cli.Cli { journal as "JOURNAL", out as "-o --out" }

table Outcome     | exit_code: u8 {
  clean           | 0
  needs_attention | 1
  cannot_start    | 2
  output_lost     | 3
}

fn stop(outcome: Outcome, error: io.Error) -> u8 {
  io.report(outcome.exit_code, "resend-resolver: {error}")
}

// A journal that's piped in can't be traced to its file, so this goes by what the file holds.
fn holds_a_journal(path: Path) -> Bool {
  stat = io.stat(path) else return false
  stat.kind is :file and journal.is_more_than_recovery(io.read(path))
}

fn main() -> u8 {
  // Rule 7: it writes only one file, once it has found that it's not this journal or any other.
  claim never uses files except [files.read, io.save_or_print]
  claim io.save_or_print.calls.size <= 1
  claim before io.save_or_print(out, _) {
    (any io.is_same_file(checked, source) returned is_same {
      not is_same and out == checked and any io.reader(opened) returned _ { opened == source }
    }) and any holds_a_journal(checked) returned is_journal { not is_journal and out == checked }
  }

  options = cli.read<Options>("resend-resolver") catch e { return cli.report(e) }
  if options.out is some(out) {
    is_journal = io.is_same_file(out.path(), options.journal.path()) catch e {
      return stop(:cannot_start, e)
    }

    if is_journal {
      return cli.report(cli.invalid("resend-resolver", "--out is the journal"))
    }

    is_occupied = holds_a_journal(out.path()) catch e { return stop(:cannot_start, e) }
    if is_occupied {
      return cli.report(cli.invalid("resend-resolver", "--out holds a journal"))
    }
  }

  text = io.reader(options.journal.path()).read_all() catch e { return stop(:cannot_start, e) }
  resolution = resolve.resolve(text)
  if options.out is some(out) {
    io.save_or_print(out.path(), add => add(report.recovery_file(resolution))) catch e {
      return stop(:output_lost, e)
    }
  }

  io.with_stdout(add => add(report.render(resolution))) catch e { return stop(:output_lost, e) }

  outcome: Outcome = if resolution.needs_attention() { :needs_attention } else { :clean }
  outcome.exit_code
}
