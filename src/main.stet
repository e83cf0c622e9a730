// resend-resolver JOURNAL [--confirmed FILE]... [--refile REF]... [--housekeeping TYPE]...
//   [--out FILE]
//
// This is the only module that uses files or the terminal.
must only panic explicitly

import cli
import io
import ./customs
import ./journal
import ./report
import ./resolve

// Works out what brings a warehouse and its customs gateway back into step.
data Options {
  journal: cli.File,          // the messages that the warehouse sent and received
  confirmed: List<cli.File>,  // a list of references that customs has, one on each line
  refile: List<Text>,         // file the missing declaration with this reference again
  housekeeping: List<Text>,   // count this type as housekeeping, unless it's DECLARATION
  out: cli.File?,             // save the recovery messages here, as lines for the journal
}

Options is cli.Cli {
  journal as "JOURNAL",
  refile as "--refile REF",
  housekeeping as "--housekeeping TYPE",
  out as "-o --out"
}

table Outcome     | exit_code: u8 {
  clean           | 0
  needs_attention | 1
  cannot_start    | 2
  output_lost     | 3
}

fn stop(outcome: Outcome, error: io.Error) -> u8 {
  io.report(outcome.exit_code, "resend-resolver: {error}")
}

fn refuse(reason: LogLine) -> u8 { cli.report(cli.invalid("resend-resolver", reason)) }

// A journal that's piped in can't be traced to its file, so this goes by what the file holds.
fn would_lose_data(out: cli.File) -> Bool {
  // These are written as streams, even if they've been redirected to a file.
  if out.text() is "/dev/stdout" | "/dev/fd/1" | "/dev/stderr" | "/dev/fd/2" { return false }

  stat = io.stat(out.path()) else return false
  stat.kind is :file and journal.is_more_than_recovery(io.read(out.path()))
}

fn main() -> u8 {
  // Rule 7: it writes only one file, once it has found that nothing in it would be lost.
  claim never uses files except [files.read, io.save_or_print]
  claim io.save_or_print.calls.size <= 1
  claim before io.save_or_print(out, _) {
    io.reader returned _ and any would_lose_data(checked) returned is_occupied {
      not is_occupied and out == checked.path()
    }
  }

  // That goes for each file that it has read, or checking customs' list alone would do.
  claim before io.save_or_print(out, _) {
    every io.reader(opened) returned _ {
      any io.is_same_file(checked, source) returned is_same {
        not is_same and out == checked and opened == source
      }
    }
  }

  options = cli.read<Options>("resend-resolver") catch e { return cli.report(e) }
  if options.out is some(out) {
    is_journal = io.is_same_file(out.path(), options.journal.path()) catch e {
      return stop(:cannot_start, e)
    }

    if is_journal { return refuse("--out is the journal") }
    for at, list in options.confirmed {
      invariant every done in options.confirmed[..at] {
        any io.is_same_file(checked, source) returned is_same {
          not is_same and out.path() == checked and done.path() == source
        }
      }

      is_list = io.is_same_file(out.path(), list.path()) catch e { return stop(:cannot_start, e) }
      if is_list { return refuse("--out is the --confirmed list") }
    }

    is_occupied = would_lose_data(out) catch e { return stop(:cannot_start, e) }
    if is_occupied {
      return refuse("--out holds a journal or a new filing, or other data that would be lost")
    }
  }

  var confirmed = Set<Text>(), lists_read = Set<(Int, Int)>()
  for list in options.confirmed {
    is_journal = io.is_same_file(list.path(), options.journal.path()) catch e {
      return stop(:cannot_start, e)
    }

    if is_journal { return refuse("--confirmed is the journal") }

    // Opening a named pipe for a second time would wait forever.
    found = io.stat(list.path()) catch e { return stop(:cannot_start, e) }
    if found is some(stat) and not lists_read.add((stat.device, stat.inode)) { continue }

    listed = io.reader(list.path()).read_all() catch e { return stop(:cannot_start, e) }
    references = customs.references_in(listed) catch _ {
      return refuse("--confirmed is in UTF-16, so save it as UTF-8")
    }

    // The first list may be large, so it isn't copied.
    if confirmed.is_empty() { confirmed = references } else { confirmed.add_all(references) }
  }

  text = io.reader(options.journal.path()).read_all() catch e { return stop(:cannot_start, e) }
  resolution =
    resolve.resolve(text, confirmed, Set.of(options.refile), Set.of(options.housekeeping))
  if options.out is some(out) {
    io.save_or_print(out.path(), add => add(report.recovery_file(resolution))) catch e {
      return stop(:output_lost, e)
    }
  }

  io.with_stdout(add => add(report.render(resolution))) catch e { return stop(:output_lost, e) }

  outcome: Outcome = if resolution.needs_attention() { :needs_attention } else { :clean }
  outcome.exit_code
}
