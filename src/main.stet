// resend-resolver JOURNAL [--confirmed FILE]... [--refile REF]... [--housekeeping TYPE]...
//   [--out FILE]
//
// This is the only module that uses files or the terminal.
must only panic explicitly

import cli
import io
import ./customs
import ./journal
import ./report
import ./resolve

// Works out what brings a warehouse and its customs gateway back into step.
data Options {
  journal: cli.File,          // the messages that the warehouse sent and received
  confirmed: List<cli.File>,  // a list of references that customs has, one on each line
  refile: List<Text>,         // file the missing declaration with this reference again
  housekeeping: List<Text>,   // count this type as housekeeping, unless it's DECLARATION
  out: cli.File?,             // save the recovery messages here, as lines for the journal
}

Options is cli.Cli {
  journal as "JOURNAL",
  refile as "--refile REF",
  housekeeping as "--housekeeping TYPE",
  out as "-o --out"
}

table Outcome     | exit_code: u8 {
  clean           | 0
  needs_attention | 1
  cannot_start    | 2
  output_lost     | 3
}

// Why the files on the command line can't be used as they're given.
table Misuse      | reason: LogLine {
  out_is_journal  | "--out is the journal"
  out_is_list     | "--out is the --confirmed list"
  out_has_data    | "--out holds a journal or a new filing, or other data that would be lost"
  list_is_journal | "--confirmed is the journal"
  list_in_utf16   | "--confirmed is in UTF-16, so save it as UTF-8"
}

fn main() -> u8 {
  // Rule 7: it writes only one file, once it has found that nothing in it would be lost.
  claim never uses files except [files.read, io.save_or_print]
  claim io.save_or_print.calls.size <= 1
  claim before io.save_or_print(out, _) {
    io.reader returned _ and any would_lose_data(checked) returned is_occupied {
      not is_occupied and out == checked.path()
    }
  }

  // That goes for each file that it has read, or checking customs' list alone would do.
  claim before io.save_or_print(out, _) {
    every io.reader(opened) returned _ {
      any io.is_same_file(checked, source) returned is_same {
        not is_same and out == checked and opened == source
      }
    }
  }

  options = cli.read<Options>("resend-resolver") catch e { return cli.report(e) }
  (confirmed, text) = {
    if options.out is some(out) { guard_out(out, options) }
    (read_confirmed(options), io.reader(options.journal.path()).read_all())
  } catch e {
    return match e {
      Misuse(misuse) => cli.report(cli.invalid("resend-resolver", misuse.reason))
      io.Error(error) => stop(:cannot_start, error)
    }
  }

  resolution =
    resolve.resolve(text, confirmed, Set.of(options.refile), Set.of(options.housekeeping))
  if options.out is some(out) {
    io.save_or_print(out.path(), add => add(report.recovery_file(resolution))) catch e {
      return stop(:output_lost, e)
    }
  }

  io.with_stdout(add => add(report.render(resolution))) catch e { return stop(:output_lost, e) }

  outcome: Outcome = if resolution.needs_attention() { :needs_attention } else { :clean }
  outcome.exit_code
}

fn stop(outcome: Outcome, error: io.Error) -> u8 {
  io.report(outcome.exit_code, "resend-resolver: {error}")
}

// Fails if saving to `out` would replace an input, or anything else that has to be kept.
fn guard_out(out: cli.File, options: Options) {
  if io.is_same_file(out.path(), options.journal.path()) { fail Misuse.out_is_journal }
  for at, list in options.confirmed {
    invariant every done in options.confirmed[..at] {
      any io.is_same_file(checked, source) returned is_same {
        not is_same and out.path() == checked and done.path() == source
      }
    }

    if io.is_same_file(out.path(), list.path()) { fail Misuse.out_is_list }
  }

  if would_lose_data(out) { fail Misuse.out_has_data }
}

// True if `out` is a file with anything but recovery messages and blank lines in it. Going by its
// contents protects any file, even one that's piped in or isn't an input at all.
fn would_lose_data(out: cli.File) -> Bool {
  // These are written as streams, even if they've been redirected to a file.
  if out.text() is "/dev/stdout" | "/dev/fd/1" | "/dev/stderr" | "/dev/fd/2" { return false }

  stat = io.stat(out.path()) else return false
  stat.kind is :file and journal.is_more_than_recovery(io.read(out.path()))
}

// The references on all of customs' lists.
fn read_confirmed(options: Options) -> Set<Text> {
  var confirmed = Set<Text>(), lists_read = Set<(Int, Int)>()
  for list in options.confirmed {
    if io.is_same_file(list.path(), options.journal.path()) { fail Misuse.list_is_journal }

    // Opening a named pipe for a second time would wait forever.
    found = io.stat(list.path())
    if found is some(stat) and not lists_read.add((stat.device, stat.inode)) { continue }

    listed = io.reader(list.path()).read_all()
    references = customs.references_in(listed) catch _ { fail Misuse.list_in_utf16 }

    // The first list may be large, so it isn't copied.
    if confirmed.is_empty() { confirmed = references } else { confirmed.add_all(references) }
  }

  confirmed
}
