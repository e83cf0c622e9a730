// The report that the duty clerk reads.
import printf
import ./declarations { Listing }
import ./journal
import ./message { Message }
import ./numbers { Span }
import ./recovery { Undone }
import ./resolve { Resolution }

pub fn render(resolution: Resolution) -> Text {
  [
    section("Counters in series {resolution.series}", counters(resolution)),
    section("Declarations", resolution.declarations.map(listing_line)),
    section("Recovery messages", resolution.recovery.messages.map(journal.sent_line)),
    section("Left undone", resolution.recovery.undone.map(undone_line)),
    section(
      "Faults",
      resolution.faults.map(fault => "line {fault.line}: {fault.problem.describe()}"),
    ),
  ].join("\n")
}

spec fn joined(lines: [Text]) -> [u8] { lines.flat_map(line => line.bytes + "\n") }

spec fn are_lines_of(lines: [Text], messages: [Message]) -> Bool {
  lines.size == messages.size
    and every at, line in lines { journal.is_sent_line(line, messages[at]) }
}

// The file is a line for each message, in order, and nothing else.
pub spec fn is_file_of(file: [u8], messages: [Message]) -> Bool {
  any lines: List<Text> { are_lines_of(lines, messages) and file == joined(lines) }
}

// Unlike the report, this has each message's exact bytes.
pub fn recovery_file(resolution: Resolution) -> Text {
  claim is_file_of(result, resolution.recovery.messages)

  lines = resolution.recovery.messages.map(journal.sent_line)
  var file = ""
  for at, line in lines {
    invariant file.bytes == joined(lines[..at])

    file.add("{line}\n")
  }

  prove are_lines_of(lines, resolution.recovery.messages)
  file
}

fn listing_line(listing: Listing) -> Text {
  place = match listing.place {
    :at(span) => "series {listing.series}, number {span.describe()}"
    :after(number) => "series {listing.series}, after number {number}"
    :unknown => "series {listing.series}"
  }

  var line = "{listing.standing.status.name.pad_end(12)}  {(listing.reference else "?").pad_end(12)}  {place}"
  if listing.refiled_as is some(number) {
    line += ": it's being filed again as number {number}"
  } else if not listing.standing.note.is_empty() {
    line += ": {listing.standing.note}"
  }

  if listing.shares_reference { line += " (its reference is shared, so check with customs)" }
  line
}

fn undone_line(undone: Undone) -> Text {
  match undone {
    :unanswered(span) =>
      "the gateway wants {span.describe()}, which can't be resent or safely skipped"
    :not_requested(span, obstacle) =>
      "can't ask for the gateway's {span.describe()}: {obstacle.reason}"
    :not_refiled(reference, refusal) => "can't file {reference} again: {refusal.describe()}"
    :held(:reset_unsettled) =>
      "nothing is safe to send until the proposed reset is agreed or given up"
    :held(:counting_afresh) =>
      "nothing is safe to send, since both sides have used old numbers and may be counting afresh"
  }
}

fn counters(resolution: Resolution) -> List<Text> {
  var gateway = "gateway has reached {resolution.received}"
  if not resolution.gaps.is_empty() { gateway += ", without {listed(resolution.gaps)}" }
  ["warehouse has reached {resolution.sent}", gateway]
}

fn listed(spans: [Span]) -> Text { spans.map(span => span.describe()).join(", ") }

// The lines may quote the journal, which mustn't be able to control the terminal.
fn section(title: Str, lines: [Text]) -> Text {
  if lines.is_empty() { return "{title}: none\n" }
  var text = "{title}:\n"
  for line in lines { text.add("  {printf.replace_control_chars(line)}\n") }
  text
}
