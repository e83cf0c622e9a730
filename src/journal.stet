// The warehouse's record of the link: a line for each message that it sent or received.
import ./message { Damage, Message }

pub table Side | mark: Str {
  warehouse    | ">"
  gateway      | "<"
}

pub type Reading =
  | intact(Message)
  | damaged(Damage)
  | unmarked
  | joined_to_comment
  | reversed(Message)  // It has one side's mark, but only the other side sends that type.

// How many of a reset's two logons a damaged line may hold, going by how often it shows `RESET=Y|`.
// It holds both if the line break between them was lost.
pub type HiddenLogons = neither | one | both

// A line that doesn't begin with a mark counts as the warehouse's, since it may have been a
// declaration.
pub data Entry { line: Int, sender: Side, reading: Reading, hidden_logons: HiddenLogons = :neither }

// A duplicate is only a copy of an earlier logon.
pub fn Entry.is_reset(self) -> Bool {
  @reading is :intact(message) and message.kind is :reset and not message.is_duplicate
}

pub spec fn is_in_order(entries: [Entry]) -> Bool {
  every later in 0..entries.size {
    every earlier in 0..later { entries[earlier].line < entries[later].line }
  }
}

spec fn lines_of(journal: [u8]) -> [[u8]] {
  (journal.strip_prefix("\u{feff}") else journal).parts('\n')
}

// A mark and an intact message come after something other than `#` and white space.
spec fn hides_message(comment: [u8]) -> Bool {
  opaque
  any at in 0..comment.size {
    comment[at] is '>' | '<'
      and (any before in 0..at { comment[before] != '#' and not comment[before].is_space() })
      and message.is_at_start(comment[at + 1..].trim_start())
  }
}

spec fn is_ignored(text: [u8]) -> Bool {
  text.size == 0 or (text[0] == '#' and not hides_message(text))
}

// The entry has the line's sender, and it has a message only if the line spells that message.
spec fn is_read_from(entry: Entry, text: [u8]) -> Bool {
  is_marked = text.starts_with("<") or text.starts_with(">")
  may_hide_sent = text.contains("TYPE=DECLARATION|")
    or any part in text.parts('>') { part.trim_start().starts_with("LEN=") }
  match entry.reading {
    :unmarked => not is_marked and not text.starts_with("#") and entry.sender is :warehouse
    :joined_to_comment => text.starts_with("#") and entry.sender is :warehouse
    :damaged(_) =>
      is_marked and (entry.sender is :gateway) == (text.starts_with("<") and not may_hide_sent)
    :intact(read) => is_marked
      and (entry.sender is :gateway) == text.starts_with("<")
      and message.spells(text[1..].trim_start(), read)
    :reversed(read) => is_marked
      and (entry.sender is :gateway) == text.starts_with(">")
      and message.spells(text[1..].trim_start(), read)
      and read.kind is :declaration(_) | :acknowledgement(_)
  }
}

// Only the warehouse declares and only the gateway acknowledges, whatever a line's mark says. So a
// damaged line that shows a declaration is the warehouse's too.
spec fn has_possible_sender(entry: Entry, text: [u8]) -> Bool {
  match entry.reading {
    :intact(read) | :reversed(read) => if entry.sender is :warehouse {
      read.kind is not :acknowledgement(_)
    } else {
      read.kind is not :declaration(_)
    }
    :damaged(_) | :unmarked | :joined_to_comment =>
      entry.sender is :warehouse or not text.contains("TYPE=DECLARATION|")
  }
}

// Any line whose message can't be read may be a reset's logon, whatever the damage is.
spec fn notes_reset(entry: Entry, text: [u8]) -> Bool {
  (entry.hidden_logons is :one | :both)
    == (entry.reading is not :intact(_) | :reversed(_) and text.contains("RESET=Y|"))
}

pub fn parse(journal: [u8]) -> List<Entry> {
  // Rule 9: each line gives one entry, in order, unless it's blank or a comment that hides nothing.
  spec lines = lines_of(journal)
  claim result.map(entry => entry.line)
    == range_list(1, lines.size + 1).filter(line => not is_ignored(lines[line - 1].trim()))

  claim is_in_order(result)

  // Rule 5: so a line with the wrong length or checksum gives an entry with no message.
  claim every entry in result {
    1 <= entry.line <= lines.size and is_read_from(entry, lines[entry.line - 1].trim())
  }

  // Rule 6: so no declaration is passed over as the gateway's.
  claim every entry in result { has_possible_sender(entry, lines[entry.line - 1].trim()) }

  // Rule 3: so a reset isn't overlooked because of how its logon was damaged.
  claim every entry in result { notes_reset(entry, lines[entry.line - 1].trim()) }

  var entries = List<Entry>(), line = 0
  for untrimmed in (journal.strip_prefix("\u{feff}") else journal).split('\n') {
    line += 1
    text = untrimmed.trim()
    if text.is_empty() or (text.starts_with("#") and not has_joined_message(text)) { continue }
    entries.push(parse_entry(line, text))
  }

  entries
}

// A message that comes first in a comment was set aside on purpose.
fn has_joined_message(comment: [u8]) -> Bool {
  claim result == hides_message(comment)

  first = comment.find_where(byte => byte != '#' and not byte.is_space()) else return false
  for at in first + 1..comment.size {
    if comment[at] is '>' | '<' and message.starts_intact(comment[at + 1..].trim_start()) {
      return true
    }
  }

  false
}

fn parse_entry(line: Int, text: [u8]) -> Entry {
  claim result.line == line and is_read_from(result, text)
  claim has_possible_sender(result, text) and notes_reset(result, text)

  for marked in Side.all {
    framed = text.strip_prefix(marked.mark) else continue
    decoded = message.decode(framed.trim_start()) catch damage {
      // If a line break was lost, a message of the warehouse's may follow one of the gateway's.
      has_sent = text.contains("TYPE=DECLARATION|")
        or text.split('>').any(part => part.trim_start().starts_with("LEN="))
      return unreadable(line, text, if has_sent { :warehouse } else { marked }, :damaged(damage))
    }

    // The mark is outside the checksum, and `>` is one bit away from `<`.
    sender: Side = match decoded.kind {
      :declaration(_) => :warehouse
      :acknowledgement(_) => :gateway
      else => marked
    }

    return Entry {
      line,
      sender,
      reading: if sender == marked { :intact(decoded) } else { :reversed(decoded) },
    }
  }

  unreadable(
    line,
    text,
    :warehouse,
    if text.starts_with("#") { :joined_to_comment } else { :unmarked },
  )
}

fn unreadable(line: Int, text: [u8], sender: Side, take reading: Reading) -> Entry {
  Entry { line, sender, reading, hidden_logons: hidden_logons_in(text) }
}

fn hidden_logons_in(text: [u8]) -> HiddenLogons {
  (_, some(rest)) = text.cut_bytes("RESET=Y|") else return :neither
  if rest.contains("RESET=Y|") { :both } else { :one }
}

pub spec fn is_sent_line(line: [u8], sent: Message) -> Bool {
  line.starts_with("> ") and message.spells(line[2..], sent)
}

// The line that records a message from the warehouse.
pub fn sent_line(sent: Message) -> Text {
  claim is_sent_line(result, sent)

  "{Side.warehouse.mark} {sent.encode()}"
}

spec fn is_expendable(line: [u8]) -> Bool {
  line.size == 0
    or (line.starts_with(">") and any sent: Message {
      message.spells(line[1..].trim_start(), sent)
        and (sent.is_duplicate or sent.kind is :request(_, _))
    })
}

// True unless each line is blank, or an intact resend, gap filler or request. So a new filing
// counts, since the text may be the only record of it.
pub fn is_more_than_recovery(text: [u8]) -> Bool {
  // Rule 7: otherwise, replacing the text loses nothing but blank lines and recovery messages.
  claim result or every line in text.parts('\n') { is_expendable(line.trim()) }

  text.split('\n').any(line => not line.trim().is_empty() and not is_recovery_line(line.trim()))
}

fn is_recovery_line(line: [u8]) -> Bool {
  framed = line.strip_prefix(Side.warehouse.mark) else return false
  sent = message.decode(framed.trim_start()) catch _ { return false }
  sent.is_duplicate or sent.kind is :request(_, _)
}
