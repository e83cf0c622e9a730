// The warehouse's record of the link: a line for each message that it sent or received.
import ./message { Damage, Message }

pub table Side | mark: Str {
  warehouse    | ">"
  gateway      | "<"
}

pub type Reading = intact(Message) | damaged(Damage) | unmarked

// A line with no mark counts as the warehouse's, since it may have been a declaration.
pub data Entry { line: Int, sender: Side, reading: Reading }

pub fn parse(journal: [u8]) -> List<Entry> {
  var entries = List<Entry>(), line = 0
  for untrimmed in (journal.strip_prefix("\u{feff}") else journal).split('\n') {
    line += 1
    text = untrimmed.trim()
    if not text.is_empty() and not text.starts_with("#") { entries.push(parse_entry(line, text)) }
  }

  entries
}

fn parse_entry(line: Int, text: [u8]) -> Entry {
  for sender in Side.all {
    framed = text.strip_prefix(sender.mark) else continue
    decoded = message.decode(framed.trim_start()) catch damage {
      return Entry { line, sender, reading: :damaged(damage) }
    }

    return Entry { line, sender, reading: :intact(decoded) }
  }

  Entry { line, sender: :warehouse, reading: :unmarked }
}

// The line that records a message from the warehouse.
pub fn sent_line(sent: Message) -> Text { "{Side.warehouse.mark} {sent.encode()}" }
