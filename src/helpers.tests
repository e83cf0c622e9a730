// What the tests share. They write journals in the shorthand that `line_of` describes.
import ./frame
import ./journal
import ./resolve { Resolution }

pub const logons = "> 1 LOGON, < 1 LOGON"
pub const reset = "> 1 LOGON RESET=Y, < 1 LOGON RESET=Y"

// Turns shorthand such as "> 2 dup DECLARATION REF=A" into a journal's line, with its length and
// checksum. A sender's mark followed by "?" stands for a damaged line.
pub fn line_of(shorthand: Str) -> Text {
  words = shorthand.words().list()
  if words[1] == "?" { return "{words[0]} LEN=21|SEQ=\n" }
  is_duplicate = words[2] == "dup"
  contents = words[(if is_duplicate { 3 } else { 2 })..].join("|")
  mark = if is_duplicate { "DUP=Y|" } else { "" }
  "{words[0]} {frame.wrap("SEQ={words[1]}|{mark}TYPE={contents}|")}\n"
}

// Commas separate the lines.
pub fn journal_of(shorthand: Str) -> Text {
  shorthand.split(',').filter(line => not line.is_blank()).map(line => line_of(line)).join("")
}

// The line, with the wrong checksum.
pub fn damaged(shorthand: Str) -> Text { "{line_of(shorthand).cut_text("SUM=").0}SUM=00000000|\n" }

// The recovery messages, as they'd be added to the journal.
pub fn recovery_lines(result: Resolution) -> Text {
  result.recovery.messages.map(sent => journal.sent_line(sent) + "\n").join("")
}
