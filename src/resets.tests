import ./helpers { journal_of }
import ./journal

// The line numbers in each series, when the shorthand follows two ordinary logons.
fn lines_after_logons(shorthand: Str) -> Text {
  all = split(journal.parse(journal_of("> 7 LOGON, < 7 LOGON, {shorthand}")))
  all.map(series => series.map(entry => "{entry.line}").join(" ")).join(" / ")
}

const ours = "> 1 LOGON RESET=Y"
const theirs = "< 1 LOGON RESET=Y"

test "either side may propose a reset" {
  expect lines_after_logons("{ours}, {theirs}, > 2 HEARTBEAT") == "1 2 / 3 4 5"
  expect lines_after_logons("{theirs}, {ours}, {theirs}, {ours}") == "1 2 / 3 4 / 5 6"
}

test "messages that cross a reset stay in their sender's series" {
  expect lines_after_logons("{ours}, < 8 ACK REF=A, > 2 NOTICE, > ?, > 4 NOTICE, {theirs}")
    == "1 2 4 / 3 5 6 7 8"
}

test "a proposal that's repeated is agreed at its last try" {
  expect lines_after_logons("{ours}, {ours}, {theirs}") == "1 2 3 / 4 5"
}

test "a proposal lapses when it's refused, or its sender gives it up" {
  between = each("< 8 LOGON", "< 8 LOGOUT", "> 8 HEARTBEAT", "> 2 LOGON")
  expect lines_after_logons("{ours}, {between}, {theirs}") == "1 2 3 4 5"
}

test "a duplicate or a damaged line agrees to nothing" {
  expect lines_after_logons("{ours}, {each("< 1 dup LOGON RESET=Y", "< ?")}") == "1 2 3 4"
}

test "a journal may begin with a reset, or be empty" {
  expect split(journal.parse(journal_of(each("{ours}, {theirs}", "")))).size == 1
}
