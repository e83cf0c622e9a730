// When nothing is safe to send: while a reset is unsettled, and once both sides have used old
// numbers.
import ./helpers { journal_of }
import ./journal
import ./recovery { Recovery, day, expect_recovery }
import ./resolve

test "nothing is sent while a side may be counting from 1" {
  side = each(">", "<")
  proposed = "{day}, < 2 RESEND FROM=6, {side} 1 LOGON RESET=Y"
  expect_recovery(proposed, "", [:held(:reset_unsettled)])
  resumed = if side == ">" { "> 7 HEARTBEAT" } else { "< 3 HEARTBEAT" }
  expect_recovery("{proposed}, {resumed}", "> 6 dup GAPFILL TO=6")
}

test "a proposal in a side's first line can be given up or agreed, like any other" {
  proposed = "> 1 LOGON, > 2 NOTICE, {each("", "< ?, ")}< 1 LOGON RESET=Y"
  expect_recovery(proposed, "", [:held(:reset_unsettled)])
  expect_recovery("{proposed}, < 9 RESEND FROM=2", "> 2 dup NOTICE, > 3 RESEND FROM=2 TO=8")
  expect_recovery("{proposed}, > 1 LOGON RESET=Y", "")
}

test "a journal that opens with a reset's logon isn't held up by it" {
  opening = each("> 1 LOGON RESET=Y, < 1 LOGON", "< 1 LOGON RESET=Y, > 1 LOGON")
  expect_recovery("{opening}, > 2 NOTICE, < 2 RESEND FROM=2", "> 2 dup NOTICE")
}

test "a side that goes back before it has caught up is answered" {
  expect_recovery(
    "{day}, < 2 RESEND FROM=6, > 1 LOGON RESET=Y, > 2 HEARTBEAT, < 3 LOGON, > 7 HEARTBEAT",
    "> 6 dup GAPFILL TO=6",
  )
  expect_recovery(
    "> 1 LOGON, > 1 LOGON RESET=Y, < 1 LOGON, > 3 NOTICE, < 2 RESEND FROM=3",
    "> 3 dup NOTICE",
  )
}

test "a new count that catches up with the old one isn't a return to it" {
  monday = "> 1 LOGON, < 1 LOGON, > 2 DECLARATION REF=MON, < 2 ACK REF=MON"
  tuesday = "> 1 LOGON RESET=Y, < ?, > 2 DECLARATION REF=TUE, < 2 HEARTBEAT, > 3 HEARTBEAT"
  expect_recovery("{monday}, {tuesday}, < 3 RESEND FROM=2", "", [:held(:reset_unsettled)])
}

test "number 2 isn't a return to an old count of 1" {
  expect_recovery("{day}, < 1 LOGON RESET=Y, < 2 RESEND FROM=3", "", [:held(:reset_unsettled)])
  expect_recovery("> 1 LOGON, > 1 LOGON RESET=Y, < 1 LOGON, > 2 NOTICE, < 2 RESEND FROM=2", "", [
    :held(:reset_unsettled),
  ])
}

test "a new count may have begun on a torn line, before the gateway's logon shows it" {
  expect_recovery(
    "> 1 LOGON, < 1 LOGON, > 2 DECLARATION REF=MON, > ?, {each("> ?", "> 2 HEARTBEAT")}, "
      + "< 1 LOGON RESET=Y, > 3 HEARTBEAT, < 3 RESEND FROM=2",
    "",
    [:held(:reset_unsettled)],
  )
}

test "each of a proposer's damaged lines is allowed one number, and no more" {
  proposed = "{day}, < 2 RESEND FROM=6, > 1 LOGON RESET=Y, > 4 HEARTBEAT, < ?, > ?"
  expect_recovery("{proposed}, > 7 HEARTBEAT", "> 6 dup GAPFILL TO=6")

  reached = "{proposed}, > ?, > 7 HEARTBEAT"
  expect_recovery("{reached}{each("", ", > 20 LOGON")}", "", [:held(:reset_unsettled)])
  expect_recovery("{reached}, > 1 LOGON RESET=Y, < 1 LOGON RESET=Y", "")
}

test "a side that proposes again may go back to its first new count" {
  expect_recovery(
    "> 1 LOGON, > 2 DECLARATION REF=MON, > 1 LOGON RESET=Y, {each("> ?", "> 2 HEARTBEAT")}, "
      + "> 1 LOGON RESET=Y, > 3 HEARTBEAT, < 1 RESEND FROM=2",
    "",
    [:held(:reset_unsettled)],
  )
}

test "nothing is resent across a reset whose two logons are on one line" {
  monday = journal_of("> 1 LOGON, < 1 LOGON, > 2 DECLARATION REF=MON")
  logons = journal_of("> 1 LOGON RESET=Y").trim() + journal_of("< 1 LOGON RESET=Y")
  tuesday = journal_of("> 2 DECLARATION REF=TUE, > 3 HEARTBEAT, < 2 RESEND FROM=2")
  expect resolve.resolve(monday + logons + tuesday).recovery
    == Recovery { undone: [:held(:reset_unsettled)] }
}

type DayLength = Int where 1 <= it <= 6
type Traffic = declaration | request | lost_request
type NextDay = List<Traffic> where it.size <= 24
type Mishap = first_torn | second_torn | joined(kept: u8) | marks_lost | after_comment

fn spoiled_logons(proposer: journal.Side, mishap: Mishap) -> Text {
  (first, second) = if proposer is :warehouse { (">", "<") } else { ("<", ">") }
  logon = "1 LOGON RESET=Y"
  match mishap {
    :first_torn => journal_of("{first} ?, {second} {logon}")
    :second_torn => journal_of("{first} {logon}, {second} ?")
    :joined(kept) => journal_of("{first} {logon}").trim().first_bytes(1 + Int(kept))
      + journal_of("{second} {logon}")
    :marks_lost => journal_of("{first} {logon}")[1..] + journal_of("{second} {logon}")[1..]
    :after_comment => "# a" + journal_of("{first} {logon}") + "# b" + journal_of("{second} {logon}")
  }
}

fn old_day(sent: Int, received: Int) -> Text {
  var text = journal_of("> 1 LOGON, < 1 LOGON")
  for number in 2..=sent { text += journal_of("> {number} DECLARATION REF=OLD{number}") }
  for number in 2..=received { text += journal_of("< {number} HEARTBEAT") }
  text
}

// Both sides count on from `reached`.
fn expect_nothing_old_resent(so_far: Str, reached: Int, next_day: NextDay) {
  var text = copy so_far, sent = reached, received = reached
  for traffic in next_day {
    if traffic is :declaration {
      sent += 1
      text += journal_of("> {sent} DECLARATION REF=NEW{sent}")
    } else {
      received += 1
      if traffic is :request { text += journal_of("< {received} RESEND FROM=1") }
    }

    expect not resolve.resolve(text).recovery.messages
      .any(resent => resent.contents.contains("OLD"))
  }
}

test "however a reset's logons are damaged, nothing from before it is resent" (
  sent_before: DayLength,
  received_before: DayLength,
  proposer: journal.Side,
  mishap: Mishap,
  next_day: NextDay,
) {
  so_far = old_day(sent_before, received_before) + spoiled_logons(proposer, mishap)
  expect_nothing_old_resent(so_far, 1, next_day)
}

test "old numbers from both sides hold up everything, even if nothing was asked for" {
  rest = each("", ", < 3 HEARTBEAT", ", > 7 LOGON, < 2 LOGON, < 3 RESEND FROM=1")
  expect_recovery("{day}, > 6 HEARTBEAT, < 1 HEARTBEAT{rest}", "", [:held(:counting_afresh)])
}

test "a proposed reset, a duplicate or a damaged line isn't the other side's old number" {
  other = each("< 1 LOGON RESET=Y", "< 1 dup HEARTBEAT", "< ?", "> 1 ACK REF=A")
  expect_recovery(
    "{day}, > 6 HEARTBEAT, {other}, < 3 RESEND FROM=6, < 2 dup NOTICE",
    "> 6 dup GAPFILL TO=6",
  )
}

test "an unsettled reset is the only reason given, while it lasts" {
  proposed = "{day}, > 6 HEARTBEAT, < 1 HEARTBEAT, > 1 LOGON RESET=Y"
  expect_recovery(proposed, "", [:held(:reset_unsettled)])
  expect_recovery("{proposed}, > 7 HEARTBEAT", "", [:held(:counting_afresh)])
}

test "an old number that crosses a reset stays in the old series" {
  expect_recovery(
    "{day}, > 1 LOGON RESET=Y, < 1 HEARTBEAT, < 1 LOGON RESET=Y, > 1 HEARTBEAT, < 2 RESEND FROM=1",
    "> 1 dup GAPFILL TO=1",
  )
}

type Restart = plain_logons | logons_lost | logons_torn
type BusyDayLength = Int where 2 <= it <= 6

test "however both sides come to count afresh, nothing from before is resent" (
  sent_before: BusyDayLength,
  received_before: BusyDayLength,
  restart: Restart,
  next_day: NextDay,
) {
  // With no logons to go by, it takes each side's number 2 to show the fresh count.
  start = match restart {
    :plain_logons => "> 1 LOGON, < 1 LOGON, > 2 HEARTBEAT, < 2 HEARTBEAT"
    :logons_lost => "> 2 HEARTBEAT, < 2 HEARTBEAT"
    :logons_torn => "> ?, < ?, > 2 HEARTBEAT, < 2 HEARTBEAT"
  }

  expect_nothing_old_resent(old_day(sent_before, received_before) + journal_of(start), 2, next_day)
}
