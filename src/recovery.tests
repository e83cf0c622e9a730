import ./helpers { journal_of }
import ./journal
import ./resolve

fn recovery_for(shorthand: Str) -> Recovery { resolve.resolve(journal_of(shorthand)).recovery }

fn expect_recovery(shorthand: Str, expected: Str, unanswered: Str = "") {
  recovery = recovery_for(shorthand)
  expect recovery.messages.map(sent => journal.sent_line(sent) + "\n").join("")
    == journal_of(expected)
  expect recovery.unanswered.map(span => span.describe()).join(" ") == unanswered
}

const day = "> 1 LOGON, < 1 LOGON, > 2 HEARTBEAT, > 3 DECLARATION REF=A KG=5, > 4 HEARTBEAT, "
  + "> 5 AMENDMENT REF=A, > 6 LOGON"

test "nothing is resent unless it's asked for" { expect_recovery(day, "") }

test "business is resent, and each run of housekeeping is skipped" {
  expect_recovery(
    "{day}, < 2 RESEND FROM=1",
    "> 1 dup GAPFILL TO=2, > 3 dup DECLARATION REF=A KG=5, > 4 dup GAPFILL TO=4, "
      + "> 5 dup AMENDMENT REF=A, > 6 dup GAPFILL TO=6",
  )
}

test "overlapping requests are answered once, in order" {
  expect_recovery(
    "{day}, < 2 RESEND FROM=3 TO=4, < 3 RESEND FROM=2 TO=3",
    "> 2 dup GAPFILL TO=2, > 3 dup DECLARATION REF=A KG=5, > 4 dup GAPFILL TO=4",
  )
}

test "an open request stops at what had been sent" {
  expect_recovery("{day}, < 2 RESEND FROM=6, > 7 DECLARATION REF=B", "> 6 dup GAPFILL TO=6")
  expect_recovery("{day}, < 2 RESEND FROM=7", "")
}

test "a half-answered request outlives a reconnection" {
  expect_recovery(
    "{day}, < 2 RESEND FROM=1 TO=3, > 1 dup GAPFILL TO=2, > 7 LOGON, < 3 LOGON",
    "> 3 dup DECLARATION REF=A KG=5",
  )
}

test "an answered request is answered again only if it's made again" {
  answered = "{day}, < 2 RESEND FROM=5 TO=5, > 5 dup AMENDMENT REF=A"
  expect_recovery("{answered}, < 2 dup RESEND FROM=5 TO=5", "")
  expect_recovery("{answered}, < 3 RESEND FROM=5 TO=5", "> 5 dup AMENDMENT REF=A")
}

test "a faulty resend doesn't answer a request" {
  faulty = each("> 3 DECLARATION REF=A KG=5", "> 3 dup DECLARATION REF=A KG=6")
  expect_recovery("{day}, < 2 RESEND FROM=3 TO=3, {faulty}", "> 3 dup DECLARATION REF=A KG=5")
}

test "a request under an old number isn't believed" {
  expect_recovery("{day}, < 1 RESEND FROM=1", "")
}

test "a reset ends the requests before it" {
  expect_recovery("{day}, < 2 RESEND FROM=1, > 1 LOGON RESET=Y, < 1 LOGON RESET=Y", "")
}

test "a number with no intact copy is neither resent nor skipped" {
  expect_recovery(
    "> 1 LOGON, > ?, > 3 HEARTBEAT, < 1 RESEND FROM=1",
    "> 1 dup GAPFILL TO=1, > 3 dup GAPFILL TO=3",
    unanswered: "2",
  )
}

test "a number that a heartbeat shared with a declaration isn't skipped" {
  expect_recovery("> 1 HEARTBEAT, > 1 DECLARATION REF=A, < 1 RESEND FROM=1", "", unanswered: "1")
}

test "a request for more than was sent is a fault, and the rest of it is answered" {
  shorthand = "{day}, < 2 RESEND FROM=6 TO=999999999999999999"
  expect_recovery(shorthand, "> 6 dup GAPFILL TO=6")
  expect resolve.resolve(journal_of(shorthand)).faults.map(fault => fault.problem)
    == [:never_sent(6)]
}

test "a huge gap in the journal costs nothing" {
  expect_recovery(
    "> 999999999999999999 LOGON, < 1 RESEND FROM=1",
    "> 999999999999999999 dup GAPFILL TO=999999999999999999",
    unanswered: "1-999999999999999998",
  )
}
