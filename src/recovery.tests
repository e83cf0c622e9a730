// Which messages answer the gateway's requests, and which ask for its gaps.
import ./helpers { journal_of, recovery_lines }
import ./resolve

pub const day = "> 1 LOGON, < 1 LOGON, > 2 HEARTBEAT, > 3 DECLARATION REF=A KG=5, > 4 HEARTBEAT, "
  + "> 5 AMENDMENT REF=A, > 6 LOGON"

const asked = "{day}, < 4 LOGON, > 7 RESEND FROM=2"

pub fn expect_recovery(shorthand: Str, expected: Str, undone: [Undone] = []) {
  result = resolve.resolve(journal_of(shorthand))
  expect recovery_lines(result) == journal_of(expected)
  expect result.recovery.undone == undone
}

fn span(first: Number, last: Number) -> Span { Span { first, last } }

test "nothing is resent unless it's asked for" { expect_recovery(day, "") }

test "business is resent, and each run of housekeeping is skipped" {
  expect_recovery(
    "{day}, < 2 RESEND FROM=1",
    "> 1 dup GAPFILL TO=2, > 3 dup DECLARATION REF=A KG=5, > 4 dup GAPFILL TO=4, "
      + "> 5 dup AMENDMENT REF=A, > 6 dup GAPFILL TO=6",
  )
}

test "overlapping requests are answered once, in order" {
  expect_recovery(
    "{day}, < 2 RESEND FROM=3 TO=4, < 3 RESEND FROM=2 TO=3",
    "> 2 dup GAPFILL TO=2, > 3 dup DECLARATION REF=A KG=5, > 4 dup GAPFILL TO=4",
  )
}

test "answers are in order of number, whatever order the journal has them in" {
  expect_recovery(
    "> 4 NOTICE, > 3 dup HEARTBEAT, > 1 dup NOTICE, > 2 dup HEARTBEAT, < 1 RESEND FROM=1",
    "> 1 dup NOTICE, > 2 dup GAPFILL TO=3, > 4 dup NOTICE",
  )
}

test "an open request stops at what had been sent" {
  expect_recovery("{day}, < 2 RESEND FROM=6, > 7 DECLARATION REF=B", "> 6 dup GAPFILL TO=6")
  expect_recovery("{day}, < 2 RESEND FROM=7", "")
}

test "a half-answered request outlives a reconnection" {
  expect_recovery(
    "{day}, < 2 RESEND FROM=1 TO=3, > 1 dup GAPFILL TO=2, > 7 LOGON, < 3 LOGON",
    "> 3 dup DECLARATION REF=A KG=5",
  )
}

test "an answered request is answered again only if it's made again" {
  answered = "{day}, < 2 RESEND FROM=5 TO=5, > 5 dup AMENDMENT REF=A"
  expect_recovery("{answered}, < 2 dup RESEND FROM=5 TO=5", "")
  expect_recovery("{answered}, < 3 RESEND FROM=5 TO=5", "> 5 dup AMENDMENT REF=A")
}

test "a faulty resend doesn't answer a request" {
  faulty = each("> 3 DECLARATION REF=A KG=5", "> 3 dup DECLARATION REF=A KG=6")
  expect_recovery("{day}, < 2 RESEND FROM=3 TO=3, {faulty}", "> 3 dup DECLARATION REF=A KG=5")
}

test "a request under an old number isn't believed" {
  expect_recovery("{day}, < 1 RESEND FROM=1", "")
}

test "a reset ends the requests before it" {
  expect_recovery("{day}, < 2 RESEND FROM=1, > 1 LOGON RESET=Y, < 1 LOGON RESET=Y", "")
}

test "a number with no intact copy is neither resent nor skipped" {
  expect_recovery(
    "> 1 LOGON, > ?, > 3 HEARTBEAT, < 1 RESEND FROM=1",
    "> 1 dup GAPFILL TO=1, > 3 dup GAPFILL TO=3",
    [:unanswered(span(2, 2))],
  )
}

test "a request that reaches a damaged last line is left undone" {
  expect_recovery(
    "> 1 LOGON, > ?, < 1 RESEND FROM=1{each("", ", > 3 LOGON")}",
    "> 1 dup GAPFILL TO=1",
    [:unanswered(span(2, 2))],
  )

  // The line may not have been a message at all.
  expect_recovery("> 1 LOGON, > ?, < 1 RESEND FROM=2, > 2 HEARTBEAT", "")
}

test "a number that a heartbeat shared with a declaration isn't skipped" {
  expect_recovery("> 1 HEARTBEAT, > 1 DECLARATION REF=A, < 1 RESEND FROM=1", "", [
    :unanswered(span(1, 1)),
  ])
}

test "a number that a torn declaration may have shared with a logon isn't skipped" {
  torn = journal_of("> 2 DECLARATION REF=A KG=5")[..40] + "\n"
  result = resolve.resolve(
    journal_of("> 1 LOGON") + torn + journal_of("> 2 LOGON, > 3 HEARTBEAT, < 1 RESEND FROM=1")
  )

  expect result.recovery.messages == [message.gap_filler(1, 1), message.gap_filler(3, 3)]
  expect result.recovery.undone == [:unanswered(span(2, 2))]
  expect result.declarations.map(row => (row.standing.status, row.place))
    == [(:missing, :at(span(2, 2)))]
}

// After a restart, the warehouse counts on from the last line that it can read.
type Step = sends(is_declaration: Bool, is_torn: Bool) | restarts

test "no declaration is skipped or left off the list, whichever lines are torn" (
  steps: List<Step>,
) {
  var text = "", count = 0, readable = 0, declared = List<Int>()
  for step in steps + [:restarts, :sends(false, false), :sends(false, false)] {
    :sends(is_declaration, is_torn) = step else {
      count = readable
      continue
    }

    count += 1
    contents = if is_declaration { "DECLARATION REF=D{declared.size}" } else { "HEARTBEAT" }
    text += journal_of(if is_torn { "> ?" } else { "> {count} {contents}" })
    if is_declaration { declared.push(count) }
    if not is_torn { readable = count }
  }

  result = resolve.resolve(text + journal_of("< 1 RESEND FROM=1"))
  for number in declared {
    expect not result.recovery.messages.any(
      sent => sent.kind is :gap_filler(last) and sent.number <= number <= last
    )
    expect result.declarations.any(row => match row.place {
      :at(at) => at.first <= number <= at.last
      :after(last) => last < number
      :unknown => false
    })
  }
}

test "a request for more than was sent is a fault, and the rest of it is answered" {
  shorthand = "{day}, < 2 RESEND FROM=6 TO=999999999999999999"
  expect_recovery(shorthand, "> 6 dup GAPFILL TO=6")
  expect resolve.resolve(journal_of(shorthand)).faults.map(fault => fault.problem)
    == [:never_sent(6)]
}

test "a huge gap in the journal costs nothing" {
  expect_recovery(
    "> 999999999999999999 LOGON, < 1 RESEND FROM=1",
    "> 999999999999999999 dup GAPFILL TO=999999999999999999",
    [:unanswered(span(1, 999999999999999998))],
  )
}

test "each of the gateway's gaps is requested, after the answers" {
  expect_recovery(
    "{day}, < 4 LOGON, < 6 RESEND FROM=6",
    "> 6 dup GAPFILL TO=6, > 7 RESEND FROM=2 TO=3, > 8 RESEND FROM=5 TO=5",
  )
}

test "a gap isn't requested twice" {
  expect_recovery(asked, "")
  expect_recovery("{asked}, < 2 dup NOTICE", "")
  expect_recovery("{asked}, < 6 HEARTBEAT", "> 8 RESEND FROM=5 TO=5")
}

test "a request for part of a gap leaves the rest to be requested" {
  expect_recovery(
    "{day}, < 5 LOGON, > 7 RESEND FROM=3 TO=3",
    "> 8 RESEND FROM=2 TO=2, > 9 RESEND FROM=4 TO=4",
  )
}

test "a gap isn't requested again just because the gateway asks for something else" {
  expect_recovery("{asked}, < 5 RESEND FROM=6 TO=6", "> 6 dup GAPFILL TO=6")
}

test "a gap is requested again if the request or its answer may have been lost" {
  expect_recovery("{asked}, > 8 LOGON, < 5 LOGON", "> 9 RESEND FROM=2 TO=3")
  expect_recovery("{asked}, < ?", "> 8 RESEND FROM=2 TO=3")
  expect_recovery("{asked}, < 3 dup NOTICE", "> 8 RESEND FROM=2 TO=2")
  expect_recovery("{asked}, < 5 RESEND FROM=7", "> 7 dup GAPFILL TO=7, > 8 RESEND FROM=2 TO=3")
}

test "a gap is requested again if its answer came on a line that isn't believed" {
  answer = journal_of("< 2 dup ACK REF=A")
  spoiled =
    each(answer[1..], answer.trim() + journal_of("> 8 HEARTBEAT"), journal_of("< 2 ACK REF=A"))

  recovery = resolve.resolve(journal_of(asked) + spoiled + journal_of("> 9 HEARTBEAT")).recovery
  expect recovery.messages == [message.request(10, 2, 3)]
}

type Spoiling = byte(u8, u8) | cut_short(u8) | joined | unmarked_resend

type Resent = heartbeat | ack | notice

test "however an answer is spoiled, its number is asked for again" (
  resent: Resent,
  spoiling: Spoiling,
) {
  contents = "{resent.name.upper_ascii()} REF=A"
  var answer = copy journal_of("< 3 dup {contents}").bytes
  match spoiling {
    :byte(at, byte) => answer[Int(at) % answer.size] = byte
    :cut_short(at) => answer.truncate(1 + Int(at))
    :joined => answer.truncate(answer.size - 1)
    :unmarked_resend => answer = copy journal_of("< 3 {contents}").bytes
  }

  result = resolve.resolve(concat([
    journal_of("{day}, < 2 HEARTBEAT, < 4 HEARTBEAT, > 7 RESEND FROM=3 TO=3"),
    answer,
    journal_of("> 8 HEARTBEAT, > 9 HEARTBEAT"),
  ]))

  // The line may be unharmed, or have become a comment, which looks like no answer yet.
  if result.faults.is_empty() { return }
  expect result.gaps == [span(3, 3)] and result.recovery.messages == [message.request(10, 3, 3)]
}

test "no number is used that something else may have taken" {
  gap = "{day}, < 3 LOGON"
  expect_recovery("{gap}, > ?", "", [:not_requested(span(2, 2), :count_in_doubt)])
  expect_recovery("{gap}, < 4 RESEND FROM=8", "", [:not_requested(span(2, 2), :count_in_doubt)])
  expect_recovery("{gap}, > ?, > 8 HEARTBEAT", "> 9 RESEND FROM=2 TO=2")
  expect_recovery("{gap}, < 4 LOGOUT", "", [:not_requested(span(2, 2), :logged_out)])
  expect_recovery("{gap}, < 4 LOGOUT, > 7 LOGON", "> 8 RESEND FROM=2 TO=2")
}

test "the last number can be used, and no more" {
  expect_recovery(
    "> 999999999999999998 LOGON, < 2 LOGON, < 4 HEARTBEAT",
    "> 999999999999999999 RESEND FROM=1 TO=1",
    [:not_requested(span(3, 3), :out_of_numbers)],
  )
}

test "either side's logout holds back every request, but a copy of an old one doesn't" {
  gaps = "{day}, < 3 HEARTBEAT, < 5 HEARTBEAT"
  expect_recovery("{gaps}, {each("> 7", "< 6")} LOGOUT", "", [
    :not_requested(span(2, 2), :logged_out),
    :not_requested(span(4, 4), :logged_out),
  ])
  expect_recovery("{gaps}, < 2 dup LOGOUT", "> 7 RESEND FROM=4 TO=4")
}

test "a reset's logon connects like any other" {
  expect_recovery("> 1 LOGOUT, < 1 LOGON RESET=Y, < 3 HEARTBEAT", "> 2 RESEND FROM=2 TO=2")
}
