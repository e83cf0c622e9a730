// Types that are named as housekeeping, and where they meet the other rules.
import ./faults { Problem }
import ./helpers { journal_of, recovery_lines }
import ./numbers
import ./resolve { Resolution }

fn resolved(shorthand: Str, routine_types: [Text]) -> Resolution {
  resolve.resolve(journal_of(shorthand), routine_types: Set.of(routine_types))
}

fn problems_of(result: Resolution) -> List<Problem> { result.faults.map(fault => fault.problem) }

test "a named type shares a gap filler with other housekeeping" {
  result =
    resolved("> 1 LOGON, > 2 STATUS, > 3 A=é, > 4 NOTICE, < 1 RESEND FROM=1", ["STATUS", "A=é"])
  expect recovery_lines(result) == journal_of("> 1 dup GAPFILL TO=3, > 4 dup NOTICE")
}

test "a name changes nothing unless it's exactly a type that wasn't housekeeping" {
  shorthand = "> 1 LOGON, > 2 STATUS DESK=1, > 1 dup GAPFILL TO=2, < 1 RESEND FROM=1"
  name =
    each("", "status", "STAT", "STATUS ", "STATUS|DESK=1", "DESK", "LOGON", "RESEND", "GAPFILL")
  expect resolved(shorthand, [name]) == resolved(shorthand, [])
}

test "a declaration isn't housekeeping, even if its type is named" {
  asked = "> 1 STATUS, > 2 DECLARATION REF=A, < 1 RESEND FROM=1"
  expect recovery_lines(resolved(asked, ["DECLARATION", "STATUS"]))
    == journal_of("> 1 dup GAPFILL TO=1, > 2 dup DECLARATION REF=A")
  expect problems_of(resolved("{asked}, > 1 dup GAPFILL TO=2", ["DECLARATION", "STATUS"]))
    == [:skips_business(2)]
}

test "a named type isn't skipped if a declaration may have had its number" {
  sharing = each(
    "> ?, > 2 STATUS",
    "> 2 STATUS, > 2 DECLARATION REF=A",
    "> 2 STATUS, > 2 dup DECLARATION REF=A",
  )
  result =
    resolved("> 1 STATUS, {sharing}, > 3 STATUS, < 1 RESEND FROM=1", ["STATUS", "DECLARATION"])
  expect recovery_lines(result) == journal_of("> 1 dup GAPFILL TO=1, > 3 dup GAPFILL TO=3")
  expect result.recovery.undone == [:unanswered(numbers.single(2))]
}

test "a number that can't be skipped holds up a new filing, as a heartbeat's does" {
  text = journal_of(
    "> 1 DECLARATION REF=A, > 1 dup GAPFILL TO=1, > ?, > 2 {each("STATUS", "HEARTBEAT")}, < 1 RESEND FROM=2"
  )
  result = resolve.resolve(text, to_refile: Set.of(["A"]), routine_types: Set.of(["STATUS"]))
  expect result.recovery.messages == []
  expect result.recovery.undone
    == [:unanswered(numbers.single(2)), :not_refiled("A", :behind_unanswered)]
}

test "a named acknowledgement may be skipped, and still acknowledges" {
  result = resolved("> 1 DECLARATION REF=A, < 1 ACK REF=A, < 1 dup GAPFILL TO=1", ["ACK"])
  expect result.faults == []
  expect result.declarations.map(row => row.standing.status) == [:acknowledged]
}

test "either side may skip a named type, in any series" {
  side = each(">", "<")
  skips = "{side} 2 STATUS, {side} 2 dup GAPFILL TO=2"
  shorthand = "> 1 LOGON, < 1 LOGON, {skips}, > 1 LOGON RESET=Y, < 1 LOGON RESET=Y, {skips}"
  expect problems_of(resolved(shorthand, [])) == [:skips_business(2), :skips_business(2)]
  expect problems_of(resolved(shorthand, ["STATUS"])) == []
}
