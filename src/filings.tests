import ./helpers { journal_of, recovery_lines, reset }
import ./holds { Hold }
import ./resolve { Resolution }

// Spaces separate the references.
fn refiled(shorthand: Str, to_refile: Str, confirmed: Str = "") -> Resolution {
  resolve.resolve(journal_of(shorthand), set_of(confirmed), set_of(to_refile))
}

fn set_of(references: Str) -> Set<Text> { Set.of(references.words().map(word => copy word)) }

fn expect_messages(result: Resolution, expected: Str) {
  expect recovery_lines(result) == journal_of(expected)
}

const a = "DECLARATION REF=A KG=5"
const b = "DECLARATION REF=B KG=7"
const cut_off = "> 1 LOGON, < 1 LOGON, > 2 {a}, > 3 {b}, {reset}"

test "a declaration is filed again, however it went missing" {
  lost = each(
    "> 1 {a}, {reset}",
    "> 1 dup {a}, {reset}",
    "> 1 {a}, > 1 dup GAPFILL TO=1",
    "> 1 LOGON, > 1 {a}",
    "> 1 LOGON, > 1 dup {a}",
  )

  result = refiled(lost, "A")
  expect_messages(result, "> 2 {a}")
  expect result.declarations.map(row => (row.standing.status, row.refiled_as)) == [(:missing, 2)]
  expect refiled("{lost}, > 2 {a}", "A").recovery
    == Recovery { undone: [:not_refiled("A", :not_missing(:outstanding))] }
}

test "new filings are in the list's order, after the answers and the requests" {
  expect_messages(
    refiled("{cut_off}, > 2 NOTICE, < 3 RESEND FROM=2", "B A"),
    "> 2 dup NOTICE, > 3 RESEND FROM=2 TO=2, > 4 {a}, > 5 {b}",
  )
}

test "a missing declaration needs a clerk until it's named" {
  expect_messages(refiled(cut_off, "B"), "> 2 {b}")
  expect refiled(cut_off, "B").needs_attention()
  expect not refiled(cut_off, "B A").needs_attention()
  expect not refiled(cut_off, "B", confirmed: "A").needs_attention()
}

fn reason_for_a(shorthand: Str, confirmed: Str) -> Refusal? {
  result = refiled(shorthand, "A", confirmed)
  some(:not_refiled("A", refusal)) = result.recovery.undone.last() else return none
  expect not result.recovery.messages.any(sent => sent.kind is :declaration(_))
  refusal
}

// The gateway wants number 2, whose line is damaged, and has logged out.
const stuck = "> ?, < 2 RESEND FROM=2, < 3 LOGOUT"

test "the first reason that applies is given" {
  expect reason_for_a("> 1 LOGON, < 1 ACK REF=A, {stuck}", "A") == :no_intact_copy
  expect reason_for_a("> 4 DECLARATION REF=A, {cut_off}, {stuck}", "A") == :shared_reference
  expect reason_for_a("{cut_off}, {stuck}, < 4 ACK REF=A", "A") == :not_missing(:acknowledged)
  expect reason_for_a("{cut_off}, {stuck}, > 3 {a}", "A") == :not_missing(:outstanding)
  expect reason_for_a("{cut_off}, {stuck}", "A") == :not_missing(:confirmed)
  expect reason_for_a("{cut_off}, {stuck}", "") == :behind_unanswered
  expect reason_for_a("{cut_off}, > ?, < 2 LOGOUT", "") == :no_number(:count_in_doubt)
  expect reason_for_a("{cut_off}, < 2 LOGOUT", "") == :no_number(:logged_out)
}

test "the last numbers go to the requests, and then by the list's order" {
  result = refiled("{cut_off}, > 999999999999999997 HEARTBEAT, < 3 HEARTBEAT", "B A")
  expect_messages(result, "> 999999999999999998 RESEND FROM=2 TO=2, > 999999999999999999 {a}")
  expect result.recovery.undone == [:not_refiled("B", :no_number(:out_of_numbers))]
}

test "while nothing is safe to send, that reason stands alone" {
  (rest, reason) = each(
    ("> 1 LOGON RESET=Y", Hold.reset_unsettled),
    ("> 1 HEARTBEAT, < 1 HEARTBEAT", Hold.counting_afresh),
  )

  result = refiled("{cut_off}, {rest}", "A B C", confirmed: "B")
  expect result.recovery == Recovery { undone: [:held(reason)] }
  expect result.declarations.map(row => (row.standing, row.refiled_as))
    == [(:cut_off, none), (:confirmed, none)]
}

test "a declaration's own line decides, and not an acknowledgement that came before it" {
  early = "> 1 LOGON, < 1 ACK REF=A, > 2 {a}"
  expect reason_for_a(early, "") == :not_missing(:outstanding)

  result = refiled("{early}, {reset}", "A")
  expect_messages(result, "> 2 {a}")
  expect result.declarations.map(row => row.refiled_as) == [some(2), none]
}

test "a new filing takes the number that a request would, after damaged lines" {
  expect_messages(refiled("{cut_off}, > ?, > ?, > 2 HEARTBEAT", "A"), "> 3 {a}")
}
