import ./helpers { journal_of, reset }
import ./resolve

fn list_for(shorthand: Str) -> List<Listing> { resolve.resolve(journal_of(shorthand)).declarations }

fn standings(shorthand: Str) -> Text {
  list_for(shorthand).map(row => "{row.reference else "?"} {row.standing.name}").join(", ")
}

const a = "DECLARATION REF=A KG=5"
const sent = "> 1 LOGON, < 1 LOGON, > 2 {a}"

test "a declaration is outstanding until the gateway acknowledges it" {
  expect standings(sent) == "A awaited"
  expect standings("{sent}, < 2 RESEND FROM=2") == "A wanted"
  expect standings("{sent}, < 2 RESEND FROM=2, > 2 dup {a}") == "A awaited"
  expect standings("{sent}, < {each("2", "9", "2 dup")} ACK REF=A") == "A acknowledged"
  expect standings("{sent}, > 3 DECLARATION REF=B, < 2 ACK REF=A") == "B awaited, A acknowledged"
}

test "an acknowledgement that isn't believed doesn't count" {
  unbelieved = each("< 1 ACK REF=A", "< 1 dup ACK REF=A", "< ?", "> 3 ACK REF=A")
  expect standings("{sent}, {unbelieved}") == "A awaited"
}

test "a reset cuts off a declaration, until it's acknowledged or filed again" {
  expect standings("{sent}, {reset}") == "A cut_off"
  expect standings("{sent}, {reset}, < 2 ACK REF=A") == "A acknowledged"
  expect standings("{sent}, > 1 LOGON RESET=Y, < 2 ACK REF=A, < 1 LOGON RESET=Y")
    == "A acknowledged"
  expect list_for("{sent}, {reset}, > 2 HEARTBEAT, > 3 {a}, < 2 RESEND FROM=2 TO=2")
    == [Listing { standing: :awaited, reference: "A", series: 2, place: :at(numbers.single(3)) }]
}

test "a skipped declaration is missing, until it's asked for or filed again" {
  skipped = "{sent}, < 2 RESEND FROM=1, > 1 dup GAPFILL TO=2"
  expect standings(skipped) == "A skipped"
  expect standings("{skipped}, < 3 RESEND FROM=2") == "A wanted"
  expect standings("{skipped}, > 3 {a}") == "A awaited"
}

test "a declaration under an old number is missing, unless it's a copy" {
  expect standings("{sent}, > 2 DECLARATION REF=B") == "B misnumbered, A awaited"
  expect standings("{sent}, > 2 {a}") == "A awaited"
}

test "a number with no intact copy is missing, in any series" {
  expect list_for("> 1 LOGON, > 4 HEARTBEAT, > ?, {reset}").map(row => (row.series, row.place))
    == [(1, :at(Span { first: 2, last: 3 })), (1, :after(4))]
  expect standings("> 1 LOGON, > 3 HEARTBEAT, > 2 dup GAPFILL TO=2") == "? unrecorded"
}

test "each damaged line may have shared a fresh number, but a duplicate says what it was" {
  expect list_for("> ?, > ?, > 1 LOGON, > 2 {a}, > 3 HEARTBEAT")
      .map(row => (row.standing, row.place))
    == [(:reused, :at(Span { first: 1, last: 2 })), (:awaited, :at(numbers.single(2)))]
  expect standings("> ?, > ?, > 1 LOGON") == "? reused, ? unrecorded"
  expect standings("> ?, > 1 dup LOGON, > 2 HEARTBEAT, < ?, > 3 HEARTBEAT") == ""
}

test "the gateway may acknowledge a declaration whose line is damaged" {
  damaged = "> ?, < 1 ACK REF=A, > 2 HEARTBEAT"
  expect standings(damaged) == "? unrecorded, A only_acknowledged"
  expect standings("{damaged}, > 1 dup {a}") == "A acknowledged"
  expect standings("{damaged}, > 3 {a}") == "? unrecorded, A awaited, A only_acknowledged"
}

test "an acknowledgement isn't matched to a reference that two declarations share" {
  other = "> 3 DECLARATION REF=A KG=6"
  expect standings("{sent}, {other}, < 2 ACK REF=A") == "A awaited, A awaited"
  expect standings("{sent}, < 2 ACK REF=A, {other}") == "A awaited, A acknowledged"
  expect list_for("{sent}, {other}").all(row => row.shares_reference)
  expect resolve.resolve(journal_of("{sent}, {other}")).faults
    == [Fault { line: 4, problem: :reused_reference("A") }]
}

test "a declaration may have been joined to a line of the gateway's that was cut short" {
  torn = each(journal_of("< 3 HEARTBEAT").trim(), "< LEN=21|SE")
  result = resolve.resolve(journal_of("> 1 LOGON, < 2 LOGON") + torn + journal_of("> 2 {a}"))
  expect result.declarations.map(row => (row.standing, row.place)) == [(:unrecorded, :after(1))]

  // A request for the gateway's number 1 would take the declaration's number.
  expect result.recovery.messages == []
}

test "a declaration isn't lost because its line has the gateway's mark" {
  flipped = journal_of("< 2 {a}")
  start_lost = "< LEN=21|SEQ=3|TY\u{0}\u{0}\u{0}" + flipped[10..]
  result = resolve.resolve(journal_of("> 1 LOGON, < 1 LOGON") + each(flipped, start_lost))
  expect result.declarations.map(row => (row.standing, row.place)) == [(:unrecorded, :after(1))]
  expect result.received == 1 and result.faults.map(fault => fault.line) == [3]
}

test "an acknowledgement with the warehouse's mark doesn't take a declaration's number" {
  expect standings("> 1 LOGON, < 1 LOGON, > 2 ACK REF=B, > 2 {a}") == "A awaited"
}

test "a gap filler skips a declaration anywhere in its range" {
  expect standings("{sent}, > 3 HEARTBEAT, > {each(1, 2)} dup GAPFILL TO={each(2, 3)}")
    == "A skipped"
}

test "a declaration that's filed twice can be delivered under either number" {
  twice = "{sent}, > 3 {a}"
  number = each(2, 3)
  expect standings("{twice}, < 2 RESEND FROM={number} TO={number}") == "A wanted"
  expect standings("{twice}, > {number} dup GAPFILL TO={number}") == "A awaited"
  expect standings("{twice}, > 2 dup GAPFILL TO=3") == "A skipped"

  // A resend isn't another filing.
  expect list_for("{twice}, > 2 dup {a}").map(row => row.place) == [:at(numbers.single(3))]
}

fn with_confirmed(shorthand: Str, references: [Text]) -> Text {
  resolve.resolve(journal_of(shorthand), confirmed: Set.of(references)).declarations
    .map(row => "{row.reference else "?"} {row.standing.name}")
    .join(", ")
}

test "customs' list confirms a declaration, however it went missing" {
  lost = each("{sent}, {reset}", "{sent}, > 2 dup GAPFILL TO=2", "> 1 LOGON, > 1 {a}")
  expect with_confirmed(lost, ["A"]) == "A confirmed"
  expect with_confirmed(lost, ["a", "A1", "B"]) == standings(lost)
}

test "customs' list changes no other line" {
  shorthand = each(
    sent,
    "{sent}, < 2 RESEND FROM=2",
    "{sent}, < 2 ACK REF=A, {reset}",
    "{sent}, > 3 DECLARATION REF=A KG=6, {reset}",
    "{sent}, {reset}, > 2 {a}",
    "> ?, < 1 ACK REF=A",
  )

  expect resolve.resolve(journal_of(shorthand), confirmed: Set.of(["A", "?"]))
    == resolve.resolve(journal_of(shorthand))
}

test "the confirmed are listed between the outstanding and the acknowledged" {
  shorthand = "{sent}, < 2 ACK REF=A, > 3 DECLARATION REF=B, > 4 DECLARATION REF=C, {reset}, "
    + "> 2 DECLARATION REF=D"
  expect with_confirmed(shorthand, ["B"]) == "C cut_off, D awaited, B confirmed, A acknowledged"
}

test "agreeing to the gateway's proposal doesn't undo an acknowledgement" {
  proposed = "{sent}, " + each(
    "< 1 LOGON RESET=Y, < 2 ACK REF=A, > 3 DECLARATION REF=A KG=6",
    "< 2 HEARTBEAT, < 1 LOGON RESET=Y, < 2 GAPFILL TO=5, < 3 ACK REF=A",
  )

  expect standings(proposed).ends_with("A acknowledged")
  expect standings("{proposed}, > 1 LOGON RESET=Y").ends_with("A acknowledged")
}
