import ./faults { Problem }
import ./helpers { journal_of }

fn resolved(shorthand: Str) -> Resolution { resolve(journal_of(shorthand)) }

fn faults_in(shorthand: Str) -> List<(Int, Problem)> {
  resolved(shorthand).faults.map(fault => (fault.line, fault.problem))
}

fn gaps_in(shorthand: Str) -> Text {
  resolved(shorthand).gaps.map(span => span.describe()).join(" ")
}

test "both counters carry on through a reconnection" {
  result = resolved("> 1 LOGON, < 1 LOGON, > 2 HEARTBEAT, > 3 LOGON, < 2 LOGON, > 4 LOGOUT")
  expect result.sent == 4 and result.received == 2 and not result.needs_attention()
}

test gaps_in {
  ""                                    => ""
  "< 1 LOGON, < 4 LOGON, < 6 HEARTBEAT" => "2-3 5"
  "< 1 LOGON, < ?, < 3 HEARTBEAT"       => "2"
  "< 5 LOGON, < 1 dup GAPFILL TO=2, < 4 dup ACK REF=A" => "3"
  "< 1 GAPFILL TO=7, < 9 HEARTBEAT"     => "8"
  "< 3 LOGON, < 2 HEARTBEAT"            => "1-2"
  "< 999999999999999999 LOGON"          => "1-999999999999999998"
}

test "an old number needs the duplicate mark" {
  side = each(">", "<")
  start = "{side} 1 LOGON, {side} 2 NOTICE, {side} 4 HEARTBEAT"
  expect faults_in("{start}, {side} 2 dup NOTICE, {side} 3 dup NOTICE") == []
  expect faults_in("{start}, {side} 2 NOTICE") == [(4, :old_number(2))]
  expect faults_in("{start}, {side} 3 NOTICE") == [(4, :old_number(3))]
  expect faults_in("{start}, {side} 4 HEARTBEAT") == [(4, :old_number(4))]
  expect faults_in("{start}, {side} 1 LOGON") == [(4, :old_number(1))]
  expect faults_in("{start}, {side} 3 GAPFILL TO=9") == [(4, :old_number(3))]
}

test "a duplicate has to match its original" {
  expect faults_in("> 1 DECLARATION REF=A KG=5, > 1 dup DECLARATION REF=A KG=6")
    == [(2, :changed(1)), (2, :reused_reference("A"))]
}

test "a gap filler in the journal may skip only housekeeping" {
  start = "> 1 LOGON, > 2 HEARTBEAT, > 3 DECLARATION REF=A"
  expect faults_in("{start}, > 1 dup GAPFILL TO=2") == []
  expect faults_in("{start}, > 1 dup GAPFILL TO=3") == [(4, :skips_business(3))]
}

test "an agreed reset restarts both counters" {
  result = resolved("> 8 LOGON, < 9 LOGON, > 1 LOGON RESET=Y, < 1 LOGON RESET=Y, > 2 HEARTBEAT")
  expect (result.series, result.sent, result.received) == (2, 2, 1)
  expect result.gaps == [] and result.faults == []
}

test "a reset that isn't agreed restarts nothing" {
  result = resolved("> 8 LOGON, < 9 LOGON, > 1 LOGON RESET=Y, < 10 LOGON, > 2 HEARTBEAT")
  expect (result.series, result.sent, result.received) == (1, 8, 10)
  expect result.faults.map(fault => fault.problem) == [:unagreed_reset, :old_number(2)]
}

test "the gateway's gap filler may skip only housekeeping too" {
  expect faults_in("< 1 LOGON, < 2 ACK REF=A, < 1 dup GAPFILL TO=2") == [(3, :skips_business(2))]
}

test "an open request may begin at the next number, but no later" {
  expect faults_in("> 1 LOGON, < 1 RESEND FROM=2") == []
  expect faults_in("> 1 LOGON, < 1 RESEND FROM=3") == [(2, :never_sent(1))]
  expect faults_in("> 1 LOGON, < 1 RESEND FROM=2 TO=2") == [(2, :never_sent(1))]
}
