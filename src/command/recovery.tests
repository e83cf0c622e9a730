// The report when a side has asked for messages again.
import server/scenarios { CommandResult, run_command }
import ../helpers { journal_of, logons }
import ../main { with_journal }

test "a changed resend answers nothing, and a wrong gap filler loses a declaration" with scenarios {
  text = journal_of(
    "{logons}, > 2 DECLARATION REF=GB-5001 GOODS=rum, > 3 DECLARATION REF=GB-5002 GOODS=gin, "
      + "< 2 RESEND FROM=2, > 2 dup HEARTBEAT, > 3 dup GAPFILL TO=3"
  )

  with_journal(text, () => {
    expect run_command("journal") == CommandResult {
      exit_code: 1,
      stdout: """
        Counters in series 1:
          warehouse has reached 3
          gateway has reached 2

        Declarations:
          missing       GB-5002       series 1, number 3: a gap filler skipped it
          outstanding   GB-5001       series 1, number 2: the gateway has asked for it again

        Recovery messages:
          > LEN=51|SEQ=2|DUP=Y|TYPE=DECLARATION|REF=GB-5001|GOODS=rum|SUM=1ea09e27|

        Left undone: none

        Faults:
          line 6: the duplicate of number 2 differs from the original
          line 7: the gap filler skips number 3, which isn't housekeeping

        """,
    }
  })
}

test "a request that goes too far is answered, but leaves the next number in doubt" with scenarios {
  text = journal_of(
    "{logons}, > 2 DECLARATION REF=GB-5001 GOODS=rum, > 3 HEARTBEAT, < 3 RESEND FROM=2 TO=5"
  )

  with_journal(text, () => {
    expect run_command("journal") == CommandResult {
      exit_code: 1,
      stdout: """
        Counters in series 1:
          warehouse has reached 3
          gateway has reached 3, without 2

        Declarations:
          missing       ?             series 1, after number 3: no intact copy, so it may have been a declaration
          outstanding   GB-5001       series 1, number 2: the gateway has asked for it again

        Recovery messages:
          > LEN=51|SEQ=2|DUP=Y|TYPE=DECLARATION|REF=GB-5001|GOODS=rum|SUM=1ea09e27|
          > LEN=30|SEQ=3|DUP=Y|TYPE=GAPFILL|TO=3|SUM=8be74aef|

        Left undone:
          can't ask for the gateway's 2: the journal may lack the last message sent, so the next number isn't known

        Faults:
          line 5: the request goes past 3, the last number recorded as sent

        """,
    }
  })
}

test "an acknowledgement that crosses a reset counts, but a request ends with its series"
    with scenarios {
  text = journal_of(
    "{logons}, > 2 DECLARATION REF=GB-5001 GOODS=rum, > 3 DECLARATION REF=GB-5002 GOODS=gin, "
      + "> 1 LOGON RESET=Y, > 2 DECLARATION REF=GB-5003 GOODS=port, < 2 ACK REF=GB-5001, "
      + "< 3 RESEND FROM=3, < 1 LOGON RESET=Y, < 2 RESEND FROM=2"
  )

  with_journal(text, () => {
    expect run_command("journal") == CommandResult {
      exit_code: 1,
      stdout: """
        Counters in series 2:
          warehouse has reached 2
          gateway has reached 2

        Declarations:
          missing       GB-5002       series 1, number 3: a reset came before any acknowledgement
          outstanding   GB-5003       series 2, number 2: the gateway has asked for it again
          acknowledged  GB-5001       series 1, number 2

        Recovery messages:
          > LEN=52|SEQ=2|DUP=Y|TYPE=DECLARATION|REF=GB-5003|GOODS=port|SUM=d6d00220|

        Left undone: none

        Faults: none

        """,
    }
  })
}

test "a gap is asked for again only if a later resend has passed it" with scenarios {
  text = journal_of(
    "{logons}, > 2 DECLARATION REF=GB-5001 GOODS=rum, < 5 HEARTBEAT, > 3 RESEND FROM=2 TO=4, "
      + "< 3 dup ACK REF=GB-5001, < 7 HEARTBEAT"
  )

  with_journal(text, () => {
    expect run_command("journal") == CommandResult {
      stdout: """
        Counters in series 1:
          warehouse has reached 3
          gateway has reached 7, without 2, 4, 6

        Declarations:
          acknowledged  GB-5001       series 1, number 2

        Recovery messages:
          > LEN=30|SEQ=4|TYPE=RESEND|FROM=2|TO=2|SUM=afe0ebda|
          > LEN=30|SEQ=5|TYPE=RESEND|FROM=6|TO=6|SUM=d8deac5a|

        Left undone: none

        Faults: none

        """,
    }
  })
}
