// The report when nothing is safe to send, and once a reset has been agreed.
import server/scenarios { CommandResult, read_file, run_command }
import ../helpers { damaged, journal_of, logons, reset }
import ../main { with_journal }

const monday = "> 1 LOGON, < 1 LOGON, > 2 DECLARATION REF=GB-2001 GOODS=rum, < 2 ACK REF=GB-2001, "
  + "> 3 LOGOUT, < 3 LOGOUT"

const tuesday = "> 2 DECLARATION REF=GB-2002 GOODS=gin, < 2 HEARTBEAT, > 3 HEARTBEAT, "
  + "< 3 HEARTBEAT, < 4 RESEND FROM=2"

test "a reset that's still unanswered is explained" with scenarios {
  with_journal(journal_of("> 1 LOGON, < 1 RESEND FROM=1, > 1 LOGON RESET=Y"), () => {
    result = run_command("journal")
    expect result.exit_code == 1
    expect result.stdout.ends_with("""
      Recovery messages: none

      Left undone:
        nothing is safe to send until the proposed reset is agreed or given up

      Faults:
        line 3: old number 1 proposes a reset that wasn't agreed

      """)
  })
}

test "nothing is sent after a reset's logon that has lost its mark" with scenarios {
  text =
    journal_of("> 1 LOGON, < 1 LOGON, > 2 DECLARATION REF=GB-2001 GOODS=rum, < 2 RESEND FROM=2")
  with_journal(text + journal_of("> 1 LOGON RESET=Y")[2..], () => {
    expect run_command("journal") == CommandResult {
      exit_code: 1,
      stdout: """
        Counters in series 1:
          warehouse has reached 2
          gateway has reached 2

        Declarations:
          missing       ?             series 1, after number 2: no intact copy, so it may have been a declaration
          outstanding   GB-2001       series 1, number 2: the gateway has asked for it again

        Recovery messages: none

        Left undone:
          nothing is safe to send until the proposed reset is agreed or given up

        Faults:
          line 5: damaged line: it doesn't begin with > or <

        """,
    }
  })
}

test "a damaged heartbeat doesn't settle a reset" with scenarios {
  text = journal_of("{logons}, > 2 DECLARATION REF=GB-1, > 3 HEARTBEAT, > 1 LOGON RESET=Y")
    + damaged("< 1 LOGON RESET=Y")
    + journal_of("> 2 DECLARATION REF=GB-2")
    + damaged("> 3 HEARTBEAT")
    + journal_of("> 4 HEARTBEAT, < 2 RESEND FROM=2 TO=2")

  with_journal(text, () => {
    expect run_command("journal") == CommandResult {
      exit_code: 1,
      stdout: """
        Counters in series 1:
          warehouse has reached 4
          gateway has reached 2

        Declarations:
          missing       ?             series 1, number 4: a damaged line may have been a declaration with this number
          missing       GB-2          series 1, number 2: it was sent under an old number
          outstanding   GB-1          series 1, number 2: the gateway has asked for it again

        Recovery messages: none

        Left undone:
          nothing is safe to send until the proposed reset is agreed or given up

        Faults:
          line 5: old number 1 proposes a reset that wasn't agreed
          line 6: damaged message: SUM is 00000000, but the checksum is 232623f0
          line 7: old number 2 has no duplicate mark, and no reset was agreed
          line 8: damaged message: SUM is 00000000, but the checksum is 18f6b6eb

        """,
    }
  })
}

test "nothing is resent after the gateway proposes a reset in its first line" with scenarios {
  text = journal_of("> 1 LOGON, > 2 DECLARATION REF=GB-1, < 1 LOGON RESET=Y, < 2 RESEND FROM=2")
  with_journal(text, () => {
    expect run_command("journal") == CommandResult {
      exit_code: 1,
      stdout: """
        Counters in series 1:
          warehouse has reached 2
          gateway has reached 2

        Declarations:
          outstanding   GB-1          series 1, number 2: the gateway has asked for it again

        Recovery messages: none

        Left undone:
          nothing is safe to send until the proposed reset is agreed or given up

        Faults: none

        """,
    }
  })
}

test "nothing is requested after the warehouse proposes a reset in its first line" with scenarios {
  with_journal(journal_of("< 500 HEARTBEAT, > 1 LOGON RESET=Y"), () => {
    expect run_command("journal") == CommandResult {
      exit_code: 1,
      stdout: """
        Counters in series 1:
          warehouse has reached 1
          gateway has reached 500, without 1-499

        Declarations: none

        Recovery messages: none

        Left undone:
          nothing is safe to send until the proposed reset is agreed or given up

        Faults: none

        """,
    }
  })
}

test "a proposer that goes back to its old count is answered from it" with scenarios {
  text = journal_of(
    "{logons}, > 2 DECLARATION REF=GB-5001 GOODS=rum, > 3 HEARTBEAT, > 1 LOGON RESET=Y, "
      + "< 2 LOGOUT, > 4 LOGON, < 3 LOGON, < 4 RESEND FROM=2"
  )

  with_journal(text, () => {
    expect run_command("journal") == CommandResult {
      exit_code: 1,
      stdout: """
        Counters in series 1:
          warehouse has reached 4
          gateway has reached 4

        Declarations:
          outstanding   GB-5001       series 1, number 2: the gateway has asked for it again

        Recovery messages:
          > LEN=51|SEQ=2|DUP=Y|TYPE=DECLARATION|REF=GB-5001|GOODS=rum|SUM=1ea09e27|
          > LEN=30|SEQ=3|DUP=Y|TYPE=GAPFILL|TO=4|SUM=c4a6dc28|

        Left undone: none

        Faults:
          line 5: old number 1 proposes a reset that wasn't agreed

        """,
    }
  })
}

test "nothing is sent after both sides log on with number 1 and no reset" with scenarios {
  with_journal(journal_of("{monday}, > 1 LOGON, < 1 LOGON, {tuesday}"), () => {
    expect run_command("journal --out out") == CommandResult {
      exit_code: 1,
      stdout: """
        Counters in series 1:
          warehouse has reached 3
          gateway has reached 4

        Declarations:
          missing       GB-2002       series 1, number 2: it was sent under an old number
          acknowledged  GB-2001       series 1, number 2

        Recovery messages: none

        Left undone:
          nothing is safe to send, since both sides have used old numbers and may be counting afresh

        Faults:
          line 7: old number 1 has no duplicate mark, and no reset was agreed
          line 8: old number 1 has no duplicate mark, and no reset was agreed
          line 9: old number 2 has no duplicate mark, and no reset was agreed
          line 10: old number 2 has no duplicate mark, and no reset was agreed
          line 11: old number 3 has no duplicate mark, and no reset was agreed
          line 12: old number 3 has no duplicate mark, and no reset was agreed

        """,
    }

    expect read_file("out") == ""
  })
}

test "nothing is sent after damage hides both logons of a reset" with scenarios {
  with_journal(journal_of(monday) + "> LEN=25|SE\n" + journal_of(tuesday), () => {
    expect run_command("journal --out out") == CommandResult {
      exit_code: 1,
      stdout: """
        Counters in series 1:
          warehouse has reached 3
          gateway has reached 4

        Declarations:
          missing       ?             series 1, after number 3: no intact copy, so it may have been a declaration
          missing       GB-2002       series 1, number 2: it was sent under an old number
          acknowledged  GB-2001       series 1, number 2

        Recovery messages: none

        Left undone:
          nothing is safe to send, since both sides have used old numbers and may be counting afresh

        Faults:
          line 7: damaged message: it doesn't end with a SUM field
          line 8: old number 2 has no duplicate mark, and no reset was agreed
          line 9: old number 2 has no duplicate mark, and no reset was agreed
          line 10: old number 3 has no duplicate mark, and no reset was agreed
          line 11: old number 3 has no duplicate mark, and no reset was agreed

        """,
    }

    expect read_file("out") == ""
  })
}

test "an old number from only one side holds nothing up" with scenarios {
  text = journal_of(
    "> 1 LOGON, < 1 LOGON, > 2 DECLARATION REF=GB-2001 GOODS=rum, > 3 HEARTBEAT, > 2 LOGON, "
      + "< 2 LOGOUT, > 4 LOGON, < 3 LOGON, < 4 RESEND FROM=2"
  )

  with_journal(text, () => {
    expect run_command("journal") == CommandResult {
      exit_code: 1,
      stdout: """
        Counters in series 1:
          warehouse has reached 4
          gateway has reached 4

        Declarations:
          outstanding   GB-2001       series 1, number 2: the gateway has asked for it again

        Recovery messages:
          > LEN=51|SEQ=2|DUP=Y|TYPE=DECLARATION|REF=GB-2001|GOODS=rum|SUM=85a1913d|
          > LEN=30|SEQ=3|DUP=Y|TYPE=GAPFILL|TO=4|SUM=c4a6dc28|

        Left undone: none

        Faults:
          line 5: old number 2 has no duplicate mark, and no reset was agreed

        """,
    }
  })
}

test "an agreed reset clears the old numbers that both sides used" with scenarios {
  text = journal_of(
    "{monday}, > 1 LOGON, < 1 LOGON, {tuesday}, > 1 LOGON RESET=Y, < 1 LOGON RESET=Y, "
      + "> 2 DECLARATION REF=GB-2003 GOODS=port, < 2 RESEND FROM=2"
  )

  with_journal(text, () => {
    expect run_command("journal") == CommandResult {
      exit_code: 1,
      stdout: """
        Counters in series 2:
          warehouse has reached 2
          gateway has reached 2

        Declarations:
          missing       GB-2002       series 1, number 2: it was sent under an old number
          outstanding   GB-2003       series 2, number 2: the gateway has asked for it again
          acknowledged  GB-2001       series 1, number 2

        Recovery messages:
          > LEN=52|SEQ=2|DUP=Y|TYPE=DECLARATION|REF=GB-2003|GOODS=port|SUM=2b29fa55|

        Left undone: none

        Faults:
          line 7: old number 1 has no duplicate mark, and no reset was agreed
          line 8: old number 1 has no duplicate mark, and no reset was agreed
          line 9: old number 2 has no duplicate mark, and no reset was agreed
          line 10: old number 2 has no duplicate mark, and no reset was agreed
          line 11: old number 3 has no duplicate mark, and no reset was agreed
          line 12: old number 3 has no duplicate mark, and no reset was agreed

        """,
    }
  })
}

test "after a damaged logon, another reset gets the link going" with scenarios {
  text = journal_of("{logons}, > 2 DECLARATION REF=GB-1")
    + damaged("> 1 LOGON RESET=Y")
    + journal_of("< 1 LOGON RESET=Y, {reset}")

  with_journal(text, () => {
    expect run_command("journal --refile GB-1") == CommandResult {
      exit_code: 1,
      stdout: """
        Counters in series 2:
          warehouse has reached 1
          gateway has reached 1

        Declarations:
          missing       ?             series 1, after number 2: no intact copy, so it may have been a declaration
          missing       GB-1          series 1, number 2: it's being filed again as number 2

        Recovery messages:
          > LEN=32|SEQ=2|TYPE=DECLARATION|REF=GB-1|SUM=3264a1cf|

        Left undone: none

        Faults:
          line 4: damaged message: SUM is 00000000, but the checksum is 232623f0
          line 5: old number 1 proposes a reset that wasn't agreed

        """,
    }
  })
}

test "after an unanswered proposal, logging out and a reset get the link going" with scenarios {
  text = journal_of(
    "{logons}, > 2 DECLARATION REF=GB-5001 GOODS=rum, > 1 LOGON RESET=Y, > 3 LOGOUT, "
      + "< 2 LOGOUT, < 1 LOGON RESET=Y, > 1 LOGON RESET=Y"
  )

  with_journal(text, () => {
    expect run_command("journal --refile GB-5001") == CommandResult {
      exit_code: 1,
      stdout: """
        Counters in series 2:
          warehouse has reached 1
          gateway has reached 1

        Declarations:
          missing       GB-5001       series 1, number 2: it's being filed again as number 2

        Recovery messages:
          > LEN=45|SEQ=2|TYPE=DECLARATION|REF=GB-5001|GOODS=rum|SUM=46be3179|

        Left undone: none

        Faults:
          line 4: old number 1 proposes a reset that wasn't agreed

        """,
    }
  })
}

test "an acknowledged declaration isn't filed again after a lost logon and a reset" with scenarios {
  text = journal_of(
    "> 1 LOGON RESET=Y, > 2 DECLARATION REF=GB-1, < 2 ACK REF=GB-1, > 3 RESEND FROM=1 TO=1, "
      + "< 1 dup GAPFILL TO=1, > 4 DECLARATION REF=GB-2, < 1 LOGON RESET=Y, > 1 LOGON RESET=Y"
  )
  with_journal(text, () => {
    expect run_command("journal --refile GB-1 --refile GB-2") == CommandResult {
      exit_code: 1,
      stdout: """
        Counters in series 2:
          warehouse has reached 1
          gateway has reached 1

        Declarations:
          missing       GB-2          series 1, number 4: it's being filed again as number 2
          acknowledged  GB-1          series 1, number 2

        Recovery messages:
          > LEN=32|SEQ=2|TYPE=DECLARATION|REF=GB-2|SUM=1949f20c|

        Left undone:
          can't file GB-1 again: it's acknowledged

        Faults: none

        """,
    }
  })
}

test "a declaration stays acknowledged after an unanswered proposal and a reset" with scenarios {
  text = journal_of(
    "< 1 LOGON, > 1 LOGON RESET=Y, > 2 DECLARATION REF=GB-1, < 2 ACK REF=GB-1, "
      + "< 1 LOGON RESET=Y, > 1 LOGON RESET=Y"
  )
  with_journal(text, () => {
    expect run_command("journal") == CommandResult {
      stdout: """
        Counters in series 2:
          warehouse has reached 1
          gateway has reached 1

        Declarations:
          acknowledged  GB-1          series 1, number 2

        Recovery messages: none

        Left undone: none

        Faults: none

        """,
    }
  })
}
