// These tests run the real main on a simulated machine.
import server/scenarios { CommandResult, check_all_or_nothing, read_file, run_command, write_file }
import ./frame
import ./helpers { damaged, journal_of, logons, reset }

pub fn with_journal(text: Text, scene: fn()) {
  scenarios.run(main, autostart: false, files: [("journal", text)], scene)
}

test "an intact journal has no faults" with scenarios {
  with_journal(journal_of("> 1 LOGON, < 1 LOGON"), () => {
    expect run_command("journal") == CommandResult {
      stdout: """
        Counters in series 1:
          warehouse has reached 1
          gateway has reached 1

        Declarations: none

        Recovery messages: none

        Left undone: none

        Faults: none

        """,
    }
  })
}

test "each damaged line is reported" with scenarios {
  text = journal_of("> 1 LOGON, < 1 LOGON, > 2 ACK REF=A").replace("< LEN=17", "< LEN=18")
  with_journal(text + "noise", () => {
    result = run_command("journal")
    expect result.exit_code == 1
    expect result.stdout.ends_with("""
      Faults:
        line 2: damaged message: LEN is 18, but the body has 17 bytes
        line 3: damaged line: a declaration has to be marked >, and an acknowledgement <
        line 4: damaged line: it doesn't begin with > or <

      """)
  })
}

test "it can't start without a journal" with scenarios {
  with_journal("", () => {
    expect run_command("").exit_code == 2
    expect run_command("x")
      == CommandResult { exit_code: 2, stderr: "resend-resolver: \"x\": no such file or folder\n" }
  })
}

pub const example: Str = embed "../examples/dropped-link.journal"

pub const saved_earlier = journal_of("> 1 dup GAPFILL TO=1, > 2 dup NOTICE, > 3 RESEND FROM=1")

test "the report on a journal with many things wrong" with scenarios {
  text = journal_of(
    "> 1 DECLARATION REF=CUT, > 1 LOGON RESET=Y, < 1 LOGON RESET=Y, > 2 DECLARATION REF=SKIP, "
      + "> 2 dup GAPFILL TO=2, > 2 DECLARATION REF=OLD, > 5 DECLARATION REF=TWO KG=1, "
      + "> 5 dup DECLARATION REF=TWO KG=2, < 3 ACK REF=LOST, < 4 RESEND FROM=3 TO=6"
  )

  with_journal(text, () => {
    expect run_command("journal") == CommandResult { exit_code: 1, stdout: troubled_report }
  })
}

const troubled_report: Str = embed "../test/troubled.report"

test "each message that breaks the format is explained" with scenarios {
  bodies = ["SEQ=1", "SEQ=1|TYPE=ACK|", "SEQ=5|TYPE=GAPFILL|TO=4|", "SEQ=2|TYPE=LOGON|RESET=Y|"]
  text = bodies.map(body => "< {frame.wrap(body)}\n").join("") + "< SEQ=1|\n< LEN=6|SEQ=1|\n"
  with_journal(text, () => {
    expect run_command("journal").stdout.ends_with("""
      Faults:
        line 1: damaged message: it isn't a series of TAG=VALUE| fields
        line 2: damaged message: its REF field is missing, misplaced, repeated or invalid
        line 3: damaged message: its range ends before it begins
        line 4: damaged message: a reset has to be number 1
        line 5: damaged message: it doesn't begin with a LEN field
        line 6: damaged message: it doesn't end with a SUM field

      """)
  })
}

test "a reset that's still unanswered is explained" with scenarios {
  with_journal(journal_of("> 1 LOGON, < 1 RESEND FROM=1, > 1 LOGON RESET=Y"), () => {
    result = run_command("journal")
    expect result.exit_code == 1
    expect result.stdout.ends_with("""
      Recovery messages: none

      Left undone:
        nothing is safe to send until the proposed reset is agreed or given up

      Faults:
        line 3: old number 1 proposes a reset that wasn't agreed

      """)
  })
}

test "each thing that needs a clerk is enough for exit code 1" with scenarios {
  fault = "> 1 LOGON, > 1 HEARTBEAT"
  missing = "> 1 DECLARATION REF=A, > 1 LOGON RESET=Y, < 1 LOGON RESET=Y"
  undone = "> 1 LOGON, < 2 LOGOUT"
  with_journal(journal_of(each(fault, missing, undone)), () => {
    expect run_command("journal").exit_code == 1
  })
}

test "nothing is cut from a long report, or from the saved messages" with scenarios {
  // Each declaration is followed by a damaged line, and then the gateway asks for everything.
  var text = "", resends = "", listed = "", undone = "", faults = ""
  for index in 0..30 {
    number = 2 * index + 1
    reference = "27GB-LEITH-BOND-{"0".repeat(40)}-{index}"
    text += journal_of(
      "> {number} DECLARATION REF={reference}, > ?, > {number + 1} dup GAPFILL TO={number + 1}"
    )
    resends += journal_of("> {number} dup DECLARATION REF={reference}")
    listed += "  outstanding   {reference}  series 1, number {number}: the gateway has asked for it again\n"
    undone += "  the gateway wants {number + 1}, which can't be resent or safely skipped\n"
    faults += "  line {3 * index + 2}: damaged message: it doesn't end with a SUM field\n"
  }

  with_journal(text + journal_of("< 1 RESEND FROM=1"), () => {
    printed = resends.lines().map(line => "  {line}\n").join("")
    expect run_command("journal --out out").stdout.ends_with(
      "{listed}\nRecovery messages:\n{printed}\nLeft undone:\n{undone}\nFaults:\n{faults}"
    )
    expect read_file("out") == resends
  })
}

const monday = "> 1 LOGON, < 1 LOGON, > 2 DECLARATION REF=GB-2001 GOODS=rum, < 2 ACK REF=GB-2001, "
  + "> 3 LOGOUT, < 3 LOGOUT"

const tuesday = "> 2 DECLARATION REF=GB-2002 GOODS=gin, < 2 HEARTBEAT, > 3 HEARTBEAT, "
  + "< 3 HEARTBEAT, < 4 RESEND FROM=2"

test "nothing is sent after both sides log on with number 1 and no reset" with scenarios {
  with_journal(journal_of("{monday}, > 1 LOGON, < 1 LOGON, {tuesday}"), () => {
    expect run_command("journal --out out") == CommandResult {
      exit_code: 1,
      stdout: """
        Counters in series 1:
          warehouse has reached 3
          gateway has reached 4

        Declarations:
          missing       GB-2002       series 1, number 2: it was sent under an old number
          acknowledged  GB-2001       series 1, number 2

        Recovery messages: none

        Left undone:
          nothing is safe to send, since both sides have used old numbers and may be counting afresh

        Faults:
          line 7: old number 1 has no duplicate mark, and no reset was agreed
          line 8: old number 1 has no duplicate mark, and no reset was agreed
          line 9: old number 2 has no duplicate mark, and no reset was agreed
          line 10: old number 2 has no duplicate mark, and no reset was agreed
          line 11: old number 3 has no duplicate mark, and no reset was agreed
          line 12: old number 3 has no duplicate mark, and no reset was agreed

        """,
    }

    expect read_file("out") == ""
  })
}

test "nothing is sent after damage hides both logons of a reset" with scenarios {
  with_journal(journal_of(monday) + "> LEN=25|SE\n" + journal_of(tuesday), () => {
    expect run_command("journal --out out") == CommandResult {
      exit_code: 1,
      stdout: """
        Counters in series 1:
          warehouse has reached 3
          gateway has reached 4

        Declarations:
          missing       ?             series 1, after number 3: no intact copy, so it may have been a declaration
          missing       GB-2002       series 1, number 2: it was sent under an old number
          acknowledged  GB-2001       series 1, number 2

        Recovery messages: none

        Left undone:
          nothing is safe to send, since both sides have used old numbers and may be counting afresh

        Faults:
          line 7: damaged message: it doesn't end with a SUM field
          line 8: old number 2 has no duplicate mark, and no reset was agreed
          line 9: old number 2 has no duplicate mark, and no reset was agreed
          line 10: old number 3 has no duplicate mark, and no reset was agreed
          line 11: old number 3 has no duplicate mark, and no reset was agreed

        """,
    }

    expect read_file("out") == ""
  })
}

test "an old number from only one side holds nothing up" with scenarios {
  text = journal_of(
    "> 1 LOGON, < 1 LOGON, > 2 DECLARATION REF=GB-2001 GOODS=rum, > 3 HEARTBEAT, > 2 LOGON, "
      + "< 2 LOGOUT, > 4 LOGON, < 3 LOGON, < 4 RESEND FROM=2"
  )

  with_journal(text, () => {
    expect run_command("journal") == CommandResult {
      exit_code: 1,
      stdout: """
        Counters in series 1:
          warehouse has reached 4
          gateway has reached 4

        Declarations:
          outstanding   GB-2001       series 1, number 2: the gateway has asked for it again

        Recovery messages:
          > LEN=51|SEQ=2|DUP=Y|TYPE=DECLARATION|REF=GB-2001|GOODS=rum|SUM=85a1913d|
          > LEN=30|SEQ=3|DUP=Y|TYPE=GAPFILL|TO=4|SUM=c4a6dc28|

        Left undone: none

        Faults:
          line 5: old number 2 has no duplicate mark, and no reset was agreed

        """,
    }
  })
}

test "an agreed reset clears the old numbers that both sides used" with scenarios {
  text = journal_of(
    "{monday}, > 1 LOGON, < 1 LOGON, {tuesday}, > 1 LOGON RESET=Y, < 1 LOGON RESET=Y, "
      + "> 2 DECLARATION REF=GB-2003 GOODS=port, < 2 RESEND FROM=2"
  )

  with_journal(text, () => {
    expect run_command("journal") == CommandResult {
      exit_code: 1,
      stdout: """
        Counters in series 2:
          warehouse has reached 2
          gateway has reached 2

        Declarations:
          missing       GB-2002       series 1, number 2: it was sent under an old number
          outstanding   GB-2003       series 2, number 2: the gateway has asked for it again
          acknowledged  GB-2001       series 1, number 2

        Recovery messages:
          > LEN=52|SEQ=2|DUP=Y|TYPE=DECLARATION|REF=GB-2003|GOODS=port|SUM=2b29fa55|

        Left undone: none

        Faults:
          line 7: old number 1 has no duplicate mark, and no reset was agreed
          line 8: old number 1 has no duplicate mark, and no reset was agreed
          line 9: old number 2 has no duplicate mark, and no reset was agreed
          line 10: old number 2 has no duplicate mark, and no reset was agreed
          line 11: old number 3 has no duplicate mark, and no reset was agreed
          line 12: old number 3 has no duplicate mark, and no reset was agreed

        """,
    }
  })
}

test "nothing is sent after a reset's logon that has lost its mark" with scenarios {
  text =
    journal_of("> 1 LOGON, < 1 LOGON, > 2 DECLARATION REF=GB-2001 GOODS=rum, < 2 RESEND FROM=2")
  with_journal(text + journal_of("> 1 LOGON RESET=Y")[2..], () => {
    expect run_command("journal") == CommandResult {
      exit_code: 1,
      stdout: """
        Counters in series 1:
          warehouse has reached 2
          gateway has reached 2

        Declarations:
          missing       ?             series 1, after number 2: no intact copy, so it may have been a declaration
          outstanding   GB-2001       series 1, number 2: the gateway has asked for it again

        Recovery messages: none

        Left undone:
          nothing is safe to send until the proposed reset is agreed or given up

        Faults:
          line 5: damaged line: it doesn't begin with > or <

        """,
    }
  })
}

test "a declaration that's joined to a comment is a fault, and is listed as missing"
    with scenarios {
  declaration = journal_of("> 2 DECLARATION REF=GB-2001 GOODS=rum")
  with_journal(journal_of("> 1 LOGON, < 1 LOGON") + "# checked at 09:00{declaration}", () => {
    expect run_command("journal") == CommandResult {
      exit_code: 1,
      stdout: """
        Counters in series 1:
          warehouse has reached 1
          gateway has reached 1

        Declarations:
          missing       ?             series 1, after number 1: no intact copy, so it may have been a declaration

        Recovery messages: none

        Left undone: none

        Faults:
          line 3: damaged line: a message follows a comment, so a line break may have been lost

        """,
    }
  })
}

test "a journal with a comment first and CR alone between its lines isn't empty" with scenarios {
  text = "# Thursday\n" + journal_of("> 1 LOGON, < 1 LOGON, > 2 DECLARATION REF=GB-2001 GOODS=rum")
  with_journal(text.replace("\n", "\r"), () => {
    expect run_command("journal") == CommandResult {
      exit_code: 1,
      stdout: """
        Counters in series 1:
          warehouse has reached 0
          gateway has reached 0

        Declarations:
          missing       ?             series 1, after number 0: no intact copy, so it may have been a declaration

        Recovery messages: none

        Left undone: none

        Faults:
          line 1: damaged line: a message follows a comment, so a line break may have been lost

        """,
    }
  })
}

test "a comment may set one message aside, or quote a torn one" with scenarios {
  text = "# Each line is > LEN=..|SEQ=..|TYPE=..|SUM=..|\n"
    + journal_of("> 1 LOGON, < 1 LOGON, > 2 DECLARATION REF=GB-2001 GOODS=rum")
    + "## {journal_of("> 2 HEARTBEAT")}# torn: > LEN=21|SEQ=3|TY\n"
    + journal_of("< 2 ACK REF=GB-2001")

  with_journal(text, () => {
    expect run_command("journal") == CommandResult {
      stdout: """
        Counters in series 1:
          warehouse has reached 2
          gateway has reached 2

        Declarations:
          acknowledged  GB-2001       series 1, number 2

        Recovery messages: none

        Left undone: none

        Faults: none

        """,
    }
  })
}

pub const rum = "DECLARATION REF=GB-3001 GOODS=rum LITRES=40"
pub const gin = "DECLARATION REF=GB-3002 GOODS=gin LITRES=75"
pub const rose = "DECLARATION REF=GB-3003 GOODS=rosé LITRES=90"

pub const cut_off = "{logons}, > 2 {rum}, > 3 {gin}, > 4 {rose}, "
  + "> 5 DECLARATION REF=GB-3004 GOODS=port LITRES=12, < 2 ACK REF=GB-3004, {reset}"

test "an acknowledged declaration isn't filed again after a lost logon and a reset" with scenarios {
  text = journal_of(
    "> 1 LOGON RESET=Y, > 2 DECLARATION REF=GB-1, < 2 ACK REF=GB-1, > 3 RESEND FROM=1 TO=1, "
      + "< 1 dup GAPFILL TO=1, > 4 DECLARATION REF=GB-2, < 1 LOGON RESET=Y, > 1 LOGON RESET=Y"
  )
  with_journal(text, () => {
    expect run_command("journal --refile GB-1 --refile GB-2") == CommandResult {
      exit_code: 1,
      stdout: """
        Counters in series 2:
          warehouse has reached 1
          gateway has reached 1

        Declarations:
          missing       GB-2          series 1, number 4: it's being filed again as number 2
          acknowledged  GB-1          series 1, number 2

        Recovery messages:
          > LEN=32|SEQ=2|TYPE=DECLARATION|REF=GB-2|SUM=1949f20c|

        Left undone:
          can't file GB-1 again: it's acknowledged

        Faults: none

        """,
    }
  })
}

test "a declaration stays acknowledged after an unanswered proposal and a reset" with scenarios {
  text = journal_of(
    "< 1 LOGON, > 1 LOGON RESET=Y, > 2 DECLARATION REF=GB-1, < 2 ACK REF=GB-1, "
      + "< 1 LOGON RESET=Y, > 1 LOGON RESET=Y"
  )
  with_journal(text, () => {
    expect run_command("journal") == CommandResult {
      stdout: """
        Counters in series 2:
          warehouse has reached 1
          gateway has reached 1

        Declarations:
          acknowledged  GB-1          series 1, number 2

        Recovery messages: none

        Left undone: none

        Faults: none

        """,
    }
  })
}

test "a damaged heartbeat doesn't settle a reset" with scenarios {
  text = journal_of("{logons}, > 2 DECLARATION REF=GB-1, > 3 HEARTBEAT, > 1 LOGON RESET=Y")
    + damaged("< 1 LOGON RESET=Y")
    + journal_of("> 2 DECLARATION REF=GB-2")
    + damaged("> 3 HEARTBEAT")
    + journal_of("> 4 HEARTBEAT, < 2 RESEND FROM=2 TO=2")

  with_journal(text, () => {
    expect run_command("journal") == CommandResult {
      exit_code: 1,
      stdout: """
        Counters in series 1:
          warehouse has reached 4
          gateway has reached 2

        Declarations:
          missing       ?             series 1, number 4: a damaged line may have been a declaration with this number
          missing       GB-2          series 1, number 2: it was sent under an old number
          outstanding   GB-1          series 1, number 2: the gateway has asked for it again

        Recovery messages: none

        Left undone:
          nothing is safe to send until the proposed reset is agreed or given up

        Faults:
          line 5: old number 1 proposes a reset that wasn't agreed
          line 6: damaged message: SUM is 00000000, but the checksum is 232623f0
          line 7: old number 2 has no duplicate mark, and no reset was agreed
          line 8: damaged message: SUM is 00000000, but the checksum is 18f6b6eb

        """,
    }
  })
}

test "nothing is resent after the gateway proposes a reset in its first line" with scenarios {
  text = journal_of("> 1 LOGON, > 2 DECLARATION REF=GB-1, < 1 LOGON RESET=Y, < 2 RESEND FROM=2")
  with_journal(text, () => {
    expect run_command("journal") == CommandResult {
      exit_code: 1,
      stdout: """
        Counters in series 1:
          warehouse has reached 2
          gateway has reached 2

        Declarations:
          outstanding   GB-1          series 1, number 2: the gateway has asked for it again

        Recovery messages: none

        Left undone:
          nothing is safe to send until the proposed reset is agreed or given up

        Faults: none

        """,
    }
  })
}

test "nothing is requested after the warehouse proposes a reset in its first line" with scenarios {
  with_journal(journal_of("< 500 HEARTBEAT, > 1 LOGON RESET=Y"), () => {
    expect run_command("journal") == CommandResult {
      exit_code: 1,
      stdout: """
        Counters in series 1:
          warehouse has reached 1
          gateway has reached 500, without 1-499

        Declarations: none

        Recovery messages: none

        Left undone:
          nothing is safe to send until the proposed reset is agreed or given up

        Faults: none

        """,
    }
  })
}

test "after a damaged logon, another reset gets the link going" with scenarios {
  text = journal_of("{logons}, > 2 DECLARATION REF=GB-1")
    + damaged("> 1 LOGON RESET=Y")
    + journal_of("< 1 LOGON RESET=Y, {reset}")

  with_journal(text, () => {
    expect run_command("journal --refile GB-1") == CommandResult {
      exit_code: 1,
      stdout: """
        Counters in series 2:
          warehouse has reached 1
          gateway has reached 1

        Declarations:
          missing       ?             series 1, after number 2: no intact copy, so it may have been a declaration
          missing       GB-1          series 1, number 2: it's being filed again as number 2

        Recovery messages:
          > LEN=32|SEQ=2|TYPE=DECLARATION|REF=GB-1|SUM=3264a1cf|

        Left undone: none

        Faults:
          line 4: damaged message: SUM is 00000000, but the checksum is 232623f0
          line 5: old number 1 proposes a reset that wasn't agreed

        """,
    }
  })
}
