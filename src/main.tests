// These tests run the real main on a simulated machine, and check its report and its exit codes.
// Those in command/ do the same for each option, for recovery messages and for holds.
import server/scenarios { CommandResult, read_file, run_command }
import ./frame
import ./helpers { journal_of, logons, reset }

pub const example: Str = embed "../examples/dropped-link.journal"
const troubled_report: Str = embed "../test/troubled.report"

// What an earlier run may have left at `--out`.
pub const saved_earlier = journal_of("> 1 dup GAPFILL TO=1, > 2 dup NOTICE, > 3 RESEND FROM=1")

pub const rum = "DECLARATION REF=GB-3001 GOODS=rum LITRES=40"
pub const gin = "DECLARATION REF=GB-3002 GOODS=gin LITRES=75"
pub const rose = "DECLARATION REF=GB-3003 GOODS=rosé LITRES=90"

// A reset leaves the rum, the gin and the rosé missing.
pub const cut_off = "{logons}, > 2 {rum}, > 3 {gin}, > 4 {rose}, "
  + "> 5 DECLARATION REF=GB-3004 GOODS=port LITRES=12, < 2 ACK REF=GB-3004, {reset}"

pub fn with_journal(text: Text, scene: fn()) {
  scenarios.run(main, autostart: false, files: [("journal", text)], scene)
}

test "it can't start without a journal" with scenarios {
  with_journal("", () => {
    expect run_command("").exit_code == 2
    expect run_command("x")
      == CommandResult { exit_code: 2, stderr: "resend-resolver: \"x\": no such file or folder\n" }
  })
}

test "an intact journal has no faults" with scenarios {
  with_journal(journal_of("> 1 LOGON, < 1 LOGON"), () => {
    expect run_command("journal") == CommandResult {
      stdout: """
        Counters in series 1:
          warehouse has reached 1
          gateway has reached 1

        Declarations: none

        Recovery messages: none

        Left undone: none

        Faults: none

        """,
    }
  })
}

test "each thing that needs a clerk is enough for exit code 1" with scenarios {
  fault = "> 1 LOGON, > 1 HEARTBEAT"
  missing = "> 1 DECLARATION REF=A, > 1 LOGON RESET=Y, < 1 LOGON RESET=Y"
  undone = "> 1 LOGON, < 2 LOGOUT"
  with_journal(journal_of(each(fault, missing, undone)), () => {
    expect run_command("journal").exit_code == 1
  })
}

test "the report on a journal with many things wrong" with scenarios {
  text = journal_of(
    "> 1 DECLARATION REF=CUT, > 1 LOGON RESET=Y, < 1 LOGON RESET=Y, > 2 DECLARATION REF=SKIP, "
      + "> 2 dup GAPFILL TO=2, > 2 DECLARATION REF=OLD, > 5 DECLARATION REF=TWO KG=1, "
      + "> 5 dup DECLARATION REF=TWO KG=2, < 3 ACK REF=LOST, < 4 RESEND FROM=3 TO=6"
  )

  with_journal(text, () => {
    expect run_command("journal") == CommandResult { exit_code: 1, stdout: troubled_report }
  })
}

test "nothing is cut from a long report, or from the saved messages" with scenarios {
  // Each declaration is followed by a damaged line, and then the gateway asks for everything.
  var text = "", resends = "", listed = "", undone = "", faults = ""
  for index in 0..30 {
    number = 2 * index + 1
    reference = "27GB-LEITH-BOND-{"0".repeat(40)}-{index}"
    text += journal_of(
      "> {number} DECLARATION REF={reference}, > ?, > {number + 1} dup GAPFILL TO={number + 1}"
    )
    resends += journal_of("> {number} dup DECLARATION REF={reference}")
    listed += "  outstanding   {reference}  series 1, number {number}: the gateway has asked for it again\n"
    undone += "  the gateway wants {number + 1}, which can't be resent or safely skipped\n"
    faults += "  line {3 * index + 2}: damaged message: it doesn't end with a SUM field\n"
  }

  with_journal(text + journal_of("< 1 RESEND FROM=1"), () => {
    printed = resends.lines().map(line => "  {line}\n").join("")
    expect run_command("journal --out out").stdout.ends_with(
      "{listed}\nRecovery messages:\n{printed}\nLeft undone:\n{undone}\nFaults:\n{faults}"
    )
    expect read_file("out") == resends
  })
}

test "each damaged line is reported" with scenarios {
  text = journal_of("> 1 LOGON, < 1 LOGON, > 2 ACK REF=A").replace("< LEN=17", "< LEN=18")
  with_journal(text + "noise", () => {
    result = run_command("journal")
    expect result.exit_code == 1
    expect result.stdout.ends_with("""
      Faults:
        line 2: damaged message: LEN is 18, but the body has 17 bytes
        line 3: damaged line: a declaration has to be marked >, and an acknowledgement <
        line 4: damaged line: it doesn't begin with > or <

      """)
  })
}

test "each message that breaks the format is explained" with scenarios {
  bodies = ["SEQ=1", "SEQ=1|TYPE=ACK|", "SEQ=5|TYPE=GAPFILL|TO=4|", "SEQ=2|TYPE=LOGON|RESET=Y|"]
  text = bodies.map(body => "< {frame.wrap(body)}\n").join("") + "< SEQ=1|\n< LEN=6|SEQ=1|\n"
  with_journal(text, () => {
    expect run_command("journal").stdout.ends_with("""
      Faults:
        line 1: damaged message: it isn't a series of TAG=VALUE| fields
        line 2: damaged message: its REF field is missing, misplaced, repeated or invalid
        line 3: damaged message: its range ends before it begins
        line 4: damaged message: a reset has to be number 1
        line 5: damaged message: it doesn't begin with a LEN field
        line 6: damaged message: it doesn't end with a SUM field

      """)
  })
}

test "a declaration or an acknowledgement with the wrong mark isn't believed" with scenarios {
  text = journal_of(
    "{logons}, > 2 DECLARATION REF=GB-5001 GOODS=rum, > 2 ACK REF=GB-5001, "
      + "< 3 DECLARATION REF=GB-5002 GOODS=gin"
  )

  with_journal(text, () => {
    expect run_command("journal") == CommandResult {
      exit_code: 1,
      stdout: """
        Counters in series 1:
          warehouse has reached 2
          gateway has reached 1

        Declarations:
          missing       ?             series 1, after number 2: no intact copy, so it may have been a declaration
          outstanding   GB-5001       series 1, number 2: not acknowledged yet

        Recovery messages: none

        Left undone: none

        Faults:
          line 4: damaged line: a declaration has to be marked >, and an acknowledgement <
          line 5: damaged line: a declaration has to be marked >, and an acknowledgement <

        """,
    }
  })
}

test "a declaration that's joined to a comment is a fault, and is listed as missing"
    with scenarios {
  declaration = journal_of("> 2 DECLARATION REF=GB-2001 GOODS=rum")
  with_journal(journal_of("> 1 LOGON, < 1 LOGON") + "# checked at 09:00{declaration}", () => {
    expect run_command("journal") == CommandResult {
      exit_code: 1,
      stdout: """
        Counters in series 1:
          warehouse has reached 1
          gateway has reached 1

        Declarations:
          missing       ?             series 1, after number 1: no intact copy, so it may have been a declaration

        Recovery messages: none

        Left undone: none

        Faults:
          line 3: damaged line: a message follows a comment, so a line break may have been lost

        """,
    }
  })
}

test "a journal with a comment first and CR alone between its lines isn't empty" with scenarios {
  text = "# Thursday\n" + journal_of("> 1 LOGON, < 1 LOGON, > 2 DECLARATION REF=GB-2001 GOODS=rum")
  with_journal(text.replace("\n", "\r"), () => {
    expect run_command("journal") == CommandResult {
      exit_code: 1,
      stdout: """
        Counters in series 1:
          warehouse has reached 0
          gateway has reached 0

        Declarations:
          missing       ?             series 1, after number 0: no intact copy, so it may have been a declaration

        Recovery messages: none

        Left undone: none

        Faults:
          line 1: damaged line: a message follows a comment, so a line break may have been lost

        """,
    }
  })
}

test "a comment may set one message aside, or quote a torn one" with scenarios {
  text = "# Each line is > LEN=..|SEQ=..|TYPE=..|SUM=..|\n"
    + journal_of("> 1 LOGON, < 1 LOGON, > 2 DECLARATION REF=GB-2001 GOODS=rum")
    + "## {journal_of("> 2 HEARTBEAT")}# torn: > LEN=21|SEQ=3|TY\n"
    + journal_of("< 2 ACK REF=GB-2001")

  with_journal(text, () => {
    expect run_command("journal") == CommandResult {
      stdout: """
        Counters in series 1:
          warehouse has reached 2
          gateway has reached 2

        Declarations:
          acknowledged  GB-2001       series 1, number 2

        Recovery messages: none

        Left undone: none

        Faults: none

        """,
    }
  })
}
