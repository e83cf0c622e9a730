// These tests run the real main on a simulated machine.
import server/scenarios { CommandResult, run_command }
import ./helpers { journal_of }

fn with_journal(text: Text, scene: fn()) {
  scenarios.run(main, autostart: false, files: [("journal", text)], scene)
}

test "an intact journal has no faults" with scenarios {
  with_journal(journal_of("> 1 LOGON, < 1 LOGON"), () => {
    expect run_command("journal") == CommandResult {
      stdout: """
        Counters in series 1:
          warehouse has reached 1
          gateway has reached 1

        Declarations: none

        Recovery messages: none

        Left undone: none

        Faults: none

        """,
    }
  })
}

test "each damaged line is reported" with scenarios {
  with_journal(journal_of("> 1 LOGON, < 1 LOGON").replace("< LEN=17", "< LEN=18") + "noise", () => {
    result = run_command("journal")
    expect result.exit_code == 1
    expect result.stdout.ends_with("""
      Faults:
        line 2: damaged message: LEN is 18, but the body has 17 bytes
        line 3: damaged line: it doesn't begin with > or <

      """)
  })
}

test "it can't start without a journal" with scenarios {
  with_journal("", () => {
    expect run_command("").exit_code == 2
    expect run_command("x")
      == CommandResult { exit_code: 2, stderr: "resend-resolver: \"x\": no such file or folder\n" }
  })
}
