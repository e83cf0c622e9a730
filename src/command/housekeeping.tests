// `--housekeeping`: the extra types that a gap filler may skip.
import server/scenarios { CommandResult, read_file, run_command, write_file }
import ../helpers { journal_of, logons, reset }
import ../main { with_journal }

const polled = "{logons}, > 2 STATUS DESK=1, > 3 HEARTBEAT, > 4 STATUS DESK=2, "
  + "> 5 DECLARATION REF=GB-4001 GOODS=rum LITRES=40, > 6 STATUS DESK=1, > 7 LOGON, < 2 LOGON, "
  + "< 3 RESEND FROM=2"

const polls_skipped = "> 2 dup GAPFILL TO=4, > 5 dup DECLARATION REF=GB-4001 GOODS=rum LITRES=40, "
  + "> 6 dup GAPFILL TO=7"

test "polls that are named as housekeeping are skipped" with scenarios {
  with_journal(journal_of(polled), () => {
    expect run_command("journal --housekeeping STATUS --out recovery") == CommandResult {
      stdout: """
        Counters in series 1:
          warehouse has reached 7
          gateway has reached 3

        Declarations:
          outstanding   GB-4001       series 1, number 5: the gateway has asked for it again

        Recovery messages:
          > LEN=30|SEQ=2|DUP=Y|TYPE=GAPFILL|TO=4|SUM=23bb7abf|
          > LEN=61|SEQ=5|DUP=Y|TYPE=DECLARATION|REF=GB-4001|GOODS=rum|LITRES=40|SUM=61602960|
          > LEN=30|SEQ=6|DUP=Y|TYPE=GAPFILL|TO=7|SUM=2202bfa2|

        Left undone: none

        Faults: none

        """,
    }

    expect read_file("recovery") == journal_of(polls_skipped)
  })
}

test "skipped polls are no fault while their type is named" with scenarios {
  with_journal(journal_of("{polled}, {polls_skipped}"), () => {
    expect run_command("journal --housekeeping STATUS") == CommandResult {
      stdout: """
        Counters in series 1:
          warehouse has reached 7
          gateway has reached 3

        Declarations:
          outstanding   GB-4001       series 1, number 5: not acknowledged yet

        Recovery messages: none

        Left undone: none

        Faults: none

        """,
    }
  })
}

test "skipped polls are faults once the option is left out" with scenarios {
  with_journal(journal_of("{polled}, {polls_skipped}"), () => {
    expect run_command("journal") == CommandResult {
      exit_code: 1,
      stdout: """
        Counters in series 1:
          warehouse has reached 7
          gateway has reached 3

        Declarations:
          outstanding   GB-4001       series 1, number 5: not acknowledged yet

        Recovery messages: none

        Left undone: none

        Faults:
          line 11: the gap filler skips number 2, which isn't housekeeping
          line 13: the gap filler skips number 6, which isn't housekeeping

        """,
    }
  })
}

test "many types can be named, and each has to match exactly" with scenarios {
  text = journal_of(
    "{logons}, > 2 STATUS, > 3 PING, > 4 status, > 5 STATUSREPORT, > 6 NOTICE TEXT=STATUS, "
      + "> 7 PING, > 8 STATUS, < 2 RESEND FROM=2 TO=7"
  )
  with_journal(text, () => {
    command = "journal --housekeeping STATUS --housekeeping PING --housekeeping STATUS "
      + "--housekeeping HEARTBEAT --housekeeping QUOTA"
    expect run_command(command) == CommandResult {
      stdout: """
        Counters in series 1:
          warehouse has reached 8
          gateway has reached 2

        Declarations: none

        Recovery messages:
          > LEN=30|SEQ=2|DUP=Y|TYPE=GAPFILL|TO=3|SUM=6cfaec78|
          > LEN=24|SEQ=4|DUP=Y|TYPE=status|SUM=c5f9aeb7|
          > LEN=30|SEQ=5|DUP=Y|TYPE=STATUSREPORT|SUM=7f537f89|
          > LEN=36|SEQ=6|DUP=Y|TYPE=NOTICE|TEXT=STATUS|SUM=714e4678|
          > LEN=30|SEQ=7|DUP=Y|TYPE=GAPFILL|TO=7|SUM=c51f1935|

        Left undone: none

        Faults: none

        """,
    }
  })
}

test "a gap filler's fault names the first number that isn't housekeeping" with scenarios {
  text = journal_of(
    "{logons}, < 2 STATUS, < 3 HEARTBEAT, < 2 dup GAPFILL TO=3, > 2 STATUS, "
      + "> 3 NOTICE TEXT=closed, > 4 NOTICE TEXT=open, < 4 RESEND FROM=2, > 2 dup GAPFILL TO=4"
  )
  with_journal(text, () => {
    expect run_command("journal --housekeeping STATUS") == CommandResult {
      exit_code: 1,
      stdout: """
        Counters in series 1:
          warehouse has reached 4
          gateway has reached 4

        Declarations: none

        Recovery messages: none

        Left undone: none

        Faults:
          line 10: the gap filler skips number 3, which isn't housekeeping

        """,
    }
  })
}

test "named housekeeping works with all the other options" with scenarios {
  text = journal_of(
    "{logons}, > 2 DECLARATION REF=GB-4001 GOODS=rum LITRES=40, "
      + "> 3 DECLARATION REF=GB-4002 GOODS=gin LITRES=75, {reset}, "
      + "> 2 STATUS REF=GB-4001, > 3 STATUS REF=GB-4002, < 3 RESEND FROM=2"
  )
  with_journal(text, () => {
    write_file("customs", "GB-4001\n")
    command = "journal --housekeeping STATUS --confirmed customs --refile GB-4002 --out recovery"
    expect run_command(command) == CommandResult {
      stdout: """
        Counters in series 2:
          warehouse has reached 3
          gateway has reached 3, without 2

        Declarations:
          missing       GB-4002       series 1, number 3: it's being filed again as number 5
          confirmed     GB-4001       series 1, number 2: customs has it, but the gateway never acknowledged it

        Recovery messages:
          > LEN=30|SEQ=2|DUP=Y|TYPE=GAPFILL|TO=3|SUM=6cfaec78|
          > LEN=30|SEQ=4|TYPE=RESEND|FROM=2|TO=2|SUM=afe0ebda|
          > LEN=55|SEQ=5|TYPE=DECLARATION|REF=GB-4002|GOODS=gin|LITRES=75|SUM=2946be88|

        Left undone: none

        Faults: none

        """,
    }

    expect read_file("recovery") == journal_of(
      "> 2 dup GAPFILL TO=3, > 4 RESEND FROM=2 TO=2, > 5 DECLARATION REF=GB-4002 GOODS=gin LITRES=75"
    )
  })
}
