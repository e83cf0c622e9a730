// `--confirmed` and `--refile`: which missing declarations customs has, and which are filed again.
import server/scenarios { CommandResult, read_file, run_command, write_file }
import ../helpers { journal_of, logons, reset }
import ../main { cut_off, example, gin, rose, rum, saved_earlier, with_journal }

const rum_twice = "{logons}, > 2 {rum}, < 2 ACK REF=GB-3001, "
  + "> 3 DECLARATION REF=GB-3001 GOODS=rum LITRES=400, > 4 {gin}"

const three_missing = "{logons}, > 2 DECLARATION REF=GB-1, > 3 DECLARATION REF=GB-2, "
  + "> 4 DECLARATION REF=GB-3, {reset}"

test "a declaration that customs has no longer needs a clerk" with scenarios {
  with_journal(journal_of("{logons}, > 2 {rum}, {reset}"), () => {
    write_file("customs", "GB-3001\n")
    expect run_command("journal").exit_code == 1
    expect run_command("journal --confirmed customs") == CommandResult {
      stdout: """
        Counters in series 2:
          warehouse has reached 1
          gateway has reached 1

        Declarations:
          confirmed     GB-3001       series 1, number 2: customs has it, but the gateway never acknowledged it

        Recovery messages: none

        Left undone: none

        Faults: none

        """,
    }
  })
}

test "nothing is written if customs' list can't be read, or is one of the other files"
    with scenarios {
  (list, reason) = each(
    ("nowhere", "no such file or folder"),
    (".", "folder"),
    ("wide", "--confirmed is in UTF-16"),
    ("./journal", "--confirmed is the journal"),
    ("./out", "--out is the --confirmed list"),
  )

  (before, after) = (each("", "--confirmed good"), each("", "--confirmed good"))
  with_journal(example, () => {
    write_file("wide", [0xff, 0xfe, 'A', 0])
    write_file("out", saved_earlier)
    write_file("good", "GB-1003\n")
    result = run_command("journal {before} --confirmed {list} {after} --out out")
    expect result.exit_code == 2 and result.stdout == "" and result.stderr.contains(reason)
    expect read_file("out") == saved_earlier and read_file("journal") == example
  })
}

test "a second list from customs doesn't replace the first" with scenarios {
  with_journal(journal_of(three_missing), () => {
    write_file("monday", "GB-1")
    write_file("tuesday", "\u{feff}GB-2\r\n")
    command = "journal --confirmed monday --confirmed tuesday --confirmed tuesday "
      + "--refile GB-1 --refile GB-3"
    expect run_command(command) == CommandResult {
      exit_code: 1,
      stdout: """
        Counters in series 2:
          warehouse has reached 1
          gateway has reached 1

        Declarations:
          missing       GB-3          series 1, number 4: it's being filed again as number 2
          confirmed     GB-1          series 1, number 2: customs has it, but the gateway never acknowledged it
          confirmed     GB-2          series 1, number 3: customs has it, but the gateway never acknowledged it

        Recovery messages:
          > LEN=32|SEQ=2|TYPE=DECLARATION|REF=GB-3|SUM=0052c34d|

        Left undone:
          can't file GB-1 again: it's confirmed

        Faults: none

        """,
    }
  })
}

type Weekday = monday | tuesday | wednesday
type Weekdays = List<Weekday> where it.size <= 6
type Serial = Int where 1 <= it <= 3

test "any lists, in any order, count as one list of all their references" (
  listed: List<(Weekday, Serial)>,
  given: Weekdays,
) with scenarios {
  lists = Weekday.all.map(
    day => listed.filter(line => line.0 == day).map(line => "GB-{line.1}").join("\n")
  )

  with_journal(journal_of(three_missing), () => {
    for day in Weekday.all { write_file(day.name, "\u{feff}{lists[Int(day)]}") }
    write_file("joined", given.map(day => lists[Int(day)]).join("\n"))
    command = "journal --refile GB-1 --refile GB-2 --refile GB-3"
    expect run_command(command + given.map(day => " --confirmed {day}").join(""))
      == run_command("{command} --confirmed joined")
  })
}

test "after a reset, one run confirms some declarations and files the rest again" with scenarios {
  text = journal_of(cut_off)
  with_journal(text, () => {
    write_file("customs", "\u{feff}  GB-3001 \r\n\r\nGB-2999\r\nGB-3004")
    command = "journal --confirmed customs --refile GB-3003 --refile GB-3002 --refile GB-3003 "
      + "--out out"
    expect run_command(command) == CommandResult {
      stdout: """
        Counters in series 2:
          warehouse has reached 1
          gateway has reached 1

        Declarations:
          missing       GB-3002       series 1, number 3: it's being filed again as number 2
          missing       GB-3003       series 1, number 4: it's being filed again as number 3
          confirmed     GB-3001       series 1, number 2: customs has it, but the gateway never acknowledged it
          acknowledged  GB-3004       series 1, number 5

        Recovery messages:
          > LEN=55|SEQ=2|TYPE=DECLARATION|REF=GB-3002|GOODS=gin|LITRES=75|SUM=fc3d921a|
          > LEN=57|SEQ=3|TYPE=DECLARATION|REF=GB-3003|GOODS=rosé|LITRES=90|SUM=166dd8a3|

        Left undone: none

        Faults: none

        """,
    }

    expect read_file("out") == journal_of("> 2 {gin}, > 3 {rose}")
  })
}

test "nothing is filed twice, and each refusal is explained in the order named" with scenarios {
  text = journal_of("{cut_off}, > 2 {gin}, > 3 {rose}, < 2 ACK REF=GB-3003")
  with_journal(text, () => {
    write_file("customs", "GB-3001\n")
    command = "journal --confirmed customs --refile GB-3003 --refile GB-3002 --refile GB-3001 "
      + "--refile GB-3003 --refile GB-9999"
    expect run_command(command) == CommandResult {
      exit_code: 1,
      stdout: """
        Counters in series 2:
          warehouse has reached 3
          gateway has reached 2

        Declarations:
          outstanding   GB-3002       series 2, number 2: not acknowledged yet
          confirmed     GB-3001       series 1, number 2: customs has it, but the gateway never acknowledged it
          acknowledged  GB-3003       series 2, number 3
          acknowledged  GB-3004       series 1, number 5

        Recovery messages: none

        Left undone:
          can't file GB-3003 again: it's acknowledged
          can't file GB-3002 again: it's outstanding
          can't file GB-3001 again: it's confirmed
          can't file GB-9999 again: the journal has no intact copy

        Faults: none

        """,
    }
  })
}

test "a new filing follows the other messages, which neither option changes" with scenarios {
  text = journal_of(
    "{logons}, > 2 {rum}, > 3 {gin}, {reset}, > 2 {rose}, > 3 HEARTBEAT, < 3 RESEND FROM=2"
  )
  with_journal(text, () => {
    write_file("customs", "GB-3003\n")
    expect run_command("journal --confirmed customs --refile GB-3002") == CommandResult {
      exit_code: 1,
      stdout: """
        Counters in series 2:
          warehouse has reached 3
          gateway has reached 3, without 2

        Declarations:
          missing       GB-3001       series 1, number 2: a reset came before any acknowledgement
          missing       GB-3002       series 1, number 3: it's being filed again as number 5
          outstanding   GB-3003       series 2, number 2: the gateway has asked for it again

        Recovery messages:
          > LEN=63|SEQ=2|DUP=Y|TYPE=DECLARATION|REF=GB-3003|GOODS=rosé|LITRES=90|SUM=37432c8a|
          > LEN=30|SEQ=3|DUP=Y|TYPE=GAPFILL|TO=3|SUM=8be74aef|
          > LEN=30|SEQ=4|TYPE=RESEND|FROM=2|TO=2|SUM=afe0ebda|
          > LEN=55|SEQ=5|TYPE=DECLARATION|REF=GB-3002|GOODS=gin|LITRES=75|SUM=e7164220|

        Left undone: none

        Faults: none

        """,
    }
  })
}

test "a skipped declaration is filed again, but not a shared or unrecorded one" with scenarios {
  text = journal_of(
    "{rum_twice}, > 5 HEARTBEAT, < 3 RESEND FROM=4 TO=4, > 4 dup GAPFILL TO=4, < 4 ACK REF=GB-2998"
  )
  with_journal(text, () => {
    write_file("customs", "GB-3001\n")
    command = "journal --confirmed customs --refile GB-3001 --refile GB-2998 --refile GB-3002"
    expect run_command(command) == CommandResult {
      exit_code: 1,
      stdout: """
        Counters in series 1:
          warehouse has reached 5
          gateway has reached 4

        Declarations:
          missing       GB-3002       series 1, number 4: it's being filed again as number 6
          outstanding   GB-3001       series 1, number 3: not acknowledged yet (its reference is shared, so check with customs)
          acknowledged  GB-3001       series 1, number 2 (its reference is shared, so check with customs)
          acknowledged  GB-2998       series 1: the journal has no intact copy

        Recovery messages:
          > LEN=55|SEQ=6|TYPE=DECLARATION|REF=GB-3002|GOODS=gin|LITRES=75|SUM=622450d4|

        Left undone:
          can't file GB-3001 again: its reference is shared
          can't file GB-2998 again: the journal has no intact copy

        Faults:
          line 5: a different declaration already has the reference GB-3001
          line 9: the gap filler skips number 4, which isn't housekeeping

        """,
    }
  })
}

test "nothing is filed while logged out, and a shared reference isn't confirmed" with scenarios {
  text = journal_of("{rum_twice}, {reset}, > 2 LOGOUT, < 3 LOGOUT")
  with_journal(text, () => {
    write_file("customs", "GB-3001\n")
    expect run_command("journal --confirmed customs --refile GB-3002") == CommandResult {
      exit_code: 1,
      stdout: """
        Counters in series 2:
          warehouse has reached 2
          gateway has reached 3, without 2

        Declarations:
          missing       GB-3001       series 1, number 3: a reset came before any acknowledgement (its reference is shared, so check with customs)
          missing       GB-3002       series 1, number 4: a reset came before any acknowledgement
          acknowledged  GB-3001       series 1, number 2 (its reference is shared, so check with customs)

        Recovery messages: none

        Left undone:
          can't ask for the gateway's 2: the link is logged out, and the logon will take the next number
          can't file GB-3002 again: the link is logged out, and the logon will take the next number

        Faults:
          line 5: a different declaration already has the reference GB-3001

        """,
    }
  })
}

test "nothing is filed behind a number that can't be answered" with scenarios {
  text = journal_of("{logons}, > 2 {rum}, {reset}, > 3 HEARTBEAT, < 2 RESEND FROM=2")
  with_journal(text, () => {
    expect run_command("journal --refile GB-3001") == CommandResult {
      exit_code: 1,
      stdout: """
        Counters in series 2:
          warehouse has reached 3
          gateway has reached 2

        Declarations:
          missing       ?             series 2, number 2: no intact copy, so it may have been a declaration
          missing       GB-3001       series 1, number 2: a reset came before any acknowledgement

        Recovery messages:
          > LEN=30|SEQ=3|DUP=Y|TYPE=GAPFILL|TO=3|SUM=8be74aef|

        Left undone:
          the gateway wants 2, which can't be resent or safely skipped
          can't file GB-3001 again: the gateway is waiting for a number that can't be answered

        Faults: none

        """,
    }
  })
}

test "nothing is filed once a request has taken the last number" with scenarios {
  text = journal_of(
    "{logons}, > 2 DECLARATION REF=GB-5001 GOODS=rum, {reset}, "
      + "> 999999999999999998 HEARTBEAT, < 3 HEARTBEAT, < 6 HEARTBEAT"
  )

  with_journal(text, () => {
    expect run_command("journal --refile GB-5001") == CommandResult {
      exit_code: 1,
      stdout: """
        Counters in series 2:
          warehouse has reached 999999999999999998
          gateway has reached 6, without 2, 4-5

        Declarations:
          missing       ?             series 2, number 2-999999999999999997: no intact copy, so it may have been a declaration
          missing       GB-5001       series 1, number 2: a reset came before any acknowledgement

        Recovery messages:
          > LEN=47|SEQ=999999999999999999|TYPE=RESEND|FROM=2|TO=2|SUM=00a63de6|

        Left undone:
          can't ask for the gateway's 4-5: the warehouse's numbers have run out, so a reset is needed
          can't file GB-5001 again: the warehouse's numbers have run out, so a reset is needed

        Faults: none

        """,
    }
  })
}

test "while a reset is unsettled, nothing is filed, but confirming works" with scenarios {
  text = journal_of(
    "{logons}, > 2 {rum}, > 3 {gin}, {reset}, > 2 HEARTBEAT, < 2 HEARTBEAT, < 1 LOGON RESET=Y"
  )
  with_journal(text, () => {
    write_file("customs", "GB-3001\n")
    command = "journal --confirmed customs --refile GB-3002 --refile GB-9999"
    expect run_command(command) == CommandResult {
      exit_code: 1,
      stdout: """
        Counters in series 2:
          warehouse has reached 2
          gateway has reached 2

        Declarations:
          missing       GB-3002       series 1, number 3: a reset came before any acknowledgement
          confirmed     GB-3001       series 1, number 2: customs has it, but the gateway never acknowledged it

        Recovery messages: none

        Left undone:
          nothing is safe to send until the proposed reset is agreed or given up

        Faults:
          line 9: old number 1 proposes a reset that wasn't agreed

        """,
    }
  })
}
