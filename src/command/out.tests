// What `--out` saves, and which files it may replace.
import server/scenarios { check_all_or_nothing, read_file, run_command, write_file }
import ../helpers { damaged, journal_of, logons, reset }
import ../main { cut_off, example, gin, saved_earlier, with_journal }

test "once the saved messages are added to the journal, nothing is left to send" with scenarios {
  with_journal(example, () => {
    expect run_command("journal --out out").exit_code == 0
    recovery = journal_of(
      "> 4 dup DECLARATION REF=GB-1003 GOODS=port LITRES=90, > 5 dup GAPFILL TO=6, "
        + "> 7 RESEND FROM=3 TO=3"
    )
    expect read_file("out") == recovery

    write_file("journal", example + recovery)
    expect run_command("journal --out out").exit_code == 0
    expect read_file("out") == ""
  })
}

test "control characters are resent exactly, but don't reach the terminal" with scenarios {
  declaration = "DECLARATION REF=\u{1b}[2J GOODS=rosé"
  with_journal(journal_of("> 1 {declaration}, < 1 RESEND FROM=1"), () => {
    expect not run_command("journal --out out").stdout.contains("\u{1b}")
    expect read_file("out") == journal_of("> 1 dup {declaration}")
  })
}

test "a new filing has its exact bytes, and no reference can control the terminal" with scenarios {
  declaration = "DECLARATION REF=-\u{1b}[2J GOODS=rosé"
  with_journal(journal_of("> 1 {declaration}, {reset}"), () => {
    result = run_command("journal '--refile=-\u{1b}[2J' --refile '\u{1b}[1J' --out out")
    expect result.exit_code == 1 and not result.stdout.contains("\u{1b}")
    expect read_file("out") == journal_of("> 2 {declaration}")
  })
}

test "whatever fails, the saved messages are whole or absent" with scenarios {
  with_journal(example, () => check_all_or_nothing("journal --out out"))
}

test "whatever fails, the saved new filings are whole or absent" with scenarios {
  with_journal(journal_of(cut_off), () => {
    check_all_or_nothing("journal --refile GB-3002 --refile GB-3003 --out out")
  })
}

test "messages that can't be saved aren't reported as ready" with scenarios {
  with_journal(example, () => {
    result = run_command("journal --out nowhere/out")
    expect result.exit_code == 3 and result.stdout == ""
  })
}

test "a file of recovery messages and blank lines is replaced" with scenarios {
  with_journal(journal_of("> 1 LOGON, < 1 RESEND FROM=1"), () => {
    lines = each("", saved_earlier) + each("", " \t\n\n")
    write_file("out", lines.replace("\n", each("\n", "\r\n")))
    expect run_command("journal --out out").exit_code == 0
    expect read_file("out") == journal_of("> 1 dup GAPFILL TO=1")
  })
}

test "one line of anything else keeps a file from being replaced" with scenarios {
  other = each("notes\n", "< ?\n", "#\n", "\u{0}\n", damaged("> 2 dup NOTICE"))
  text = each("", saved_earlier) + other + each("", saved_earlier)
  with_journal(example, () => {
    write_file("out", text)
    expect run_command("journal --out out").exit_code == 2
    expect read_file("out") == text
  })
}

test "a saved new filing isn't replaced" with scenarios {
  with_journal(journal_of(cut_off), () => {
    _ = run_command("journal --refile GB-3002 --out out")
    result = run_command("journal {each("--refile GB-3002", "")} --out out")
    expect result.exit_code == 2 and result.stdout == ""
    expect result.stderr.contains("--out holds a journal or a new filing")
    expect read_file("out") == journal_of("> 2 {gin}")
  })
}

test "customs' list isn't replaced, even if it isn't given as one" with scenarios {
  with_journal(journal_of("{logons}, > 2 DECLARATION REF=GB-1, < 2 RESEND FROM=2"), () => {
    write_file("customs", "GB-1\nGB-2\n")
    result = run_command("journal --out customs")
    expect result.exit_code == 2 and result.stdout == "" and result.stderr.contains("--out")
    expect read_file("customs") == "GB-1\nGB-2\n"
  })
}

test "a list that's missing isn't made by naming it as --out" with scenarios {
  with_journal(example, () => {
    expect run_command("journal --confirmed out --out out").exit_code == 2
    expect read_file("out") is none
  })
}

test "the journal is never overwritten" with scenarios {
  with_journal(example, () => {
    result = run_command("journal --out {each("journal", "./journal")}")
    expect result.exit_code == 2 and result.stderr.contains("--out is the journal")
    expect read_file("journal") == example
  })
}

test "the journal isn't overwritten when the operands are swapped" with scenarios {
  // Some journals have lines from only one side.
  text = each(example, journal_of("> 1 LOGON"), journal_of("< 2 dup NOTICE"))
  with_journal(text, () => {
    write_file("out", journal_of("> 5 dup GAPFILL TO=6"))
    result = run_command("out --out journal")
    expect result.exit_code == 2 and result.stderr.contains("--out holds a journal")
    expect read_file("journal") == text
  })
}

test "a journal isn't overwritten because its start is damaged, or far from its messages"
    with scenarios {
  text = each(example.replace("|SUM=", "|SUM=0"), "# The year so far.\n".repeat(4000) + example)
  with_journal(text, () => {
    write_file("out", "")
    expect run_command("out --out journal").exit_code == 2
    expect read_file("journal") == text
  })
}

type Wear = intact | commented_out | mark_lost | cut_short(u8) | garbled(u8, u8)
type Ending = lf | crlf | cr | lost
type WornLines = List<(Wear, Ending)> where 1 <= it.size <= 4
type Padding = Int where 0 <= it <= 200

// The line keeps its `LEN=`, without which nothing shows that it was ever a message.
fn worn(line: Str, wear: Wear) -> List<u8> {
  kept = "> LEN=".size
  var bytes = copy line.bytes
  match wear {
    :intact => {}
    :commented_out => bytes = concat(["# ", line])
    :mark_lost => bytes.remove_range(0, 1)
    :cut_short(at) => bytes.truncate(kept + Int(at))
    :garbled(at, byte) => bytes[kept + Int(at) % (line.size - kept)] = byte
  }

  bytes
}

test "no journal is overwritten, however long or worn" (lines: WornLines, kilobytes: Padding)
    with scenarios {
  messages = example.lines().filter(line => line.contains("LEN="))
  var text = copy "#{" ".repeat(1022)}\n".repeat(kilobytes).bytes
  for at, (wear, ending) in lines {
    text.extend(worn(messages[at], wear))
    text.extend(match ending {
      :lf => "\n"
      :crlf => "\r\n"
      :cr => "\r"
      :lost => ""
    })
  }

  with_journal("", () => {
    write_file("journal", text)
    write_file("out", "")
    expect run_command("out --out journal").exit_code == 2
    expect scenarios.read_file_bytes("journal") == text
  })
}
