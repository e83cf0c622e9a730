// Compares `--confirmed` and `--refile` with a slow model, written from README.md and NOTES.md. It
// starts from the result without them, which series_model.tests checks. Rule 12 is tried on the
// same journals.
import ./declarations { Listing }
import ./helpers { journal_of, recovery_lines }
import ./resolve { Resolution }

type Reference = a | b | c | d

type Step =
  | declares(Reference)
  | declares_under_old_number(Reference)
  | declares_differently(Reference)
  | acknowledges(Reference)
  | polls
  | skips_everything
  | asks_for_everything
  | tears_a_line
  | loses_gateway_message
  | logs_out
  | logs_on
  | gateway_uses_old_number
  | proposes_reset
  | resets

type Steps = List<Step> where it.size <= 8
type References = List<Reference> where it.size <= 6

type Link {
  text: Text = journal_of("> 1 LOGON, < 1 LOGON"),
  sent: Int = 1,
  received: Int = 1,
  declared: Set<(Reference, Text)> = Set(),
  is_logged_out: Bool = false,
  is_count_in_doubt: Bool = false,
}

fn Link.send(edit self, contents: Str) {
  @sent += 1
  @text += journal_of("> {@sent} {contents}")
  @is_count_in_doubt = false
}

fn Link.receive(edit self, contents: Str) {
  @received += 1
  @text += journal_of("< {@received} {contents}")
}

fn Link.draft(edit self, reference: Reference, goods: Str) -> Text {
  contents = "DECLARATION REF={reference} GOODS={goods}"
  @declared.add((reference, contents))
  contents
}

fn Link.play(edit self, step: Step) {
  match step {
    :declares(reference) => @send(@draft(reference, "rosé"))
    :declares_under_old_number(reference) => @text += journal_of("> 1 {@draft(reference, "rosé")}")
    :declares_differently(reference) => @send(@draft(reference, "gin"))
    :acknowledges(reference) => @receive("ACK REF={reference}")
    :polls => @send("STATUS")
    :skips_everything => @text += journal_of("> 1 dup GAPFILL TO={@sent}")
    :asks_for_everything => @receive("RESEND FROM=1")
    :tears_a_line => {
      @text += journal_of("> ?")
      @is_count_in_doubt = true
    }
    :loses_gateway_message => {
      @received += 1
      @receive("HEARTBEAT")
    }
    :logs_out | :logs_on => {
      @is_logged_out = step is :logs_out
      @send(if @is_logged_out { "LOGOUT" } else { "LOGON" })
    }
    :gateway_uses_old_number => @text += journal_of("< 1 HEARTBEAT")
    :proposes_reset => @text += journal_of("> 1 LOGON RESET=Y")
    :resets => self = Link {
      text: @text + journal_of("> 1 LOGON RESET=Y, < 1 LOGON RESET=Y"),
      declared: @declared,
    }
  }
}

fn Link.copies(self, reference: Str) -> List<Text> {
  @declared.filter(((each_one, _)) => each_one.name == reference).map(((_, contents)) => contents)
}

fn Link.refusal(self, so_far: Resolution, reference: Str) -> Text? {
  if @copies(reference).is_empty() { return "the journal has no intact copy" }
  if @copies(reference).size > 1 { return "its reference is shared" }
  row = so_far.declarations.first_where(row => row.reference == reference and row.place is :at(_))
    else panic("it has a copy")
  if row.standing.status is not :missing { return "it's {row.standing.status.name}" }
  if so_far.recovery.undone.any(undone => undone is :unanswered(_)) {
    return "the gateway is waiting for a number that can't be answered"
  }

  if @is_count_in_doubt {
    return "the journal may lack the last message sent, so the next number isn't known"
  }

  if @is_logged_out {
    return "the link is logged out, and the logon will take the next number"
  }

  none
}

fn compare(link: Link, confirmed: [Text], to_refile: [Text]) {
  plain = resolve.resolve(link.text)
  var expected = copy plain
  for edit row in expected.declarations {
    reference = row.reference else continue
    if row.standing.status is :missing
        and confirmed.has(reference)
        and link.copies(reference).size == 1 {
      row.standing = :confirmed
    }
  }

  is_safe = not plain.recovery.undone.any(undone => undone is :held(_))
  var lines = recovery_lines(plain), reasons = List<(Text, Text)>(), filed = List<Text>()
  for reference in to_refile {
    if not is_safe or reasons.any(told => told.0 == reference) { continue }
    if link.refusal(expected, reference) is some(reason) {
      reasons.push((reference, reason))
    } else {
      filed.push(reference)
    }
  }

  var number = link.sent + plain.recovery.messages.count(sent => not sent.is_duplicate)
  for edit row in expected.declarations {
    reference = row.reference else continue
    if row.standing.status is :missing and filed.has(reference) {
      number += 1
      row.refiled_as = number
      lines += journal_of("> {number} {link.copies(reference)[0]}")
    }
  }

  result = resolve.resolve(link.text, Set.of(confirmed), Set.of(to_refile))
  expect recovery_lines(result) == lines and result.faults == plain.faults
  expect result.declarations.size == expected.declarations.size
  expect expected.declarations.all(row => result.declarations.has(row))
  expect result.declarations.map(row => Int(row.standing.status)).is_sorted()
  expect plain.recovery.undone == result.recovery.undone[..plain.recovery.undone.size]
  expect reasons == result.recovery.undone[plain.recovery.undone.size..].map(undone => {
    :not_refiled(reference, refusal) = undone else panic("only refusals are added")
    (reference, refusal.describe())
  })

  // Once the messages are in the journal, they're no fault, and the same command files nothing.
  later = resolve.resolve(link.text + lines, Set.of(confirmed), Set.of(to_refile))
  expect later.faults == plain.faults

  // That's unless new requests have taken all the numbers that held the filings up.
  blocking = plain.recovery.undone.filter(undone => undone is :unanswered(_))
  is_freed = not blocking.is_empty()
    and blocking.all(
      undone => undone is :unanswered(span) and link.sent < span.first and span.last <= number
    )
  if is_freed {
    expect filed == []
    expect later.recovery.messages.all(
      sent => sent.kind is :declaration(_) and not sent.is_duplicate
    )
    compare(Link { ..link, text: link.text + lines, sent: number }, confirmed, to_refile)
  } else {
    expect later.recovery.messages == []
  }
}

test "a filing that was held up is made once a request has taken the unanswered number" {
  var link = Link {}
  steps: Steps = [
    :declares(:a),
    :resets,
    :loses_gateway_message,
    :tears_a_line,
    :tears_a_line,
    :polls,
    :asks_for_everything,
  ]
  for step in steps { link.play(step) }
  compare(link, [], ["a"])

  first = recovery_lines(resolve.resolve(link.text, to_refile: Set.of(["a"])))
  expect first == journal_of("> 1 dup GAPFILL TO=1, > 2 dup STATUS, > 3 RESEND FROM=2 TO=2")
  expect recovery_lines(resolve.resolve(link.text + first, to_refile: Set.of(["a"])))
    == journal_of("> 4 DECLARATION REF=a GOODS=rosé")
}

test "both options agree with the model" (
  before: Steps,
  after: Steps,
  confirmed: References,
  to_refile: References,
) {
  var link = Link {}
  for step in before + [:declares(:b), :declares(:a), :resets] + after {
    link.play(step)
    compare(link, confirmed.map(one => copy one.name), to_refile.map(one => copy one.name))
    compare(link, [], ["d", "c", "b", "a"])
  }
}

fn expect_same_counters_and_statuses(a: Resolution, b: Resolution) {
  expect (a.series, a.sent, a.received, a.gaps) == (b.series, b.sent, b.received, b.gaps)

  // A number that can't be skipped may hold up a new filing, which is missing either way.
  expect a.declarations.map(row => Listing { ..row, refiled_as: none })
    == b.declarations.map(row => Listing { ..row, refiled_as: none })
}

test "named housekeeping changes no counter and no declaration's status" (
  before: Steps,
  after: Steps,
  on_list: References,
) {
  confirmed = Set.of(on_list.map(one => copy one.name))
  to_refile: Set<Text> = Set.of(["a", "b"])
  routine_types: Set<Text> = Set.of(["STATUS", "DECLARATION", "ACK", "RESEND", "LOGON"])
  var link = Link {}
  for step in before + [:polls, :declares(:a)] + after {
    link.play(step)
    expect_same_counters_and_statuses(
      resolve.resolve(link.text, confirmed, to_refile, routine_types),
      resolve.resolve(link.text, confirmed, to_refile),
    )
  }
}
