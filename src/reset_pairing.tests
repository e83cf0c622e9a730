// Which logons are paired as an agreed reset, and so which series each line is in.
import ./helpers { damaged, journal_of, line_of }
import ./journal

// The line numbers in each series, when the shorthand follows two ordinary logons.
fn lines_after_logons(shorthand: Str) -> Text {
  all = split(journal.parse(journal_of("> 7 LOGON, < 7 LOGON, {shorthand}")))
  all.map(series => series.map(entry => "{entry.line}").join(" ")).join(" / ")
}

const ours = "> 1 LOGON RESET=Y"
const theirs = "< 1 LOGON RESET=Y"

test "either side may propose a reset" {
  expect lines_after_logons("{ours}, {theirs}, > 2 HEARTBEAT") == "1 2 / 3 4 5"
  expect lines_after_logons("{theirs}, {ours}, {theirs}, {ours}") == "1 2 / 3 4 / 5 6"
}

test "messages that cross a reset stay in their sender's series" {
  expect lines_after_logons("{ours}, < 8 ACK REF=A, > 2 NOTICE, > ?, > 4 NOTICE, {theirs}")
    == "1 2 4 / 3 5 6 7 8"
}

test "a proposal that's repeated is agreed at its last try" {
  expect lines_after_logons("{ours}, {ours}, {theirs}") == "1 2 3 / 4 5"
}

test "a proposal lapses when it's refused, or its sender gives it up" {
  between = each("< 8 LOGON", "< 8 LOGOUT", "> 8 HEARTBEAT", "> 2 LOGON")
  expect lines_after_logons("{ours}, {between}, {theirs}") == "1 2 3 4 5"
}

test "a proposal lapses once the gateway acknowledges what was first declared after it" {
  ack = each("< 2 ACK REF=A", "< 8 ACK REF=A", "< 2 dup ACK REF=A")
  expect lines_after_logons("{ours}, > 2 DECLARATION REF=A, {ack}, {theirs}, {ours}")
    == "1 2 3 4 5 / 6 7"
}

test "an acknowledgement that may only have crossed a reset leaves it agreed" {
  a = "DECLARATION REF=A"
  expect lines_after_logons("> 8 {a}, {ours}, > 2 {a}, < 8 ACK REF=A, {theirs}")
    == "1 2 3 6 / 4 5 7"
  expect lines_after_logons("{theirs}, > 8 {a}, < 2 ACK REF=A, {ours}") == "1 2 4 / 3 5 6"
}

test "a proposer's count goes on from the end of its gap filler" {
  expect lines_after_logons("{theirs}, < 2 GAPFILL TO=4, < 5 NOTICE, {ours}") == "1 2 / 3 4 5 6"
  expect lines_after_logons("{theirs}, < 2 GAPFILL TO=4, < 3 NOTICE, {ours}") == "1 2 3 4 5 6"
}

test "a duplicate or a damaged line agrees to nothing" {
  expect lines_after_logons("{ours}, {each("< 1 dup LOGON RESET=Y", "< ?")}") == "1 2 3 4"
}

test "a damaged line that shows no reset isn't taken for a logon" {
  expect lines_after_logons("> ?, {theirs}, > ?, {ours}") == "1 2 3 5 / 4 6"
}

test "a journal may begin with a reset, or be empty" {
  expect split(journal.parse(journal_of(each("{ours}, {theirs}", "")))).size == 1
}

// The claims rule out a reset that wasn't agreed. This model, which is written from NOTES.md, also
// shows that each one that was agreed counts.
table Sent    | number: Int | shorthand: Str {
  reset       | 1           | "LOGON RESET=Y"
  reset_again | 1           | "dup LOGON RESET=Y"
  logon       | 2           | "LOGON"
  logon_again | 2           | "dup LOGON"
  logout      | 2           | "LOGOUT"
  request     | 2           | "RESEND FROM=1"
  notice      | 3           | "NOTICE"
  paper       | 2           | ""  // the warehouse's declaration, or the gateway's acknowledgement of it
  bad_reset   | 1           | "LOGON RESET=Y"  // with the wrong checksum
  damaged     | 0           | ""
}

data Line { sender: Side, sent: Sent }

fn Line.entry(self) -> Entry {
  shorthand = match @sent {
    :damaged => "?"
    :paper => "2 {if @sender is :warehouse { "DECLARATION" } else { "ACK" }} REF=A"
    else => "{@sent.number} {@sent.shorthand}"
  }

  marked = "{@sender.mark} {shorthand}"
  journal.parse(if @sent is :bad_reset { damaged(marked) } else { line_of(marked) })[0]
}

// Where the proposal at `from` is answered or lapses, if it does.
fn end_of_proposal(lines: [Line], from: Int) -> Int? {
  var count = 1
  for at in from + 1..lines.size {
    sent = lines[at].sent
    if lines[at].sender == lines[from].sender {
      count += 1
      goes_on = sent is :logout | :request | :notice | :paper and sent.number == count
      if not goes_on and sent is not :damaged | :bad_reset { return at }
    } else if sent is :reset | :bad_reset | :logon | :logout {
      return at
    } else if lines[at] == Line { sender: :gateway, sent: :paper }
        and lines[..at].find(Line { sender: :warehouse, sent: :paper }) is some(declared)
        and declared > from {
      return at
    }
  }

  none
}

// A line's series is the number of agreed resets that its sender has logged on for by then.
fn model_series(lines: [Line]) -> List<List<Int>> {
  var logons = List<Int>(), next = 0
  for from, line in lines {
    if from < next or line.sent is not :reset | :bad_reset { continue }
    to = end_of_proposal(lines, from) else break
    is_answer = lines[to].sender != line.sender and lines[to].sent is :reset | :bad_reset
    next = if is_answer { to + 1 } else { to }
    if is_answer and line.sent is :reset and lines[to].sent is :reset { logons.extend([from, to]) }
  }

  var all = List.filled(logons.size / 2 + 1, List<Int>())
  for at, line in lines {
    all[logons.count(logon => logon <= at and lines[logon].sender == line.sender)].push(at)
  }

  if all.size > 1 and all[0].is_empty() { _ = all.remove(0) }
  all
}

fn expect_model(lines: [Line], take entries: List<Entry>) {
  for at in 0..entries.size { entries[at].line = at }
  expect split(entries).map(series => series.map(entry => entry.line)) == model_series(lines)
}

test "every proposal and three more lines are split as the model says" {
  choices = Side.all.flat_map(sender => Sent.all.map(sent => Line { sender, sent }))
  entries = choices.map(line => line.entry())
  proposal = Line { sender: each(Side.all), sent: :reset }
  first = proposal.entry()
  for a in 0..choices.size {
    for b in 0..choices.size {
      for c in 0..choices.size {
        expect_model(
          [proposal, choices[a], choices[b], choices[c]],
          [first, entries[a], entries[b], entries[c]],
        )
      }
    }
  }
}

// Each proposal is followed by a few lines and an answer, so that a journal has many resets.
data Attempt { proposer: Side, between: (Line?, Line?), answerer: Side }

test "journals with many resets are split as the model says" (attempts: List<Attempt>) {
  var lines = List<Line>()
  for attempt in attempts {
    lines.push(Line { sender: attempt.proposer, sent: :reset })
    if attempt.between.0 is some(line) { lines.push(line) }
    if attempt.between.1 is some(line) { lines.push(line) }
    lines.push(Line { sender: attempt.answerer, sent: :reset })
  }

  expect_model(lines, lines.map(line => line.entry()))
}
