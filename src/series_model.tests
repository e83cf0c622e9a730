// Compares the resolver with a slow model, on journals of one series that obey no rules at all.
// The model is written from the rules in README.md and NOTES.md, and takes one number at a time.
import ./faults { Fault }
import ./helpers { line_of }
import ./resolve

type Small = Int where 1 <= it <= 6
type Numbered = Int where 1 <= it <= 6 or it == 10  // 10 is above any range that a line covers.
type Extra = Int where 0 <= it <= 3
type Reference = a | b

type Body =
  | heartbeat
  | logon
  | notice
  | poll
  | declaration(Reference)
  | ack(Reference)
  | request(Small, Extra?)
  | filler(Extra)

data Line { is_sent: Bool, number: Numbered, is_duplicate: Bool, body: Body }
type Lines = List<Line> where it.size <= 16

const numbers_tried = 14

fn Line.contents(self) -> Text {
  match @body {
    :heartbeat => "HEARTBEAT"
    :logon => "LOGON"
    :notice => "NOTICE"
    :poll => "STATUS"
    :declaration(reference) => "DECLARATION REF={reference}"
    :ack(reference) => "ACK REF={reference}"
    :request(first, none) => "RESEND FROM={first}"
    :request(first, some(extra)) => "RESEND FROM={first} TO={first + extra}"
    :filler(extra) => "GAPFILL TO={@number + extra}"
  }
}

fn Line.text(self) -> Text {
  line_of(
    "{if @is_sent { ">" } else { "<" }} {@number} {if @is_duplicate { "dup" } else { "" }} {@contents()}"
  )
}

fn Line.end(self) -> Int {
  if @body is :filler(extra) { @number + extra } else { @number }
}

fn Line.covers(self, number: Int) -> Bool { @number <= number <= @end() }

// Rule 1 holds even if DECLARATION is named.
fn Line.is_business(self, routine_types: [Text]) -> Bool {
  is_named = routine_types.has(@contents().cut(' ').0)
  @body is :declaration(_) or (@body is :notice | :poll | :ack(_) and not is_named)
}

fn Line.is_reversed(self) -> Bool {
  if @is_sent { @body is :ack(_) } else { @body is :declaration(_) }
}

fn highest(believed: [Line], is_sent: Bool) -> Int {
  believed.filter(line => line.is_sent == is_sent).map(line => line.end()).max() else 0
}

fn original(believed: [Line], is_sent: Bool, number: Int) -> Line? {
  believed.first_where(
    line => line.is_sent == is_sent and line.number == number and line.body is not :filler(_)
  )
}

fn is_believed(earlier: [Line], line: Line) -> Bool {
  if line.is_reversed() { return false }
  if not line.is_duplicate { return line.number > highest(earlier, line.is_sent) }
  first = original(earlier, line.is_sent, line.number) else return true
  line.body is :filler(_) or first.body == line.body
}

// What the lines say of the warehouse's numbers. Its only damaged lines here are the declarations
// that have the gateway's mark.
data Numbering { wanted: Set<Int> = Set(), reused: Set<Int> = Set() }

fn numbering(lines: [Line]) -> Numbering {
  var result = Numbering {}, believed = List<Line>(), damaged = List<Int>()
  for line in lines {
    last_used = max(highest(believed, true), damaged.max() else 0)
    if line.is_reversed() and not line.is_sent { damaged.push(last_used + 1) }
    if not is_believed(believed, line) { continue }

    if line.is_sent {
      result.wanted.retain(number => not line.covers(number))
      is_fresh = not line.is_duplicate and line.body is not :filler(_)
      if is_fresh and damaged.has(line.number) { result.reused.add(line.number) }
    } else if line.body is :request(first, extra)
        and original(believed, false, line.number) is none {
      last = extra.map(more => first + more) else last_used
      for number in first..=min(last, last_used) { result.wanted.add(number) }
    }

    believed.push(line)
  }

  result
}

fn has_business(lines: [Line], is_sent: Bool, number: Int, routine_types: [Text]) -> Bool {
  lines.any(
    line => line.is_sent == is_sent
      and line.number == number
      and line.is_business(routine_types)
      and not line.is_reversed()
  )
}

fn model_answer(
  lines: [Line],
  believed: [Line],
  numbers: Numbering,
  number: Int,
  routine_types: [Text],
) -> Text {
  if not numbers.wanted.has(number) { return "" }
  first = original(believed, true, number) else return "unanswered"
  if first.is_business(routine_types) {
    return Line { ..first, is_duplicate: true }.text().trim()[2..]
  }

  is_shared = has_business(lines, true, number, routine_types)
  if is_shared or numbers.reused.has(number) { "unanswered" } else { "skipped" }
}

fn real_answer(result: resolve.Resolution, number: Int) -> Text {
  var answers = ""
  for sent in result.recovery.messages {
    if sent.is_duplicate and sent.number <= number <= sent.last_number() {
      answers += if sent.kind is :gap_filler(_) { "skipped" } else { sent.encode() }
    }
  }

  for undone in result.recovery.undone {
    if undone is :unanswered(span) and span.first <= number <= span.last { answers += "unanswered" }
  }

  answers
}

fn is_old(believed: [Line], line: Line) -> Bool {
  not line.is_reversed() and not line.is_duplicate and not is_believed(believed, line)
}

fn without_old_numbers(lines: [Line], is_sent: Bool) -> List<Line> {
  var kept = List<Line>(), believed = List<Line>()
  for line in lines {
    if line.is_sent != is_sent or not is_old(believed, line) { kept.push(line) }
    if is_believed(believed, line) { believed.push(line) }
  }

  kept
}

// Each gap filler that's believed is a fault for the first business that it skips.
fn wrong_skips(lines: [Line], refused: [Int], routine_types: [Text]) -> List<Fault> {
  var found = List<Fault>()
  for at, line in lines {
    if line.body is not :filler(_) or refused.has(at + 1) { continue }
    for number in line.number..=line.end() {
      if has_business(lines[..at], line.is_sent, number, routine_types) {
        found.push(Fault { line: at + 1, problem: :skips_business(number) })
        break
      }
    }
  }

  found
}

fn compare(lines: [Line], routine_types: [Text]) {
  var believed = List<Line>(), refused = List<Int>(), old_lines = List<Line>()
  for at, line in lines {
    if is_old(believed, line) { old_lines.push(line) }
    if is_believed(believed, line) { believed.push(line) } else { refused.push(at + 1) }
  }

  result =
    resolve.resolve(lines.map(line => line.text()).join(""), routine_types: Set.of(routine_types))
  expect (result.sent, result.received) == (highest(believed, true), highest(believed, false))
  expect result.faults
      .filter(fault => fault.problem is :old_number(_) | :changed(_) | :reversed)
      .map(fault => fault.line)
    == refused
  expect result.faults.filter(fault => fault.problem is :skips_business(_))
    == wrong_skips(lines, refused, routine_types)

  may_be_afresh = old_lines.any(line => line.is_sent) and old_lines.any(line => not line.is_sent)
  expect result.recovery.undone.has(:held(:counting_afresh)) == may_be_afresh
  if may_be_afresh {
    expect result.recovery.messages == [] and result.recovery.undone.size == 1
  }

  numbers = numbering(lines)
  for number in 1..numbers_tried {
    if not may_be_afresh {
      expect real_answer(result, number)
        == model_answer(lines, believed, numbers, number, routine_types)
    }

    has_arrived = believed.any(line => not line.is_sent and line.covers(number))
    expect result.gaps.any(gap => gap.first <= number <= gap.last)
      == (number < result.received and not has_arrived)
    expect result.declarations.any(
      row => row.reference is none and row.place is :at(span) and span.first <= number <= span.last
    )
      == ((number <= result.sent and original(believed, true, number) is none)
        or numbers.reused.has(number))
  }

  for reference in Reference.all {
    rows = result.declarations.filter(row => row.reference == reference.name)
    is_filed = lines.any(line => line.is_sent and line.body == :declaration(reference))
    is_acknowledged = believed.any(line => not line.is_sent and line.body == :ack(reference))
    expect rows.count(row => row.place is :at(_)) == if is_filed { 1 } else { 0 }
    expect rows.any(row => row.standing.status is :acknowledged) == is_acknowledged
  }
}

fn compare_with_requests(lines: [Line], routine_types: [Text]) {
  compare(lines, routine_types)

  // Few random journals end with a request that's believed, so add one for everything.
  asked =
    lines + [Line { is_sent: false, number: 10, is_duplicate: false, body: :request(1, none) }]
  compare(asked, routine_types)

  // Most long ones have old numbers from both sides, and then nothing is answered.
  compare(without_old_numbers(asked, is_sent: true), routine_types)
  compare(without_old_numbers(asked, is_sent: false), routine_types)
}

test "the resolver agrees with the model" (lines: Lines) { compare_with_requests(lines, []) }

type TypeName = notice | ack | declaration | heartbeat | resend | gapfill

test "it agrees when types are named as housekeeping" (lines: Lines, others: List<TypeName>) {
  var routine_types = others.map(other => other.name.upper_ascii())
  routine_types.push("STATUS")
  compare_with_requests(lines, routine_types)
}
