// What the entries of one series mean, by the rules in NOTES.md. This is only for claims. It keeps
// no state and shares no logic with the code that it judges, so don't merge the two.
//
// Where a function takes `earlier`, that's the entries before `entry` in its series.
import ./declarations { Paper }
import ./faults { Problem }
import ./journal { Entry, Side }
import ./message { Message, max_number }

// The highest number that the side has used.
pub spec fn highest(entries: [Entry], side: Side) -> Int {
  claim 0 <= result <= max_number

  entry = entries.last() else return 0
  before = highest(entries[..entries.size - 1], side)
  :intact(message) = entry.reading else return before
  if entry.sender != side or (not message.is_duplicate and message.number <= before) {
    return before
  }

  max(before, if message.kind is :gap_filler(last) { last } else { message.number })
}

// An old number with no duplicate mark.
pub spec fn is_old(earlier: [Entry], entry: Entry) -> Bool {
  entry.reading is :intact(message)
    and not message.is_duplicate
    and message.number <= highest(earlier, entry.sender)
}

// The first message that the side sent under this number, apart from gap fillers and old numbers.
pub spec fn original(entries: [Entry], side: Side, number: Int) -> Message? {
  entry = try entries.last()
  earlier = entries[..entries.size - 1]
  if original(earlier, side, number) is some(first) { return first }
  :intact(message) = entry.reading else return none
  if entry.sender != side or message.number != number or is_old(earlier, entry) { return none }
  if message.kind is :gap_filler(_) { none } else { message }
}

// The original that this entry's number already had. A gap filler isn't a copy of anything.
pub spec fn copied_from(earlier: [Entry], entry: Entry) -> Message? {
  :intact(message) = entry.reading else return none
  if message.kind is :gap_filler(_) {
    none
  } else {
    original(earlier, entry.sender, message.number)
  }
}

// Why the entry isn't believed, or none if it is.
pub spec fn reason_to_disbelieve(earlier: [Entry], entry: Entry) -> Problem? {
  match entry.reading {
    :unmarked => :unmarked
    :joined_to_comment => :joined_to_comment
    :reversed(_) => :reversed
    :damaged(damage) => :damaged(damage)
    :intact(message) => if is_old(earlier, entry) {
      if message.kind is :reset { :unagreed_reset } else { :old_number(message.number) }
    } else if copied_from(earlier, entry) is some(first) and first.contents != message.contents {
      :changed(message.number)
    } else {
      none
    }
  }
}

// It's believed, and doesn't just repeat an earlier message.
pub spec fn is_news(earlier: [Entry], entry: Entry) -> Bool {
  reason_to_disbelieve(earlier, entry) is none and copied_from(earlier, entry) is none
}

// It isn't housekeeping. A declaration never is, even if its type is one of `routine_types`.
pub spec fn is_business(message: Message, routine_types: Set<Text>) -> Bool {
  message.kind is :declaration(_)
    or (message.kind is :acknowledgement(_) and not routine_types.has("ACK"))
    or (message.kind is :other(type_name) and not routine_types.has(type_name))
}

// The side has sent something other than housekeeping under this number, believed or not.
pub spec fn carried_business(
  entries: [Entry],
  side: Side,
  number: Int,
  routine_types: Set<Text>,
) -> Bool {
  any entry in entries {
    entry.sender == side
      and entry.reading is :intact(message)
      and message.number == number
      and is_business(message, routine_types)
  }
}

// The highest number that the side may have used, since each damaged line may have taken the next.
pub spec fn reach(entries: [Entry], side: Side) -> Int {
  claim highest(entries, side) <= result <= max_number

  entry = entries.last() else return 0
  before = reach(entries[..entries.size - 1], side)
  if entry.sender == side and entry.reading is not :intact(_) {
    min(before + 1, max_number)
  } else {
    max(before, highest(entries, side))
  }
}

// The side sent a message under this number as if it were fresh, but a damaged line may have had
// it.
pub spec fn is_reused(entries: [Entry], side: Side, number: Int) -> Bool {
  entry = entries.last() else return false
  earlier = entries[..entries.size - 1]
  is_reused(earlier, side, number)
    or (entry.sender == side
      and entry.reading is :intact(message)
      and message.number == number
      and not message.is_duplicate
      and message.kind is not :gap_filler(_)
      and highest(earlier, side) < number <= reach(earlier, side))
}

// The gateway asked for this number after it may have been used, and hasn't been answered since.
pub spec fn is_wanted(entries: [Entry], number: Int) -> Bool {
  entry = entries.last() else return false
  earlier = entries[..entries.size - 1]
  if entry.reading is :intact(message) and reason_to_disbelieve(earlier, entry) is none {
    if entry.sender is :warehouse and message.covers(number) { return false }
    if entry.sender is :gateway
        and message.kind is :request(first, last)
        and is_news(earlier, entry) {
      if first <= number <= (last else number) and number <= reach(earlier, :warehouse) {
        return true
      }
    }
  }

  is_wanted(earlier, number)
}

pub spec fn is_reset_logon(entry: Entry) -> Bool {
  entry.reading is :intact(message) and message.kind is :reset and not message.is_duplicate
}

// It's a reset's logon, other than a side's first in a series that opens with one.
spec fn proposes_reset(earlier: [Entry], entry: Entry) -> Bool {
  is_reset_logon(entry)
    and (is_old(earlier, entry) or not is_reset_logon(earlier.first() else entry))
}

// The side may have begun a reset that wasn't agreed, and hasn't gone back to its old count since.
pub spec fn is_resetting(entries: [Entry], side: Side) -> Bool {
  entry = entries.last() else return false
  earlier = entries[..entries.size - 1]
  if entry.sender == side and entry.reading is :intact(message) and not message.is_duplicate {
    if proposes_reset(earlier, entry) { return true }
    could_be_new = has_caught_up(earlier, side) or message.number <= new_count(earlier, side) + 1
    if not is_old(earlier, entry) and not could_be_new { return false }
  }

  // The warehouse's half of a reset may be on a damaged line, before the gateway's or after it.
  if side is :warehouse {
    may_have_agreed = match entry.sender {
      :warehouse => entry.reading is not :intact(_)
        and (entry.hidden_logons is :one | :both or is_resetting(earlier, :gateway))
      :gateway => proposes_reset(earlier, entry) and reach(earlier, side) > highest(earlier, side)
    }

    if may_have_agreed { return true }
  }

  is_resetting(earlier, side)
}

// How far the side may have counted afresh since its last fresh number. Each damaged line may have
// had one number, and the first may have been the reset's logon.
pub spec fn new_count(entries: [Entry], side: Side) -> Int {
  claim 0 <= result <= max_number

  entry = entries.last() else return 0
  earlier = entries[..entries.size - 1]
  before = new_count(earlier, side)
  if entry.sender != side { return before }
  :intact(message) = entry.reading else return min(before + 1, max_number)
  if message.is_duplicate { return before }
  was_resetting = is_resetting(earlier, side)
  if proposes_reset(earlier, entry) {
    return if was_resetting { max(before, 1) } else { 1 }
  }

  if not is_old(earlier, entry) or (before == 0 and not was_resetting) { return 0 }
  max(before, if message.kind is :gap_filler(last) { last } else { message.number })
}

// After such a reset, the side counted up to its highest number again, or sent a fresh number that
// its new count could have reached. From then on, a fresh number could belong to either count.
// Number 1 is only a logon in both.
pub spec fn has_caught_up(entries: [Entry], side: Side) -> Bool {
  entry = entries.last() else return false
  earlier = entries[..entries.size - 1]
  has_caught_up(earlier, side)
    or (entry.sender == side
      and entry.reading is :intact(message)
      and not message.is_duplicate
      and not proposes_reset(earlier, entry)
      and (1 < message.number == highest(earlier, side)
        or highest(earlier, side) < message.number <= new_count(earlier, side) + 1)
      and is_resetting(earlier, side))
}

// The side has sent an old number with no duplicate mark, other than to propose a reset.
pub spec fn has_used_old_number(entries: [Entry], side: Side) -> Bool {
  entry = entries.last() else return false
  earlier = entries[..entries.size - 1]
  has_used_old_number(earlier, side)
    or (entry.sender == side
      and is_old(earlier, entry)
      and entry.reading is :intact(message)
      and message.kind is not :reset)
}

// A line of the warehouse's is damaged, and it hasn't sent a fresh number since.
pub spec fn ends_in_damage(entries: [Entry]) -> Bool {
  entry = entries.last() else return false
  earlier = entries[..entries.size - 1]
  if entry.sender is :warehouse {
    :intact(message) = entry.reading else return true
    if not message.is_duplicate and not is_old(earlier, entry) { return false }
  }

  ends_in_damage(earlier)
}

// Every declaration that the warehouse sent, believed or not, and every acknowledgement from the
// gateway that's believed and isn't a repeat, in order.
pub spec fn paperwork(entries: [Entry], series: Int) -> [Paper] {
  claim every paper in result { paper.message.kind is :declaration(_) | :acknowledgement(_) }

  entry = entries.last() else return []
  earlier = entries[..entries.size - 1]
  :intact(message) = entry.reading else return paperwork(earlier, series)
  counts = match entry.sender {
    :warehouse => message.kind is :declaration(_)
    :gateway => message.kind is :acknowledgement(_) and is_news(earlier, entry)
  }

  paper = Paper { line: entry.line, series, message, is_news: is_news(earlier, entry) }
  if counts { paperwork(earlier, series) + [paper] } else { paperwork(earlier, series) }
}

// That of every series.
pub spec fn all_paperwork(all: [List<Entry>]) -> [Paper] {
  claim every paper in result { paper.message.kind is :declaration(_) | :acknowledgement(_) }

  entries = all.last() else return []
  all_paperwork(all[..all.size - 1]) + paperwork(entries, all.size)
}

// Where a function takes a `history`, it's this list of the papers' messages.
pub spec fn in_journal_order(papers: [Paper]) -> [Message] {
  opaque
  papers.sorted_by(paper => paper.line).map(paper => paper.message)
}

// `received` is an acknowledgement that can only mean the declaration with these contents, since no
// other had been sent under its reference.
pub spec fn acknowledges(
  received: Message,
  earlier: [Message],
  reference: Text,
  contents: Text,
) -> Bool {
  received.kind == :acknowledgement(reference) and every sent in earlier {
    if sent.kind == :declaration(reference) { sent.contents == contents }
  }
}

pub spec fn may_be_acknowledged(history: [Message], reference: Text, contents: Text) -> Bool {
  any at, received in history { acknowledges(received, history[..at], reference, contents) }
}

// The acknowledgement came after the declaration, too.
pub spec fn is_acknowledged(history: [Message], reference: Text, contents: Text) -> Bool {
  any at, received in history {
    acknowledges(received, history[..at], reference, contents)
      and any sent in history[..at] { sent.kind == :declaration(reference) }
  }
}

// Declarations with the same contents count as one.
pub spec fn count_declarations(history: [Message]) -> Int {
  last = history.last() else return 0
  earlier = history[..history.size - 1]
  is_first = last.kind is :declaration(_) and every sent in earlier {
    sent.kind is not :declaration(_) or sent.contents != last.contents
  }

  count_declarations(earlier) + if is_first { 1 } else { 0 }
}

// A declaration with these contents was sent under the reference, and no other was.
pub spec fn is_sole(history: [Message], reference: Text, contents: Text) -> Bool {
  (any sent in history {
    sent.kind == :declaration(reference) and sent.contents == contents
  })
    and every sent in history {
      if sent.kind == :declaration(reference) { sent.contents == contents }
    }
}
