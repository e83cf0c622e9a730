// One side's numbering, from 1 until the next agreed reset.
import sorted { SortedMap }
import ./faults { Problem }
import ./journal { Entry, Side }
import ./meaning
import ./message { Message, Number, max_number }
import ./numbers { NumberSet, Span }

pub type Highest = Int where 0 <= it <= max_number

pub type Counter {
  // The types that count as housekeeping besides the protocol's own. Every series shares them.
  pub readonly routine_types: Frozen<Set<Text>>,
  pub readonly highest: Highest = 0,
  // The highest number that may have been used, since each damaged line may have taken the next.
  pub readonly reach: Highest = 0,
  // The numbers that were sent as fresh, though a damaged line may have had them.
  pub readonly reused: NumberSet = NumberSet.new(),
  // The first message that was believed under each number. A gap filler isn't one.
  pub readonly originals: Map<Number, Message> = Map(),
  // The numbers that anything but housekeeping has used, even if it wasn't believed.
  business: SortedMap<Int, ()> = SortedMap.new(),
  // The numbers that an original or a gap filler has accounted for.
  accounted: NumberSet = NumberSet.new(),
}
  claim @business.is_valid()
  claim every number, original in @originals {
    original.number == number and number <= @highest and original.kind is not :gap_filler(_)
  }
  claim every number, original in @originals {
    original.kind.is_housekeeping(@routine_types) or @business.has(number)
  }

pub type Verdict = new | repeat | disbelieved(Problem)

// The counter has just what these entries say of that side.
pub spec fn Counter.reflects(self, entries: [Entry], side: Side) -> Bool {
  @highest == meaning.highest(entries, side)
    and @reach == meaning.reach(entries, side)
    and every number: Number {
      @originals.get(number) == meaning.original(entries, side, number)
        and @is_business(number) == meaning.carried_business(entries, side, number, @routine_types)
        and @reused.holds(number) == meaning.is_reused(entries, side, number)
    }
}

// The verdict is the one that the rules give.
pub spec fn Verdict.is_right(self, earlier: [Entry], entry: Entry) -> Bool {
  match self {
    :new => meaning.is_news(earlier, entry)
    :repeat =>
      meaning.reason_to_disbelieve(earlier, entry) is none and not meaning.is_news(earlier, entry)
    :disbelieved(problem) => meaning.reason_to_disbelieve(earlier, entry) == problem
  }
}

pub fn Counter.new(routine_types: Frozen<Set<Text>>) -> Counter {
  claim every side: Side { result.reflects([], side) }

  Counter { routine_types }
}

// An old number with no duplicate mark.
pub fn Counter.is_old(self, message: Message) -> Bool {
  not message.is_duplicate and message.number <= @highest
}

fn Counter.judge(self, message: Message) -> Verdict {
  if @is_old(message) {
    return :disbelieved(
      if message.kind is :reset { :unagreed_reset } else { :old_number(message.number) }
    )
  }

  if message.kind is :gap_filler(_) { return :new }
  original = @originals.get(message.number) else return :new
  if original.contents == message.contents {
    :repeat
  } else {
    :disbelieved(:changed(message.number))
  }
}

pub fn Counter.count(edit self, message: Message, earlier: ProofOnly<List<Entry>>) -> Verdict {
  // It goes on reflecting the journal, and its verdict is the one that the rules give.
  claim every entry: Entry {
    if entry.reading == :intact(message) and (old self).reflects(earlier, entry.sender) {
      @reflects(earlier + [entry], entry.sender) and result.is_right(earlier, entry)
    }
  }

  verdict = @judge(message)
  if not message.kind.is_housekeeping(@routine_types) { _ = @business.put(message.number, ()) }
  if verdict is :new {
    @highest = max(@highest, message.last_number())
    @accounted.add(numbers.covered_by(message))
    if message.kind is not :gap_filler(_) {
      @originals[message.number] = message
      if not message.is_duplicate and message.number <= @reach {
        @reused.add(numbers.single(message.number))
      }
    }

    @reach = max(@reach, @highest)
  }

  verdict
}

pub fn Counter.count_damage(edit self) { @reach = min(@reach + 1, max_number) }

pub fn Counter.is_business(self, number: Number) -> Bool { @business.has(number) }

pub fn Counter.resendable(self, number: Number) -> read Message? {
  original = try @originals.get(number)
  if original.kind.is_housekeeping(@routine_types) { none } else { original }
}

// A number with no original may have been a declaration, and so may a damaged line.
pub fn Counter.may_skip(self, number: Number) -> Bool {
  claim result
    == (@originals.get(number) is some(original)
      and original.kind.is_housekeeping(@routine_types)
      and not @is_business(number)
      and not @reused.holds(number))

  @originals.has(number) and not @is_business(number) and not @reused.has(number)
}

// An original is resent, unless it's housekeeping. Then it's skipped, if it has the number to
// itself.
pub spec fn Counter.can_answer(self, number: Number) -> Bool {
  @originals.get(number) is some(original)
    and (meaning.is_business(original, @routine_types)
      or not (@is_business(number) or @reused.holds(number)))
}

// The lowest number in the span that a gap filler mustn't skip.
pub fn Counter.first_business_in(self, span: Span) -> Int? {
  (try @business.iter().at_least(span.first).at_most(span.last).first()).key
}

fn Counter.numbers_used(self) -> NumberSet {
  var used = NumberSet.new()
  if numbers.between(1, @highest) is some(all) { used.add(all) }
  used
}

// The numbers below the highest that nothing has accounted for.
pub fn Counter.gaps(self) -> NumberSet {
  var gaps = @numbers_used()
  gaps.remove_all(@accounted)
  gaps
}

// The gaps, and the numbers that only a gap filler vouches for.
pub fn Counter.without_originals(self) -> NumberSet {
  claim every number: Number {
    result.holds(number) == (number <= @highest and not @originals.has(number))
  }

  var lacking = @numbers_used()
  for number, _ in @originals { lacking.remove(numbers.single(number)) }
  lacking
}
