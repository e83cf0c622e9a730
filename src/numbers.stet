// Sets of message numbers. They're kept as spans, since one message can name billions of numbers.
import sorted { SortedMap }
import ./message { Message, Number, max_number }

pub data Span { first: Number, last: Number } where first <= last

pub fn single(number: Number) -> Span { Span { first: number, last: number } }

// Returns none if there are no numbers from `first` to `last`.
pub fn between(first: Int, last: Int) -> Span? {
  require first >= 1, last <= max_number

  if first > last { none } else { Span { first, last } }
}

pub fn covered_by(message: Message) -> Span {
  Span { first: message.number, last: message.last_number() }
}

pub fn Span.describe(self) -> Text {
  if @first == @last { "{@first}" } else { "{@first}-{@last}" }
}

pub spec fn Span.holds(self, number: Int) -> Bool { @first <= number <= @last }

pub type NumberSet { by_last: SortedMap<Int, Span> = SortedMap.new() }
  claim @by_last.is_valid()
  // Each span is filed under its last number, and no two overlap or touch.
  claim every entry in @by_last.entries() { entry.key == entry.value.last }
  claim every lower in @by_last.entries() {
    every higher in @by_last.entries() {
      if lower.key < higher.key { lower.key + 1 < higher.value.first }
    }
  }

pub spec fn NumberSet.holds(self, number: Int) -> Bool {
  any entry in @by_last.entries() { entry.value.holds(number) }
}

pub fn NumberSet.new() -> NumberSet {
  claim every number: Number { not result.holds(number) }

  NumberSet {}
}

// In ascending order.
pub fn NumberSet.spans(self) -> List<Span> {
  claim every number: Number {
    @holds(number) == any span in result { span.holds(number) }
  }

  @by_last.values()
}

// The lowest span that has any of the numbers from `first` to `last`.
fn NumberSet.meeting(self, first: Int, last: Int) -> Span? {
  claim if result is some(span) {
    span.last >= first
      and span.first <= last
      and any entry in @by_last.entries() { entry.value == span }
  } else {
    every entry in @by_last.entries() { entry.key < first or entry.value.first > last }
  }

  span = (try @by_last.iter().at_least(first).first()).value
  if span.first <= last { span } else { none }
}

pub fn NumberSet.overlaps(self, span: Span) -> Bool { @meeting(span.first, span.last) is not none }

pub fn NumberSet.has(self, number: Number) -> Bool {
  claim result == @holds(number)

  @overlaps(single(number))
}

pub fn NumberSet.add(edit self, span: Span) {
  claim every number: Number {
    @holds(number) == ((old self).holds(number) or span.holds(number))
  }

  var merged = span
  while @meeting(merged.first - 1, merged.last + 1) is some(near) {
    invariant every number: Number {
      (@holds(number) or merged.holds(number)) == ((old self).holds(number) or span.holds(number))
    }

    @delete(near)
    merged = Span { first: min(merged.first, near.first), last: max(merged.last, near.last) }
  }

  @insert(merged)
}

pub fn NumberSet.remove(edit self, span: Span) {
  claim every number: Number {
    @holds(number) == ((old self).holds(number) and not span.holds(number))
  }

  while @meeting(span.first, span.last) is some(cut) {
    invariant every number: Number {
      span.holds(number) or @holds(number) == (old self).holds(number)
    }

    @delete(cut)
    if between(cut.first, span.first - 1) is some(below) { @insert(below) }
    if between(span.last + 1, cut.last) is some(above) { @insert(above) }
  }
}

pub fn NumberSet.remove_all(edit self, other: NumberSet) {
  claim every number: Number {
    @holds(number) == ((old self).holds(number) and not other.holds(number))
  }

  spans = other.spans()
  for at, span in spans {
    invariant every number: Number {
      @holds(number)
        == ((old self).holds(number) and not any done in spans[..at] { done.holds(number) })
    }

    @remove(span)
  }
}

// True if the span neither overlaps nor touches any of the set's.
spec fn NumberSet.is_clear_of(self, span: Span) -> Bool {
  every entry in @by_last.entries() {
    entry.key + 1 < span.first or span.last + 1 < entry.value.first
  }
}

fn NumberSet.insert(edit self, span: Span) {
  proved require @is_clear_of(span)
  claim every number: Number {
    @holds(number) == ((old self).holds(number) or span.holds(number))
  }

  claim every entry in @by_last.entries() {
    entry.value == span or (old @by_last).entries().has(entry)
  }

  _ = @by_last.put(span.last, span)
}

fn NumberSet.delete(edit self, span: Span) {
  proved require any entry in @by_last.entries() { entry.value == span }
  claim @is_clear_of(span)
  claim every number: Number {
    @holds(number) == ((old self).holds(number) and not span.holds(number))
  }

  _ = @by_last.remove(span.last)
}
