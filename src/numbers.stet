// Sets of message numbers. They're kept as spans, since one message can name billions of numbers.
import sorted { SortedMap }
import ./message { Message, Number, max_number }

pub data Span { first: Number, last: Number } where first <= last

pub fn single(number: Number) -> Span { Span { first: number, last: number } }

// Returns none if there are no numbers from `first` to `last`.
pub fn between(first: Int, last: Int) -> Span? {
  require first >= 1, last <= max_number

  if first > last { none } else { Span { first, last } }
}

pub fn covered_by(message: Message) -> Span {
  Span { first: message.number, last: message.last_number() }
}

pub fn Span.describe(self) -> Text {
  if @first == @last { "{@first}" } else { "{@first}-{@last}" }
}

// No two spans overlap or touch. Each is filed under its last number.
pub type NumberSet { by_last: SortedMap<Int, Span> = SortedMap.new() }

pub fn NumberSet.new() -> NumberSet { NumberSet {} }

// In ascending order.
pub fn NumberSet.spans(self) -> List<Span> { @by_last.values() }

// The lowest span that has any of the numbers from `first` to `last`.
fn NumberSet.meeting(self, first: Int, last: Int) -> Span? {
  span = (try @by_last.iter().at_least(first).first()).value
  if span.first <= last { span } else { none }
}

pub fn NumberSet.overlaps(self, span: Span) -> Bool { @meeting(span.first, span.last) is not none }

pub fn NumberSet.has(self, number: Number) -> Bool { @overlaps(single(number)) }

pub fn NumberSet.add(edit self, span: Span) {
  var merged = span
  while @meeting(span.first - 1, span.last + 1) is some(near) {
    _ = @by_last.remove(near.last)
    merged = Span { first: min(merged.first, near.first), last: max(merged.last, near.last) }
  }

  @insert(merged)
}

pub fn NumberSet.remove(edit self, span: Span) {
  while @meeting(span.first, span.last) is some(cut) {
    _ = @by_last.remove(cut.last)
    if between(cut.first, span.first - 1) is some(below) { @insert(below) }
    if between(span.last + 1, cut.last) is some(above) { @insert(above) }
  }
}

pub fn NumberSet.remove_all(edit self, other: NumberSet) {
  for span in other.spans() { @remove(span) }
}

fn NumberSet.insert(edit self, span: Span) { _ = @by_last.put(span.last, span) }
