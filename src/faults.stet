// What can be wrong with a line of the journal.
import ./message { Damage, Number }

pub type Problem =
  | unmarked
  | joined_to_comment
  | reversed
  | damaged(Damage)
  | old_number(Number)
  | unagreed_reset
  | changed(Number)
  | skips_business(Int)
  | never_sent(highest: Int)
  | reused_reference(Text)

pub data Fault { line: Int, problem: Problem }

pub fn Problem.describe(self) -> Text {
  match self {
    :unmarked => "damaged line: it doesn't begin with > or <"
    :joined_to_comment =>
      "damaged line: a message follows a comment, so a line break may have been lost"
    :reversed => "damaged line: a declaration has to be marked >, and an acknowledgement <"
    :damaged(damage) => "damaged message: {damage.describe()}"
    :old_number(number) => "old number {number} has no duplicate mark, and no reset was agreed"
    :unagreed_reset => "old number 1 proposes a reset that wasn't agreed"
    :changed(number) => "the duplicate of number {number} differs from the original"
    :skips_business(number) => "the gap filler skips number {number}, which isn't housekeeping"
    :never_sent(highest) => "the request goes past {highest}, the last number recorded as sent"
    :reused_reference(reference) => "a different declaration already has the reference {reference}"
  }
}
