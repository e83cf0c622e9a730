// Files missing declarations again. Unlike a resend, a new filing takes a new number.
import ./counter { Highest }
import ./declarations { Listing, Register, Status }
import ./message { Message }
import ./recovery { Obstacle, Recovery, number_after }
import ./series { Series }

// Why a named reference isn't filed again, in the order that they're tried.
pub type Refusal =
  | no_intact_copy
  | shared_reference
  | not_missing(Status)
  | behind_unanswered
  | no_number(Obstacle)

pub fn Refusal.describe(self) -> Text {
  match self {
    :no_intact_copy => "the journal has no intact copy"
    :shared_reference => "its reference is shared"
    :not_missing(status) => "it's {status.name}"
    :behind_unanswered => "the gateway is waiting for a number that can't be answered"
    :no_number(obstacle) => obstacle.reason
  }
}

// Adds a new filing or a refusal to `recovery` for each named reference, and notes each filing's
// number on the list.
pub fn file_again(
  named: Set<Text>,
  register: Register,
  series: Series,
  edit list: List<Listing>,
  edit recovery: Recovery,
) {
  if recovery.undone is [:reset_unsettled | :counting_afresh] { return }

  is_stuck = recovery.undone.any(undone => undone is :unanswered(_))
  var highest: Highest = series.sent.highest
  for written in recovery.messages { highest = max(highest, written.last_number()) }

  var unfiled = Map<Text, Refusal>()
  for reference in named { unfiled[reference] = :no_intact_copy }
  for edit line in list {
    reference = line.reference else continue

    // A line with no place is only for an acknowledgement.
    if line.place is :unknown or not unfiled.has(reference) { continue }
    filing = new_filing(
      reference, line.standing.status, register, is_stuck, series, highest,
    ) catch refusal {
      unfiled[reference] = refusal
      continue
    }

    _ = unfiled.swap_remove(reference)
    highest = filing.number
    line.refiled_as = filing.number
    recovery.messages.push(filing)
  }

  for reference in named {
    if unfiled.get(reference) is some(refusal) {
      recovery.undone.push(:not_refiled(reference, refusal))
    }
  }
}

fn new_filing(
  reference: Text,
  status: Status,
  register: Register,
  is_stuck: Bool,
  series: Series,
  highest: Highest,
) -> Message {
  contents = register.sole_contents(reference) else fail Refusal.shared_reference
  if status is not :missing { fail Refusal.not_missing(status) }
  if is_stuck { fail Refusal.behind_unanswered }
  number = number_after(series, highest) catch obstacle { fail Refusal.no_number(obstacle) }
  message.declaration(number, reference, contents)
}
