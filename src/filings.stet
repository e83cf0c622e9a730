// Files missing declarations again. Unlike a resend, a new filing takes a new number.
import ./counter { Highest }
import ./declarations { Listing, Register, Status }
import ./journal { Entry }
import ./meaning
import ./message { Message, Number }
import ./recovery { Obstacle, Recovery, Undone, number_after }
import ./rules
import ./series { Series }

part proofs/filings

// Why a named reference isn't filed again, in the order that they're tried.
pub type Refusal =
  | no_intact_copy
  | shared_reference
  | not_missing(Status)
  | behind_unanswered
  | no_number(Obstacle)

pub fn Refusal.describe(self) -> Text {
  match self {
    :no_intact_copy => "the journal has no intact copy"
    :shared_reference => "its reference is shared"
    :not_missing(status) => "it's {status.name}"
    :behind_unanswered => "the gateway is waiting for a number that can't be answered"
    :no_number(obstacle) => obstacle.reason
  }
}

// The lists differ only in the numbers of new filings.
pub spec fn has_same_lines(list: [Listing], before: [Listing]) -> Bool {
  list.size == before.size
    and every at, line in list { Listing { ..line, refiled_as: none } == before[at] }
}

// Only new filings have been added, under numbers that the journal doesn't have.
spec fn has_only_filings_added(messages: [Message], before: [Message], series: Series) -> Bool {
  before.is_prefix_of(messages) and every at in before.size..messages.size {
    rules.is_new_filing(messages[at]) and messages[at].number > series.sent.highest
  }
}

spec fn has_only_refusals_added(undone: [Undone], before: [Undone]) -> Bool {
  before.is_prefix_of(undone)
    and every at in before.size..undone.size { undone[at] is :not_refiled(_, _) }
}

// Adds a new filing or a refusal to `recovery` for each named reference, and notes each filing's
// number on the list.
pub fn file_again(
  to_refile: Set<Text>,
  register: Register,
  series: Series,
  edit list: List<Listing>,
  edit recovery: Recovery,
) {
  proved require recovery.is_without_filings(), every line in list { line.refiled_as is none }
  proved require if series.watch.hold() is some(hold) { recovery.undone == [:held(hold)] }

  // Rule 10.
  claim rules.files_only_the_named(recovery.messages, list, register.history, to_refile)
  claim rules.files_each_once(recovery.messages)
  claim rules.accounts_for_the_named(recovery, to_refile)

  // Rule 11: all else stays as it was.
  claim has_same_lines(list, old list)
  claim has_only_filings_added(recovery.messages, (old recovery).messages, series)
  claim has_only_refusals_added(recovery.undone, (old recovery).undone)
  claim if series.watch.hold() is not none { recovery == old recovery }

  // The hold's own reason stands for every named reference.
  if series.watch.hold() is not none { return }

  unfiled = add_filings(to_refile, register, series, edit list, edit recovery)
  add_refusals(to_refile, unfiled, edit recovery.undone)
}

// Returns why each of the rest isn't filed.
fn add_filings(
  to_refile: Set<Text>,
  register: Register,
  series: Series,
  edit list: List<Listing>,
  edit recovery: Recovery,
) -> Map<Text, Refusal> {
  proved require recovery.is_without_filings(), every line in list { line.refiled_as is none }
  claim rules.files_only_the_named(recovery.messages, list, register.history, to_refile)
  claim rules.files_each_once(recovery.messages)
  claim every reference in to_refile {
    result.has(reference) != rules.files(recovery.messages, reference)
  }

  claim has_same_lines(list, old list) and recovery.undone == (old recovery).undone
  claim has_only_filings_added(recovery.messages, (old recovery).messages, series)

  is_stuck = recovery.undone.any(undone => undone is :unanswered(_))
  var highest: Highest = series.sent.highest
  for at, written in recovery.messages {
    invariant highest >= series.sent.highest
    invariant every done in recovery.messages[..at] { done.last_number() <= highest }

    highest = max(highest, written.last_number())
  }

  var unfiled = Map<Text, Refusal>()
  for reference in to_refile { unfiled[reference] = :no_intact_copy }
  for at, edit line in list {
    invariant rules.files_only_the_named(recovery.messages, list, register.history, to_refile)
    invariant rules.files_each_once(recovery.messages)
    invariant every reference: Text {
      unfiled.has(reference)
        == (to_refile.has(reference) and not rules.files(recovery.messages, reference))
    }

    invariant has_same_lines(list, old list)
    invariant every later in at..list.size { list[later].refiled_as is none }
    invariant has_only_filings_added(recovery.messages, (old recovery).messages, series)
    invariant highest >= series.sent.highest
    invariant every written in recovery.messages { written.last_number() <= highest }

    reference = line.reference else continue

    // A line with no place is only for an acknowledgement.
    if line.place is :unknown or not unfiled.has(reference) { continue }
    status = line.standing.status
    filing = new_filing(reference, status, register, is_stuck, series, highest) catch refusal {
      unfiled[reference] = refusal
      continue
    }

    _ = unfiled.swap_remove(reference)
    highest = filing.number
    line.refiled_as = filing.number
    recovery.messages.push(filing)
  }

  unfiled
}

fn add_refusals(to_refile: Set<Text>, unfiled: Map<Text, Refusal>, edit undone: List<Undone>) {
  claim has_only_refusals_added(undone, old undone)
  claim every reference in to_refile {
    rules.refuses(undone, reference)
      == (rules.refuses(old undone, reference) or unfiled.has(reference))
  }

  for reference in to_refile {
    if unfiled.get(reference) is some(refusal) { undone.push(:not_refiled(reference, refusal)) }
  }
}

fn new_filing(
  reference: Text,
  status: Status,
  register: Register,
  is_stuck: Bool,
  series: Series,
  highest: Highest,
) -> Message {
  claim if succeeds {
    status is :missing
      and result.kind == :declaration(reference)
      and not result.is_duplicate
      and result.number > highest
      and meaning.is_sole(register.history, reference, result.contents)
  }

  contents = register.sole_contents(reference) else fail Refusal.shared_reference
  if status is not :missing { fail Refusal.not_missing(status) }
  if is_stuck { fail Refusal.behind_unanswered }
  number = number_after(series, highest) catch obstacle { fail Refusal.no_number(obstacle) }
  message.declaration(number, reference, contents)
}
