// Finds the agreed resets. One side proposes a reset by its logon, and the other agrees by its own.
// Each side's new count begins at its own logon, so messages that cross on the link are in
// different series.
import ./journal { Entry, Side }

// `at` is the proposal's position in its series, and `lines` counts the proposer's lines since,
// itself included.
type Proposal { proposer: Side, at: Int, lines: Int = 1 }

type Response = agrees | drops | waits

fn Proposal.response(self, entry: Entry) -> Response {
  :intact(message) = entry.reading else return :waits
  if entry.sender == @proposer {
    continues_new_count = message.number - 1 == @lines and not message.is_duplicate
    if continues_new_count and message.kind is not :logon { :waits } else { :drops }
  } else if is_reset(entry) {
    :agrees
  } else if message.kind is :logon | :logout and not message.is_duplicate {
    :drops
  } else {
    :waits
  }
}

// A duplicate is only a copy of an earlier logon.
fn is_reset(entry: Entry) -> Bool {
  entry.reading is :intact(message) and message.kind is :reset and not message.is_duplicate
}

// Returns the entries of each series. There's always at least one.
pub fn split(take entries: List<Entry>) -> List<List<Entry>> {
  var closed = List<List<Entry>>(), current = List<Entry>(), open: Proposal? = none
  for entry in take entries {
    if open is some(proposal) {
      match proposal.response(entry) {
        :agrees => {
          since = current.split_off(proposal.at)
          current.append(since.filter(crossing => crossing.sender != proposal.proposer))
          if not current.is_empty() { closed.push(current) }
          current = since.filter(early => early.sender == proposal.proposer) + [entry]
          open = none
          continue
        }
        :drops => open = none
        :waits => if entry.sender == proposal.proposer {
          open = Proposal { ..proposal, lines: proposal.lines + 1 }
        }
      }
    }

    if is_reset(entry) { open = Proposal { proposer: entry.sender, at: current.size } }
    current.push(entry)
  }

  closed.push(current)
  closed
}
