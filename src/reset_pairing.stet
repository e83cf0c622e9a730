// Finds the agreed resets. One side proposes a reset by its logon, and the other agrees by its own.
// Each side's new count begins at its own logon, so messages that cross on the link are in
// different series.
//
// A damaged logon is paired like an intact one, but that pair agrees to nothing. Otherwise its
// other half would be left over, and be paired with the next reset's proposal.
import ./journal { Entry, Side, is_in_order }
import ./meaning { is_reset_logon }
import ./message { Number, max_number }

part proofs/reset_pairing

type Proposal {
  proposer: Side,
  is_intact: Bool,
  series_index: Int,    // among the entries of its series
  journal_index: Int,   // among all the entries
  reached: Number = 1,  // the proposer's new count so far
}

type Response = agrees | spoils | drops | waits

// `first_declared` has the index in the journal of each reference's first declaration.
fn Proposal.response(self, entry: Entry, first_declared: Map<Text, Int>) -> Response {
  if entry.sender != @proposer and shows_reset(entry) {
    return if @is_intact and entry.is_reset() { :agrees } else { :spoils }
  }

  :intact(message) = entry.reading else return :waits
  if entry.sender == @proposer {
    continues_new_count = message.number - 1 == @reached and not message.is_duplicate
    if continues_new_count and message.kind is not :logon { :waits } else { :drops }
  } else if message.kind is :logon | :logout and not message.is_duplicate {
    :drops
  } else if message.kind is :acknowledgement(reference)
      and first_declared.get(reference) is some(declared)
      and declared > @journal_index {
    // The gateway has read past the proposal, so any answer to it would have come by now.
    :drops
  } else {
    :waits
  }
}

fn Proposal.count(edit self, entry: Entry) {
  if entry.sender != @proposer { return }
  @reached = match entry.reading {
    :intact(message) => message.last_number()
    else => min(@reached + 1, max_number)
  }
}

fn shows_reset(entry: Entry) -> Bool { entry.is_reset() or entry.hidden_logons is :one | :both }

spec fn sent_by(entries: [Entry], side: Side) -> [Entry] {
  entries.filter(entry => entry.sender == side)
}

// How far the sender of the proposal that begins `exchange` has counted since.
spec fn counted_since_proposal(exchange: [Entry]) -> Int {
  if exchange.size <= 1 { return 1 }
  last = exchange[exchange.size - 1]
  before = counted_since_proposal(exchange[..exchange.size - 1])
  if last.sender != exchange[0].sender { return before }
  :intact(message) = last.reading else return min(before + 1, max_number)
  if message.kind is :gap_filler(to) { to } else { message.number }
}

// `exchange` begins with a proposal, and nothing after it has refused it, agreed to it or given it
// up.
spec fn is_open(exchange: [Entry]) -> Bool {
  last = exchange.last() else return false
  if exchange.size == 1 { return is_reset_logon(last) }
  is_open(exchange[..exchange.size - 1])
    and (last.sender == exchange[0].sender or last.hidden_logons is :neither)
    and if last.reading is :intact(message) {
      if last.sender == exchange[0].sender {
        not message.is_duplicate
          and message.kind != :logon
          and message.number == counted_since_proposal(exchange[..exchange.size - 1]) + 1
      } else {
        message.is_duplicate or message.kind is not :logon | :logout | :reset
      }
    }
}

spec fn declares(entry: Entry, reference: Text) -> Bool {
  entry.reading is :intact(message) and message.kind == :declaration(reference)
}

// At `at`, the other side acknowledges a reference that was first declared after the proposal at
// `from`.
spec fn overtakes(entries: [Entry], from: Int, at: Int) -> Bool {
  0 <= from < at < entries.size
    and entries[at].sender != entries[from].sender
    and entries[at].reading is :intact(message)
    and message.kind is :acknowledgement(reference)
    and (any since in from + 1..at { declares(entries[since], reference) })
    and every earlier in 0..=from { not declares(entries[earlier], reference) }
}

// One side's proposal at `from` was still open when the other side agreed to it at `to`. The series
// begins with what the proposer had sent since, and then that agreement.
spec fn begins_at(series: [Entry], entries: [Entry], from: Int, to: Int) -> Bool {
  opaque
  0 <= from < to < entries.size
    and is_open(entries[from..to])
    and (every at in from..to { not overtakes(entries, from, at) })
    and is_reset_logon(entries[to])
    and entries[to].sender != entries[from].sender
    and (sent_by(entries[from..to], entries[from].sender) + [entries[to]]).is_prefix_of(series)
}

pub spec fn begins_with_agreed_reset(series: [Entry], entries: [Entry]) -> Bool {
  opaque
  any to in 0..entries.size {
    any from in 0..to { begins_at(series, entries, from, to) }
  }
}

// Moves what the proposer has sent since its proposal out of the old series, and returns it.
fn Proposal.take_early(self, edit series: List<Entry>) -> List<Entry> {
  proved require 0 <= @series_index <= series.size
  claim result == sent_by((old series)[@series_index..], @proposer)
  claim if is_in_order(old series) { is_in_order(series) and is_in_order(result) }
  claim (old series)[..@series_index].is_prefix_of(series)
  claim every side: Side {
    sent_by(series, side) + sent_by(result, side) == sent_by(old series, side)
  } by {
    sides_separate((old series)[@series_index..], @proposer, side)
  }

  since = series.split_off(@series_index)
  series.append(since.filter(crossing => crossing.sender != @proposer))
  since.filter(early => early.sender == @proposer)
}

// Returns the entries of each series.
pub fn split(take entries: List<Entry>) -> List<List<Entry>> {
  claim result.size >= 1

  // No entry is lost or repeated, and each side's stay in order.
  claim every side: Side {
    sent_by(result.flat_map(series => series), side) == sent_by(old entries, side)
  }

  claim if is_in_order(old entries) {
    every series in result { is_in_order(series) }
  }

  // Rule 4: counting starts again only where both sides agreed to it.
  claim every at in 1..result.size { begins_with_agreed_reset(result[at], old entries) }

  spec all = entries
  var closed = List<List<Entry>>(), current = List<Entry>(), open: Proposal? = none
  var first_declared = Map<Text, Int>()
  for at, entry in take entries {
    invariant every side: Side {
      sent_by(closed.flat_map(series => series), side) + sent_by(current, side)
        == sent_by(all[..at], side)
    }

    invariant if open is some(proposal) {
      0 <= proposal.series_index < current.size
        and 0 <= proposal.journal_index == at - (current.size - proposal.series_index)
        and current[proposal.series_index..] == all[proposal.journal_index..at]
        and (not proposal.is_intact or is_open(current[proposal.series_index..]))
        and proposal.proposer == current[proposal.series_index].sender
        and proposal.reached == counted_since_proposal(current[proposal.series_index..])
        and every since in proposal.journal_index..at {
          not overtakes(all, proposal.journal_index, since)
        }
    }

    invariant every reference, declared in first_declared {
      0 <= declared < at and declares(all[declared], reference)
    }

    invariant every reference: Text {
      first_declared.has(reference) or every done in 0..at { not declares(all[done], reference) }
    }

    invariant if is_in_order(all) {
      is_in_order(current) and every series in closed { is_in_order(series) }
    }

    invariant every kept in current { all[..at].has(kept) }
    invariant every done in 1..closed.size { begins_with_agreed_reset(closed[done], all) }
    invariant if closed.size > 0 {
      begins_with_agreed_reset(current[..open?.series_index else current.size], all)
    }

    spec before_proposal = current[..open?.series_index else current.size]
    if entry.reading is :intact(message) and message.kind is :declaration(reference) {
      _ = first_declared.get_or_insert(reference, at)
    }

    var may_propose = shows_reset(entry) and entry.hidden_logons is not :both
    if edit open is some(proposal) {
      match proposal.response(entry, first_declared) {
        :agrees => {
          early = proposal.take_early(edit current)
          proof stays_agreed(before_proposal, current, all)
          if not current.is_empty() { closed.push(current) }
          current = early + [entry]
          prove begins_at(current, all, proposal.journal_index, at)
          prove begins_with_agreed_reset(current, all)
          open = none
          continue
        }
        :spoils => {
          open = none
          may_propose = false
        }
        :drops => open = none
        :waits => proposal.count(entry)
      }
    }

    if may_propose and open is none {
      open = Proposal {
        proposer: entry.sender,
        is_intact: entry.is_reset(),
        series_index: current.size,
        journal_index: at,
      }
    }

    current.push(entry)
    proof stays_agreed(before_proposal, current[..open?.series_index else current.size], all)
  }

  proof stays_agreed(current[..open?.series_index else current.size], current, all)
  closed.push(current)
  closed
}
