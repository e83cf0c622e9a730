// Works out everything that the command reports, from the journal's bytes.
import ./declarations { Listing, Paper, Register }
import ./faults { Fault }
import ./filings
import ./journal { Entry }
import ./meaning
import ./numbers { Span }
import ./recovery { Recovery }
import ./reset_pairing
import ./rules
import ./series { Series, reports_disbelieved }

pub data Resolution {
  series: Int,       // the series in force, counting from 1
  sent: Int,         // the warehouse's highest number
  received: Int,     // the gateway's highest number
  gaps: List<Span>,  // the gateway's numbers that haven't arrived
  declarations: List<Listing>,
  recovery: Recovery,
  faults: List<Fault>,
}

// `confirmed` is the references that customs has, and `to_refile` those to file again.
// `routine_types` is the types that count as housekeeping besides the protocol's own.
pub fn resolve(
  text: [u8],
  confirmed: Set<Text> = Set(),
  to_refile: Set<Text> = Set(),
  routine_types: Set<Text> = Set(),
) -> Resolution {
  // `reset_pairing.split` and `journal.parse` have their own claims.
  spec all = reset_pairing.split(journal.parse(text))
  spec in_force = all[all.size - 1]

  // Rules 1, 2, 3 and 8.
  claim every written in result.recovery.messages {
    rules.skips_only_housekeeping(written, in_force, routine_types)
      and rules.reuses_no_number(written, in_force)
  }

  claim rules.answers_requests(result.recovery, in_force, routine_types)

  // Rules 4, 5 and 9, in every series. By rule 12, the counters depend on the journal alone.
  claim every entries in all { reports_disbelieved(result.faults, entries) }
  claim result.series == all.size
    and result.sent == meaning.highest(in_force, :warehouse)
    and result.received == meaning.highest(in_force, :gateway)

  // Rule 6.
  spec history = meaning.in_journal_order(meaning.all_paperwork(all))
  claim rules.lists_every_declaration(result.declarations, history)
  claim rules.invents_no_acknowledgement(result.declarations, history)
  claim rules.acknowledges_each_reference_once(result.declarations)
  claim every index, entries in all {
    rules.lists_what_was_lost(result.declarations, entries, index + 1)
  }

  // Rules 10 and 11. `filings.file_again` claims that it changes no other message.
  claim rules.files_only_the_named(
    result.recovery.messages, result.declarations, history, to_refile,
  )
  claim rules.files_each_once(result.recovery.messages)
  claim rules.files_nothing_twice(result.recovery.messages, history, confirmed)
  claim rules.accounts_for_the_named(result.recovery, to_refile)
  claim every line in result.declarations { rules.follows_customs(line, history, confirmed) }

  shared_types = Frozen.of(routine_types)
  var current = Series.new(1, [], shared_types), paperwork = List<Paper>()
  var listings = List<Listing>(), faults = List<Fault>()
  for index, entries in take reset_pairing.split(journal.parse(text)) {
    invariant index == 0 or (current.ordinal == index and current.reflects(all[index - 1]))
    invariant identical(current.sent.routine_types, shared_types)
    invariant every done in all[..index] { reports_disbelieved(faults, done) }
    invariant paperwork == meaning.all_paperwork(all[..index])
    invariant every line in listings { line.reference is none and line.standing.status is :missing }
    invariant every line in listings { line.refiled_as is none }
    invariant every at, done in all[..index] { rules.lists_what_was_lost(listings, done, at + 1) }

    current = follow_series(index + 1, entries, shared_types, edit paperwork)
    listings.append(declarations.unrecorded(current))
    faults.extend(current.faults)
  }

  register = Register.new(paperwork)
  prove register.history == history
  listings.append(register.list(current, confirmed))
  listings.sort_by(listing => Int(listing.standing.status))
  prove rules.lists_every_declaration(listings, history)
  prove every line in listings { rules.follows_customs(line, history, confirmed) }
  prove every at, entries in all { rules.lists_what_was_lost(listings, entries, at + 1) }
  faults.extend(register.faults)
  faults.sort_by(fault => fault.line)

  var planned = recovery.plan(current)
  prove rules.answers_requests(planned, in_force, routine_types)
  spec (listed, without_filings) = (listings, planned)
  filings.file_again(to_refile, register, current, edit listings, edit planned)
  proof filings.requests_stay_answered(planned, without_filings, current)
  proof filings.list_stays_true(listings, listed, history)
  Resolution {
    series: current.ordinal,
    sent: current.sent.highest,
    received: current.received.highest,
    gaps: current.received.gaps().spans(),
    declarations: listings,
    recovery: planned,
    faults,
  }
}

fn follow_series(
  ordinal: Int,
  take entries: List<Entry>,
  routine_types: Frozen<Set<Text>>,
  edit paperwork: List<Paper>,
) -> Series {
  claim result.ordinal == ordinal and result.reflects(old entries)
  claim identical(result.sent.routine_types, routine_types)
  claim paperwork == old paperwork + meaning.paperwork(old entries, ordinal)

  var series = Series.new(ordinal, entries, routine_types)
  for at, entry in take entries {
    // The series always has what the entries so far mean, which is what the rules rest on.
    invariant series.reflects((old entries)[..at])
    invariant series.watch.is_for(old entries)
    invariant identical(series.sent.routine_types, routine_types)
    invariant paperwork == old paperwork + meaning.paperwork((old entries)[..at], ordinal)

    verdict = series.follow(entry, proof_only((old entries)[..at]))
    :intact(message) = take entry.reading else continue
    is_news = verdict is :new
    counts = match entry.sender {
      :warehouse => message.kind is :declaration(_)
      :gateway => message.kind is :acknowledgement(_) and is_news
    }

    if counts {
      paperwork.push(Paper { line: entry.line, series: ordinal, message, is_news })
    }
  }

  series
}

pub fn Resolution.needs_attention(self) -> Bool {
  not @faults.is_empty()
    or not @recovery.undone.is_empty()
    or @declarations.any(
      listing => listing.standing.status is :missing and listing.refiled_as is none
    )
}
