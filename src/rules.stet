// The rules in NOTES.md, as statements about a journal's entries and what's made of them. This is
// only for claims. `resolve.resolve` claims each of them.
import ./declarations { Listing }
import ./journal { Entry }
import ./meaning
import ./message { Message, Number }
import ./recovery { Recovery, Undone }

// Rule 1. A number with no original might have been a declaration, and so might a damaged line.
pub spec fn skips_only_housekeeping(
  written: Message,
  entries: [Entry],
  routine_types: Set<Text>,
) -> Bool {
  if written.kind is :gap_filler(last) {
    written.is_duplicate and every number in written.number..=last {
      meaning.original(entries, :warehouse, number) is some(original)
        and not meaning.is_business(original, routine_types)
        and not meaning.carried_business(entries, :warehouse, number, routine_types)
        and not meaning.is_reused(entries, :warehouse, number)
    }
  }
}

// The harm that rule 1 guards against: no choice of types lets a declaration's number be skipped.
pub proof fn loses_no_declaration(
  written: Message,
  entries: [Entry],
  routine_types: Set<Text>,
  sent: Message,
) {
  require skips_only_housekeeping(written, entries, routine_types)
  require written.kind is :gap_filler(_), sent.kind is :declaration(_)
  require any entry in entries {
    entry.sender is :warehouse and entry.reading == :intact(sent)
  }

  claim not written.covers(sent.number)

  prove meaning.carried_business(entries, :warehouse, sent.number, routine_types)
}

// Rule 2. Anything but a gap filler is a marked, exact copy, or else a request or a new filing
// under an unused number.
pub spec fn reuses_no_number(written: Message, entries: [Entry]) -> Bool {
  match written.kind {
    :gap_filler(_) => true
    :request(_, _) => written.number > meaning.highest(entries, :warehouse)
    :declaration(_) if not written.is_duplicate =>
      written.number > meaning.highest(entries, :warehouse)
    else => written.is_duplicate
      and meaning.original(entries, :warehouse, written.number) is some(original)
      and original.contents == written.contents
  }
}

// The journal has the original, and if that's housekeeping, nothing else may have had its number.
spec fn can_be_answered(entries: [Entry], number: Int, routine_types: Set<Text>) -> Bool {
  meaning.original(entries, :warehouse, number) is some(original)
    and (meaning.is_business(original, routine_types)
      or not (meaning.carried_business(entries, :warehouse, number, routine_types)
        or meaning.is_reused(entries, :warehouse, number)))
}

// Rules 3 and 8. Unless the sides may be counting from 1 again, a wanted number is given up only if
// it can't be answered, and no other is answered.
pub spec fn answers_requests(
  recovery: Recovery,
  entries: [Entry],
  routine_types: Set<Text>,
) -> Bool {
  if meaning.is_resetting(entries, :warehouse) or meaning.is_resetting(entries, :gateway) {
    return recovery.messages == [] and recovery.undone == [:held(:reset_unsettled)]
  }

  if meaning.has_used_old_number(entries, :warehouse)
      and meaning.has_used_old_number(entries, :gateway) {
    return recovery.messages == [] and recovery.undone == [:held(:counting_afresh)]
  }

  every number: Number {
    if meaning.is_wanted(entries, number) {
      recovery.answers(number) == can_be_answered(entries, number, routine_types)
        and recovery.gives_up(number) == not can_be_answered(entries, number, routine_types)
    } else {
      not recovery.answers(number) and not recovery.gives_up(number)
    }
  }
}

// The line is for a declaration that the journal has a copy of.
pub spec fn is_recorded(line: Listing) -> Bool {
  line.reference is not none and line.place is :at(_)
}

// The line has the declaration's reference, and says truly whether it's been acknowledged. Between
// the two conditions is an acknowledgement that came before any intact copy.
pub spec fn shows(line: Listing, sent: Message, history: [Message]) -> Bool {
  sent.kind is :declaration(reference)
    and is_recorded(line)
    and line.reference == reference
    and if line.standing.status is :acknowledged {
      meaning.may_be_acknowledged(history, reference, sent.contents)
    } else {
      not meaning.is_acknowledged(history, reference, sent.contents)
    }
}

// Rule 6. Each declaration has a line of its own.
pub spec fn lists_every_declaration(list: [Listing], history: [Message]) -> Bool {
  list.count(line => is_recorded(line)) == meaning.count_declarations(history)
    and every sent in history {
      if sent.kind is :declaration(_) {
        any line in list { shows(line, sent, history) }
      }
    }
}

// Rule 6. No line says "acknowledged" without a believed acknowledgement of its reference.
pub spec fn invents_no_acknowledgement(list: [Listing], history: [Message]) -> Bool {
  every line in list {
    if line.standing.status is :acknowledged {
      any received in history {
        received.kind is :acknowledgement(reference) and line.reference == reference
      }
    }
  }
}

spec fn says_acknowledged(line: Listing) -> Bool {
  is_recorded(line) and line.standing.status is :acknowledged
}

// Rule 6. An acknowledgement doesn't spread to the other declarations that share its reference.
pub spec fn acknowledges_each_reference_once(list: [Listing]) -> Bool {
  every later in 0..list.size {
    every earlier in 0..later {
      if says_acknowledged(list[earlier]) and says_acknowledged(list[later]) {
        list[earlier].reference != list[later].reference
      }
    }
  }
}

spec fn is_missing_from(line: Listing, series: Int) -> Bool {
  line.standing.status is :missing and line.series == series
}

// Rule 6, for a declaration whose line was lost or damaged: the place where it may be is listed.
pub spec fn lists_what_was_lost(list: [Listing], entries: [Entry], series: Int) -> Bool {
  highest = meaning.highest(entries, :warehouse)
  (every number in 1..=highest {
    if meaning.original(entries, :warehouse, number) is none
        or meaning.is_reused(entries, :warehouse, number) {
      any line in list {
        is_missing_from(line, series) and line.place is :at(span) and span.holds(number)
      }
    }
  })
    and if meaning.ends_in_damage(entries) or meaning.reach(entries, :warehouse) > highest {
      any line in list {
        is_missing_from(line, series) and line.place is :after(number) and number == highest
      }
    }
}

pub spec fn is_new_filing(written: Message) -> Bool {
  written.kind is :declaration(_) and not written.is_duplicate
}

// The line is for the declaration that's being filed, and gives its new number.
pub spec fn announces(line: Listing, filing: Message) -> Bool {
  is_new_filing(filing)
    and filing.kind is :declaration(reference)
    and line.reference == reference
    and line.standing.status is :missing
    and line.refiled_as == filing.number
}

// Rule 10. A new filing is an exact copy of a missing declaration that was named. No line announces
// one that isn't there.
pub spec fn files_only_the_named(
  messages: [Message],
  list: [Listing],
  history: [Message],
  to_refile: Set<Text>,
) -> Bool {
  (every written in messages {
    if written.kind is :declaration(reference) and not written.is_duplicate {
      to_refile.has(reference)
        and meaning.is_sole(history, reference, written.contents)
        and any line in list { announces(line, written) }
    }
  })
    and every line in list {
      line.refiled_as is none or any written in messages { announces(line, written) }
    }
}

// Rule 10. New filings come last, each above all that's before it, and no two share a reference.
pub spec fn files_each_once(messages: [Message]) -> Bool {
  every later in 0..messages.size {
    every earlier in 0..later {
      if is_new_filing(messages[later]) { messages[earlier].last_number() < messages[later].number }
        and if is_new_filing(messages[earlier]) {
          is_new_filing(messages[later]) and messages[earlier].kind != messages[later].kind
        }
    }
  }
}

pub spec fn files(messages: [Message], reference: Text) -> Bool {
  any written in messages {
    written.kind == :declaration(reference) and not written.is_duplicate
  }
}

pub spec fn refuses(undone: [Undone], reference: Text) -> Bool {
  any told in undone { told is :not_refiled(refused, _) and refused == reference }
}

// Rule 10. Each named reference is either filed or left undone, unless nothing is safe to send.
pub spec fn accounts_for_the_named(recovery: Recovery, to_refile: Set<Text>) -> Bool {
  recovery.undone is [:held(_)] or every reference in to_refile {
    files(recovery.messages, reference) != refuses(recovery.undone, reference)
  }
}

// Nobody has said that customs has this declaration.
spec fn customs_may_lack(
  reference: Text,
  contents: Text,
  history: [Message],
  confirmed: Set<Text>,
) -> Bool {
  not confirmed.has(reference) and not meaning.is_acknowledged(history, reference, contents)
}

// The harm that rule 10 guards against: declaring goods again that customs is known to have.
pub spec fn files_nothing_twice(
  messages: [Message],
  history: [Message],
  confirmed: Set<Text>,
) -> Bool {
  every written in messages {
    if written.kind is :declaration(reference) and not written.is_duplicate {
      customs_may_lack(reference, written.contents, history, confirmed)
    }
  }
}

// Rule 11. A line is confirmed only if customs has its reference, and that isn't shared. No such
// line stays missing.
pub spec fn follows_customs(line: Listing, history: [Message], confirmed: Set<Text>) -> Bool {
  reference = line.reference else return line.standing.status is :missing
  match line.standing.status {
    :confirmed => confirmed.has(reference)
      and any sent in history { meaning.is_sole(history, reference, sent.contents) }
    :missing => every contents: Text {
      if meaning.is_sole(history, reference, contents) {
        customs_may_lack(reference, contents, history, confirmed)
      }
    }
    :outstanding | :acknowledged => true
  }
}
