// The rules in NOTES.md, as statements about a journal's entries and what's made of them. This is
// only for claims. `resolve.resolve` claims each of them.
import ./journal { Entry }
import ./meaning
import ./message { Message, Number }
import ./recovery { Recovery }

// Rule 1. A number with no original might have been a declaration.
pub spec fn skips_only_housekeeping(written: Message, entries: [Entry]) -> Bool {
  if written.kind is :gap_filler(last) {
    written.is_duplicate and every number in written.number..=last {
      meaning.original(entries, :warehouse, number) is some(original)
        and original.kind is :logon | :reset | :logout | :heartbeat | :request(_, _)
        and not meaning.carried_business(entries, :warehouse, number)
    }
  }
}

// Rule 2. Anything but a gap filler is a marked, exact copy, or a request under an unused number.
pub spec fn reuses_no_number(written: Message, entries: [Entry]) -> Bool {
  match written.kind {
    :gap_filler(_) => true
    :request(_, _) => written.number > meaning.highest(entries, :warehouse)
    else => written.is_duplicate
      and meaning.original(entries, :warehouse, written.number) is some(original)
      and original.contents == written.contents
  }
}

// The journal has the original, and if that's housekeeping, nothing else has used its number.
spec fn can_be_answered(entries: [Entry], number: Int) -> Bool {
  meaning.original(entries, :warehouse, number) is some(original)
    and (original.kind is :declaration(_) | :acknowledgement(_) | :other
      or not meaning.carried_business(entries, :warehouse, number))
}

// Rule 3. A wanted number is given up only if it can't be answered, and no other is answered.
pub spec fn answers_requests(recovery: Recovery, entries: [Entry]) -> Bool {
  if meaning.is_resetting(entries, :warehouse) or meaning.is_resetting(entries, :gateway) {
    return recovery.messages == [] and recovery.undone == [:reset_unsettled]
  }

  every number: Number {
    if meaning.is_wanted(entries, number) {
      recovery.answers(number) == can_be_answered(entries, number)
        and recovery.gives_up(number) == not can_be_answered(entries, number)
    } else {
      not recovery.answers(number) and not recovery.gives_up(number)
    }
  }
}
