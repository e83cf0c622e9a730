// What the warehouse should send next, to bring both sides back into step.
import ./counter { Counter, Highest }
import ./filings { Refusal }
import ./holds { Hold }
import ./journal { Entry }
import ./meaning
import ./message { Message, Number }
import ./numbers { Span }
import ./replies
import ./rules
import ./series { Series }

// Why the warehouse can't send a message under a new number.
pub table Obstacle | reason: Str {
  logged_out       | "the link is logged out, and the logon will take the next number"
  count_in_doubt   | "the journal may lack the last message sent, so the next number isn't known"
  out_of_numbers   | "the warehouse's numbers have run out, so a reset is needed"
}

pub type Undone =
  | unanswered(Span)
  | not_requested(Span, Obstacle)
  | not_refiled(reference: Text, Refusal)
  | held(Hold)

pub data Recovery { messages: List<Message> = [], undone: List<Undone> = [] }

// Each number that a gap filler skips is on record as housekeeping, and as nothing else.
spec fn skips_only_housekeeping(written: Message, sent: Counter) -> Bool {
  if written.kind is :gap_filler(last) {
    every number in written.number..=last {
      sent.originals.get(number) is some(original)
        and not meaning.is_business(original, sent.routine_types)
        and not sent.is_business(number)
        and not sent.reused.holds(number)
    }
  }
}

// Anything but a gap filler is either a marked, exact copy, or a request under an unused number.
spec fn reuses_no_number(written: Message, sent: Counter) -> Bool {
  match written.kind {
    :gap_filler(_) => written.is_duplicate
    :request(_, _) => written.number > sent.highest
    else => written.is_duplicate
      and sent.originals.get(written.number) is some(original)
      and original.contents == written.contents
  }
}

spec fn is_safe(written: Message, sent: Counter) -> Bool {
  skips_only_housekeeping(written, sent) and reuses_no_number(written, sent)
}

// A resend or a gap filler stands for this number.
pub spec fn Recovery.answers(self, number: Int) -> Bool {
  any written in @messages { written.is_duplicate and written.covers(number) }
}

// The report will say that this number can't be answered.
pub spec fn Recovery.gives_up(self, number: Int) -> Bool {
  any undone in @undone { undone is :unanswered(span) and span.holds(number) }
}

// Each wanted number is answered if that's safe, and is given up if it isn't. No other is either.
spec fn Recovery.accounts_for_requests(self, series: Series) -> Bool {
  every number: Number {
    @answers(number) == (series.wanted.holds(number) and series.sent.can_answer(number))
      and @gives_up(number) == (series.wanted.holds(number) and not series.sent.can_answer(number))
  }
}

pub spec fn Recovery.is_without_filings(self) -> Bool {
  (every written in @messages { not rules.is_new_filing(written) })
    and every undone in @undone { undone is not :not_refiled(_, _) }
}

pub fn plan(series: Series) -> Recovery {
  claim every written in result.messages { is_safe(written, series.sent) }
  claim result.is_without_filings()
  claim if series.watch.hold() is some(hold) {
    result.messages == [] and result.undone == [:held(hold)]
  } else {
    result.accounts_for_requests(series)
  }

  claim every entries: List<Entry> {
    if series.reflects(entries) {
      rules.answers_requests(result, entries, series.sent.routine_types)
    }
  }

  if series.watch.hold() is some(hold) { return Recovery { undone: [:held(hold)] } }

  var recovery = answer_requests(series)
  recovery.request_gaps(series)
  recovery
}

fn answer_requests(series: Series) -> Recovery {
  claim every written in result.messages { is_safe(written, series.sent) }
  claim result.accounts_for_requests(series) and result.is_without_filings()

  // A request may name far more numbers than the journal has lines, so start from the journal's.
  wanted = series.sent.originals.keys().filter(number => series.wanted.has(number)).sorted()
  prove every number: Number {
    wanted.has(number) == (series.wanted.holds(number) and series.sent.originals.has(number))
  }

  chosen = replies.answer(series.sent, wanted)

  // This isn't a `map`, since in its closure a gap filler can't be proved to keep Message's claims.
  var messages = List<Message>()
  for reply in chosen { messages.push(reply.to_message()) }
  prove every written in messages { written.is_duplicate }
  prove every at, written in messages {
    every number: Number { written.covers(number) == replies.covers(chosen[at], number) }
  }

  prove every written in messages {
    every number: Number {
      if written.covers(number) {
        series.wanted.holds(number) and series.sent.can_answer(number)
      }
    }
  }

  prove every number: Number {
    if series.wanted.holds(number) and series.sent.can_answer(number) {
      any written in messages { written.covers(number) }
    }
  }

  var unanswered = copy series.wanted
  for at, message in messages {
    invariant every number: Number {
      unanswered.holds(number)
        == (series.wanted.holds(number) and not any done in messages[..at] { done.covers(number) })
    }

    unanswered.remove(numbers.covered_by(message))
  }

  Recovery { messages, undone: unanswered.spans().map(span => Undone.unanswered(span)) }
}

fn Recovery.request_gaps(edit self, series: Series) {
  claim every written in @messages {
    (old @messages).has(written) or is_safe(written, series.sent)
  }

  claim if (old self).is_without_filings() { @is_without_filings() }
  claim every number: Number {
    @answers(number) == (old self).answers(number)
      and @gives_up(number) == (old self).gives_up(number)
  }

  var gaps = series.received.gaps(), highest: Highest = series.sent.highest
  gaps.remove_all(series.requested)
  for gap in gaps.spans() {
    number = number_after(series, highest) catch obstacle {
      @undone.push(:not_requested(gap, obstacle))
      continue
    }

    @messages.push(message.request(number, gap.first, gap.last))
    highest = number
  }
}

pub fn number_after(series: Series, highest: Highest) -> Number {
  if series.is_count_in_doubt { fail Obstacle.count_in_doubt }
  if series.is_logged_out { fail Obstacle.logged_out }
  Number.of(highest + 1) else fail Obstacle.out_of_numbers
}
