// Lemmas that new filings leave the other rules true.
part of filings

pub proof fn requests_stay_answered(recovery: Recovery, before: Recovery, series: Series) {
  require has_only_filings_added(recovery.messages, before.messages, series)
  require has_only_refusals_added(recovery.undone, before.undone)
  claim every number: Number {
    recovery.answers(number) == before.answers(number)
      and recovery.gives_up(number) == before.gives_up(number)
  }
}

pub proof fn list_stays_true(list: [Listing], before: [Listing], history: [Message]) {
  require has_same_lines(list, before)
  claim if rules.lists_every_declaration(before, history) {
    rules.lists_every_declaration(list, history)
  }

  claim if rules.acknowledges_each_reference_once(before) {
    rules.acknowledges_each_reference_once(list)
  }

  claim every entries: List<Entry>, series: Int {
    if rules.lists_what_was_lost(before, entries, series) {
      rules.lists_what_was_lost(list, entries, series)
    }
  }
}
