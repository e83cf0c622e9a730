// Lemmas for `split`.
part of reset_pairing

proof fn sides_separate(entries: [Entry], proposer: Side, side: Side) {
  claim sent_by(entries.filter(entry => entry.sender != proposer), side)
      + sent_by(entries.filter(entry => entry.sender == proposer), side)
    == sent_by(entries, side)
}

proof fn stays_agreed(start: [Entry], series: [Entry], entries: [Entry]) {
  require start.is_prefix_of(series)
  claim if begins_with_agreed_reset(start, entries) { begins_with_agreed_reset(series, entries) }
}
