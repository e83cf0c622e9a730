// Both sides' numbering between two agreed resets. Reconnecting doesn't end a series.
import ./counter { Counter, Highest, Verdict }
import ./faults { Fault, Problem }
import ./holds { Watch }
import ./journal { Entry, Side }
import ./meaning
import ./message { Message, Number }
import ./numbers { NumberSet, Span }

pub type Series {
  pub readonly ordinal: Int,  // The first series is 1.
  pub readonly sent: Counter,
  pub readonly received: Counter,
  pub readonly watch: Watch,
  // The warehouse's numbers that the gateway has asked for, and that haven't been sent since.
  pub readonly wanted: NumberSet = NumberSet.new(),
  // The warehouse's numbers that a gap filler has skipped since they were last asked for.
  pub readonly skipped: NumberSet = NumberSet.new(),
  // The gateway's numbers that the warehouse has asked for, and can still expect.
  pub readonly requested: NumberSet = NumberSet.new(),
  // The numbers that the warehouse's own requests were sent under.
  own_requests: NumberSet = NumberSet.new(),
  // Whether the warehouse may have used a higher number than the journal shows.
  pub readonly is_count_in_doubt: Bool = false,
  pub readonly is_logged_out: Bool = false,
  pub readonly faults: List<Fault> = [],
}

// Each entry that isn't believed has a fault on its line, which says why.
pub spec fn reports_disbelieved(faults: [Fault], entries: [Entry]) -> Bool {
  every at, entry in entries {
    if meaning.reason_to_disbelieve(entries[..at], entry) is some(problem) {
      faults.has(Fault { line: entry.line, problem })
    }
  }
}

// The series has what these entries mean. So an entry that isn't believed moves neither counter,
// and asks for and answers nothing.
pub spec fn Series.reflects(self, entries: [Entry]) -> Bool {
  @sent.reflects(entries, :warehouse)
    and @received.reflects(entries, :gateway)
    and (every number: Number { @wanted.holds(number) == meaning.is_wanted(entries, number) })
    and @watch.reflects(entries)
    and (@is_count_in_doubt or not meaning.ends_in_damage(entries))
    and reports_disbelieved(@faults, entries)
}

// It's ready to follow these entries, but hasn't followed any yet.
pub fn Series.new(ordinal: Int, entries: [Entry], routine_types: Frozen<Set<Text>>) -> Series {
  claim result.ordinal == ordinal and result.reflects([])

  Series {
    ordinal,
    sent: Counter.new(routine_types),
    received: Counter.new(routine_types),
    watch: Watch.new(entries),
  }
}

// `earlier` is the entries that it has followed so far.
pub fn Series.follow(edit self, entry: Entry, earlier: ProofOnly<List<Entry>>) -> Verdict {
  proved require @reflects(earlier), @watch.is_for(earlier + [entry])
  claim @reflects(earlier + [entry]) and result.is_right(earlier, entry)

  // `reflects` says that the entry has this fault, but not that it's the only one added.
  claim if result is :disbelieved(problem) {
    @faults == old @faults + [Fault { line: entry.line, problem }]
  }

  // Nor does it cover what a series is made with, which `resolve` needs to stay the same.
  claim @ordinal == old @ordinal
  claim identical(@sent.routine_types, (old @sent).routine_types)
  claim every entries: List<Entry> { @watch.is_for(entries) == (old @watch).is_for(entries) }

  @watch.follow(entry, @sent, @received, earlier)
  verdict = match entry.reading {
    :intact(message) => @follow_message(entry.line, entry.sender, message, earlier)
    :damaged(damage) => @follow_damage(entry, :damaged(damage))
    :unmarked => @follow_damage(entry, :unmarked)
    :joined_to_comment => @follow_damage(entry, :joined_to_comment)
    :reversed(_) => @follow_damage(entry, :reversed)
  }

  spec entries = earlier + [entry]
  prove @sent.reflects(entries, :warehouse) and @received.reflects(entries, :gateway)
  prove verdict.is_right(earlier, entry)
  verdict
}

fn Series.report(edit self, line: Int, take problem: Problem) {
  @faults.push(Fault { line, problem })
}

// Asking twice is harmless, so this is called whenever a request or its answer may have been lost.
fn Series.forget_requests(edit self) { @requested = NumberSet.new() }

fn Series.follow_damage(edit self, entry: Entry, problem: Problem) -> Verdict {
  match entry.sender {
    :warehouse => {
      @sent.count_damage()
      @is_count_in_doubt = true
    }
    :gateway => @received.count_damage()
  }

  @disbelieve(entry.line, problem)
}

// Whoever's line it seems to be, it may have held the answer to a request.
fn Series.disbelieve(edit self, line: Int, problem: Problem) -> Verdict {
  @report(line, problem)
  @forget_requests()
  :disbelieved(problem)
}

fn Series.follow_message(
  edit self,
  line: Int,
  sender: Side,
  message: Message,
  earlier: ProofOnly<List<Entry>>,
) -> Verdict {
  edit counter = if sender is :warehouse { @sent } else { @received }
  verdict = counter.count(message, earlier)
  if verdict is :disbelieved(problem) { return @disbelieve(line, problem) }

  span = numbers.covered_by(message)
  if message.kind is :gap_filler(_) and counter.first_business_in(span) is some(number) {
    @report(line, :skips_business(number))
  }

  if not message.is_duplicate { @follow_link(sender, message) }
  match sender {
    :warehouse => {
      @wanted.remove(span)
      if message.kind is :gap_filler(_) { @skipped.add(span) }
    }
    // Resends come in order, so any that were due before this one have been lost.
    :gateway => if message.is_duplicate { @requested.remove(Span { first: 1, last: span.last }) }
  }

  // A request counts even if earlier messages haven't arrived, or each side could wait forever.
  if verdict is :new and message.kind is :request(first, last) {
    match sender {
      :warehouse => @follow_own_request(message.number, first, last)
      :gateway => @follow_gateway_request(line, first, last)
    }
  }

  verdict
}

// Unlike a duplicate, a message with a fresh number shows how things stand now.
fn Series.follow_link(edit self, sender: Side, message: Message) {
  if sender is :warehouse { @is_count_in_doubt = false }
  if message.kind is :logon | :reset | :logout {
    @is_logged_out = message.kind is :logout
    @forget_requests()
  }
}

fn Series.follow_own_request(edit self, number: Number, first: Number, last: Number?) {
  @own_requests.add(numbers.single(number))
  if span_requested(first, last, @received.highest) is some(span) { @requested.add(span) }
}

fn Series.follow_gateway_request(edit self, line: Int, first: Number, last: Number?) {
  // An open request may begin at the next number, and then asks for nothing.
  if (last else (first - 1)) > @sent.highest {
    @report(line, :never_sent(@sent.highest))
    @is_count_in_doubt = true
  }

  span = span_requested(first, last, @sent.reach) else return
  @wanted.add(span)
  @skipped.remove(span)

  // A request that didn't arrive is housekeeping, so it'll be skipped and not resent.
  if @own_requests.overlaps(span) { @forget_requests() }
}

// A request covers only the numbers that may have been used when it was made.
fn span_requested(first: Number, last: Number?, used: Highest) -> Span? {
  numbers.between(first, min(last else used, used))
}
