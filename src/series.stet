// Both sides' numbering between two agreed resets. Reconnecting doesn't end a series.
import ./counter { Counter }
import ./faults { Fault, Problem }
import ./journal { Entry, Side }
import ./message { Message, Number }
import ./numbers { NumberSet }

pub type Series {
  pub readonly sent: Counter = Counter.new(),
  pub readonly received: Counter = Counter.new(),
  // The warehouse's numbers that the gateway has asked for, and that haven't been sent since.
  pub readonly wanted: NumberSet = NumberSet.new(),
  pub readonly faults: List<Fault> = [],
}

pub fn Series.new() -> Series { Series {} }

pub fn Series.follow(edit self, entry: Entry) {
  match entry.reading {
    :intact(message) => @follow_message(entry.line, entry.sender, message)
    :damaged(damage) => @report(entry.line, :damaged(damage))
    :unmarked => @report(entry.line, :unmarked)
  }
}

fn Series.report(edit self, line: Int, take problem: Problem) {
  @faults.push(Fault { line, problem })
}

fn Series.follow_message(edit self, line: Int, sender: Side, message: Message) {
  edit counter = if sender is :warehouse { @sent } else { @received }
  verdict = counter.count(message)
  if verdict is :refused(problem) { return @report(line, problem) }
  if message.kind is :gap_filler(_)
      and counter.first_business_in(numbers.covered_by(message)) is some(number) {
    @report(line, :skips_business(number))
  }

  match sender {
    :warehouse => @follow_sent(message)
    :gateway => if verdict is :new { @follow_received(line, message) }
  }
}

fn Series.follow_sent(edit self, message: Message) { @wanted.remove(numbers.covered_by(message)) }

// A message counts even if earlier ones haven't arrived, or each side could wait for the other.
fn Series.follow_received(edit self, line: Int, message: Message) {
  if message.kind is :request(first, last) { @follow_gateway_request(line, first, last) }
}

fn Series.follow_gateway_request(edit self, line: Int, first: Number, last: Number?) {
  highest = @sent.highest

  // An open request may begin at the next number, and then asks for nothing.
  if (last else (first - 1)) > highest { @report(line, :never_sent(highest)) }
  if numbers.between(first, min(last else highest, highest)) is some(span) { @wanted.add(span) }
}
