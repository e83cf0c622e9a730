// Both sides' numbering between two agreed resets. Reconnecting doesn't end a series.
import ./counter { Counter }
import ./faults { Fault, Problem }
import ./journal { Entry, Side }
import ./message { Message }
import ./numbers { Span }

pub type Series {
  pub readonly sent: Counter = Counter.new(),
  pub readonly received: Counter = Counter.new(),
  pub readonly faults: List<Fault> = [],
}

pub fn Series.new() -> Series { Series {} }

pub fn Series.follow(edit self, entry: Entry) {
  match entry.reading {
    :intact(message) => @follow_message(entry.line, entry.sender, message)
    :damaged(damage) => @report(entry.line, :damaged(damage))
    :unmarked => @report(entry.line, :unmarked)
  }
}

fn Series.report(edit self, line: Int, take problem: Problem) {
  @faults.push(Fault { line, problem })
}

fn Series.follow_message(edit self, line: Int, sender: Side, message: Message) {
  edit counter = if sender is :warehouse { @sent } else { @received }
  if counter.count(message) is :refused(problem) { return @report(line, problem) }
  if message.kind is :gap_filler(last)
      and counter.first_business_in(Span { first: message.number, last }) is some(number) {
    @report(line, :skips_business(number))
  }
}
