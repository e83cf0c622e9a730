// What the warehouse should send next, to bring both sides back into step.
import ./message { Message }
import ./numbers { Span }
import ./replies
import ./series { Series }

pub data Recovery {
  messages: List<Message>,
  unanswered: List<Span>,  // what the gateway will still be waiting for
}

pub fn plan(series: Series) -> Recovery {
  // A request may name far more numbers than the journal has lines, so start from the journal's.
  wanted = series.sent.originals.keys().filter(number => series.wanted.has(number)).sorted()
  messages = replies.answer(series.sent, wanted).map(reply => reply.to_message())

  var unanswered = copy series.wanted
  for message in messages { unanswered.remove(numbers.covered_by(message)) }
  Recovery { messages, unanswered: unanswered.spans() }
}
