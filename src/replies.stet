// The warehouse's answer to a request: resends and gap fillers.
import ./counter { Counter }
import ./message { Message, Number }
import ./numbers { Span }

pub type Reply = resend(Message) | skip(Span)

// Answers each of the wanted numbers that can be answered. Given them in ascending order, it skips
// each run of housekeeping with one gap filler.
pub fn answer(sent: Counter, wanted: [Number]) -> List<Reply> {
  var replies = List<Reply>()
  for number in wanted {
    if sent.resendable(number) is some(original) {
      replies.push(:resend(original))
    } else if sent.may_skip(number) {
      if replies.last() is some(:skip(run)) and run.last + 1 == number {
        replies[replies.size - 1] = :skip(Span { first: run.first, last: number })
      } else {
        replies.push(:skip(numbers.single(number)))
      }
    }
  }

  replies
}

pub fn Reply.to_message(self) -> Message {
  match self {
    :resend(original) => Message { ..original, is_duplicate: true }
    :skip(run) => message.gap_filler(run.first, run.last)
  }
}
