// The warehouse's answer to a request: resends and gap fillers.
import ./counter { Counter }
import ./message { Message, Number }
import ./numbers { Span }

pub type Reply = resend(Message) | skip(Span)

spec fn is_sound(reply: Reply, sent: Counter) -> Bool {
  match reply {
    :resend(original) => sent.originals.get(original.number) == original
      and not original.kind.is_housekeeping(sent.routine_types)
    :skip(run) => every number in run.first..=run.last { sent.may_skip(number) }
  }
}

pub spec fn covers(reply: Reply, number: Int) -> Bool {
  match reply {
    :resend(original) => original.number == number
    :skip(run) => run.first <= number <= run.last
  }
}

// Answers each of the wanted numbers that can be answered. Given them in ascending order, it skips
// each run of housekeeping with one gap filler.
pub fn answer(sent: Counter, wanted: [Number]) -> List<Reply> {
  claim every reply in result { is_sound(reply, sent) }
  claim every number in wanted {
    if sent.can_answer(number) {
      any reply in result { covers(reply, number) }
    }
  }

  claim every reply in result {
    every number: Number {
      if covers(reply, number) { wanted.has(number) }
    }
  }

  var replies = List<Reply>()
  for number in wanted {
    if sent.resendable(number) is some(original) {
      replies.push(:resend(original))
    } else if sent.may_skip(number) {
      if replies.last() is some(:skip(run)) and run.last + 1 == number {
        replies[replies.size - 1] = :skip(Span { first: run.first, last: number })
      } else {
        replies.push(:skip(numbers.single(number)))
      }
    }
  }

  replies
}

pub fn Reply.to_message(self) -> Message {
  match self {
    :resend(original) => original.as_duplicate()
    :skip(run) => message.gap_filler(run.first, run.last)
  }
}
