// What can be wrong with a line of the journal.
import ./message { Damage }

pub type Problem = unmarked | damaged(Damage)

pub data Fault { line: Int, problem: Problem }

pub fn Problem.describe(self) -> Text {
  match self {
    :unmarked => "damaged line: it doesn't begin with > or <"
    :damaged(damage) => "damaged message: {damage.describe()}"
  }
}
