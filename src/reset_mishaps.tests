// What has to hold however a reset goes wrong. Each side counts on from its own last reset logon,
// whether or not the other has answered it.
import ./helpers { damaged, journal_of, recovery_lines }
import ./journal { Side }
import ./resolve { Resolution }

type Reference = a | b

type Step =
  | resets(Side)
  | resets_on_damaged_line(Side)
  | beats(Side)
  | tears_a_line(Side)
  | logs_out(Side)
  | declares(Reference)
  | declares_a_differently
  | acknowledges(Reference)
  | gateway_skips_ahead  // It then uses the numbers that it skipped.

type Steps = List<Step> where it.size <= 5

fn all_steps() -> List<Step> {
  var steps: List<Step> = [:declares_a_differently, :gateway_skips_ahead]
  for side in Side.all {
    steps.extend([
      :resets(side),
      :resets_on_damaged_line(side),
      :beats(side),
      :tears_a_line(side),
      :logs_out(side),
    ])
  }

  for reference in Reference.all {
    steps.extend([:declares(reference), :acknowledges(reference)])
  }

  steps
}

fn opposite(side: Side) -> Side {
  if side is :warehouse { :gateway } else { :warehouse }
}

type Link { text: Text = "", counts: [Int; 2] = [0, 0] }

fn Link.write(edit self, side: Side, contents: Str) {
  @counts[Int(side)] += 1
  @text += journal_of("{side.mark} {@counts[Int(side)]} {contents}")
}

fn Link.play(edit self, step: Step) {
  match step {
    :resets(side) => {
      @counts[Int(side)] = 0
      @write(side, "LOGON RESET=Y")
    }
    :resets_on_damaged_line(side) => {
      @counts[Int(side)] = 1
      @text += damaged("{side.mark} 1 LOGON RESET=Y")
    }
    :beats(side) => @write(side, "HEARTBEAT")
    :tears_a_line(side) => {
      @counts[Int(side)] += 1
      @text += journal_of("{side.mark} ?")
    }
    :logs_out(side) => @write(side, "LOGOUT")
    :declares(reference) => @write(:warehouse, "DECLARATION REF={reference}")
    :declares_a_differently => @write(:warehouse, "DECLARATION REF=a KG=6")
    :acknowledges(reference) => @write(:gateway, "ACK REF={reference}")
    :gateway_skips_ahead => @write(:gateway, "GAPFILL TO=99")
  }
}

fn link_after(steps: [Step]) -> Link {
  var link = Link {}
  for step in steps { link.play(step) }
  link
}

// A careless clerk names everything.
fn Link.resolved(self) -> Resolution { resolve.resolve(@text, to_refile: Set.of(["a", "b"])) }

fn acknowledged_in(result: Resolution) -> List<Text> {
  result.declarations.filter(row => row.standing is :acknowledged).filter_map(row => row.reference)
}

fn files_again(result: Resolution, reference: Text) -> Bool {
  result.recovery.messages.any(
    sent => sent.kind == :declaration(reference) and not sent.is_duplicate
  )
}

fn expect_acknowledgements_last(before: [Step], steps: [Step]) {
  var link = link_after(before), known = List<Text>()
  for step in steps {
    link.play(step)
    result = link.resolved()
    listed = acknowledged_in(result)
    expect known.all(reference => listed.has(reference) and not files_again(result, reference))
    known = listed
  }
}

test "no later line undoes an acknowledgement" (
  before: Steps,
  proposer: Side,
  between: Steps,
  after: Steps,
) {
  acknowledged: List<Step> = [:resets(proposer), :declares(:a), :acknowledges(:a)]
  expect_acknowledgements_last(
    [],
    before + acknowledged + between + [:resets(opposite(proposer))] + after,
  )
}

test "an acknowledgement lasts, whatever three lines come between a reset's logons" {
  set_time_limit(120s)
  proposer = each(Side.all)
  before: Steps = [:beats(:gateway), :declares(:a), :beats(:gateway), :resets(proposer)]
  steps = all_steps()
  for first in steps {
    for second in steps {
      for third in steps {
        expect_acknowledgements_last(before, [first, second, third, :resets(opposite(proposer))])
      }
    }
  }
}

fn without_resets(steps: [Step]) -> List<Step> {
  steps.filter(step => step is not :resets(_) | :resets_on_damaged_line(_))
}

fn expect_held(link: Link) {
  recovery = link.resolved().recovery
  expect recovery.messages == [] and recovery.undone == [:held(:reset_unsettled)]
}

test "nothing is written while a proposer counts on unanswered, whichever lines are torn" (
  before: Steps,
  proposer: Side,
  opener: Side,
  after: List<Step>,
) {
  var link = link_after([Step.beats(opener)] + without_resets(before))
  for step in [Step.resets(proposer)] + after {
    if step != :resets(opposite(proposer)) { link.play(step) }
    expect_held(link)
  }
}

fn expect_reset_works(take link: Link, proposer: Side) {
  series = link.resolved().series
  link.play(:resets(proposer))
  expect_held(link)

  link.play(:resets(opposite(proposer)))
  result = resolve.resolve(link.text, to_refile: Set.of(["stranded"]))
  expect result.series == series + 1 and result.recovery.undone == []
  expect recovery_lines(result) == journal_of("> 2 DECLARATION REF=stranded")
}

fn link_with_stranded_declaration(steps: [Step]) -> Link {
  var link = Link {}
  link.write(:warehouse, "DECLARATION REF=stranded")
  for step in steps { link.play(step) }
  link
}

fn logon(side: Side, is_damaged: Bool) -> Step {
  if is_damaged { :resets_on_damaged_line(side) } else { :resets(side) }
}

type Mishap = proposal_damaged | answer_damaged | both_damaged | line_break_lost

test "whichever logon of a reset is damaged, either side can propose another" (
  before: Steps,
  crossing: Side?,
  after: Steps,
) {
  (first, mishap) = (each(Side.all), each(Mishap.all))
  var link = link_with_stranded_declaration(without_resets(before))
  link.play(logon(first, is_damaged: mishap is :proposal_damaged | :both_damaged))
  if mishap is :line_break_lost {
    _ = link.text.pop()
  } else if crossing is some(side) {
    link.play(:beats(side))
  }

  link.play(logon(opposite(first), is_damaged: mishap is :answer_damaged | :both_damaged))
  for step in without_resets(after) { link.play(step) }
  expect_held(link)
  for proposer in Side.all { expect_reset_works(link, proposer) }
}

test "whatever came before, a reset works once both sides have logged out" (
  before: List<Step>,
  first_out: Side,
  proposer: Side,
) {
  logouts: Steps = [:logs_out(first_out), :logs_out(opposite(first_out))]
  expect_reset_works(link_with_stranded_declaration(before + logouts), proposer)
}
