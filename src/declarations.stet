// Which declarations got through. Unlike a number, a declaration outlives its series.
import ./faults { Fault }
import ./journal { Entry }
import ./meaning
import ./message { Message, Number }
import ./numbers { Span }
import ./rules
import ./series { Series }

// In the order that a clerk needs them.
pub type Status = missing | outstanding | confirmed | acknowledged

pub table Standing  | status: Status | note: Str {
  acknowledged      | :acknowledged  | ""
  only_acknowledged | :acknowledged  | "the journal has no intact copy"
  confirmed         | :confirmed     | "customs has it, but the gateway never acknowledged it"
  awaited           | :outstanding   | "not acknowledged yet"
  wanted            | :outstanding   | "the gateway has asked for it again"
  cut_off           | :missing       | "a reset came before any acknowledgement"
  skipped           | :missing       | "a gap filler skipped it"
  misnumbered       | :missing       | "it was sent under an old number"
  unrecorded        | :missing       | "no intact copy, so it may have been a declaration"
  reused            | :missing       | "a damaged line may have been a declaration with this number"
}

pub type Place = at(Span) | after(Int) | unknown

// A line of the list.
pub data Listing {
  standing: Standing,
  reference: Text?,
  series: Int,
  place: Place,
  shares_reference: Bool = false,
  refiled_as: Number? = none,  // the number of its new filing among the recovery messages
}

// A declaration that was sent, or an acknowledgement that counts.
pub data Paper {
  line: Int,
  series: Int,
  message: Message,
  is_news: Bool,  // It's believed, and isn't a repeat.
}

// `series` and `number` say where it was last sent, leaving out a faulty copy of a good one.
type Declaration {
  reference: Text,
  series: Int,
  number: Number,
  // The numbers in that series that it's the original of.
  held_under: List<Number> = [],
  is_acknowledged: Bool = false,
}

// The declarations that have a reference. An acknowledgement gives only the reference, so it can't
// be matched once two of them share it.
type Holders = one(contents: Text) | several

pub type Register {
  by_contents: Map<Text, Declaration> = Map(),
  by_reference: Map<Text, Holders> = Map(),
  // The series of each acknowledgement for which no declaration had been recorded.
  unmatched: Map<Text, Int> = Map(),
  pub readonly faults: List<Fault> = [],
  // The message of each paper that it has noted, in order.
  pub readonly history: ProofOnly<List<Message>> = proof_only([]),
}
  // It has every declaration, under its reference, and no others.
  claim @by_contents.size == meaning.count_declarations(@history)
  claim every sent in @history {
    if sent.kind is :declaration(reference) {
      @by_contents.get(sent.contents) is some(declaration) and declaration.reference == reference
    }
  }
  claim every contents, declaration in @by_contents {
    any sent in @history {
      sent.contents == contents and sent.kind == :declaration(declaration.reference)
    }
  }
  claim every contents, declaration in @by_contents {
    @by_reference.get(declaration.reference) is some(holders)
      and (holders is :several or holders == :one(contents))
  }
  claim every reference, holders in @by_reference {
    match holders {
      :one(contents) =>
        @by_contents.get(contents) is some(declaration) and declaration.reference == reference
      :several => every contents: Text {
        any sent in @history {
          sent.kind == :declaration(reference) and sent.contents != contents
        }
      }
    }
  }
  // What it takes as acknowledged is what the gateway acknowledged.
  claim every contents, declaration in @by_contents {
    if declaration.is_acknowledged {
      meaning.may_be_acknowledged(@history, declaration.reference, contents)
    } else {
      not meaning.is_acknowledged(@history, declaration.reference, contents)
    }
  }
  claim every contents, one in @by_contents {
    every other_contents, other in @by_contents {
      if one.is_acknowledged and other.is_acknowledged and one.reference == other.reference {
        contents == other_contents
      }
    }
  }
  claim every reference, _ in @unmatched {
    any at, received in @history {
      received.kind == :acknowledgement(reference)
        and every sent in @history[..at] { sent.kind != :declaration(reference) }
    }
  }

// Agreeing a reset moves earlier lines to another series. So papers are taken in the journal's
// order, whatever their series, or that could change what an acknowledgement was matched to.
pub fn Register.new(take papers: List<Paper>) -> Register {
  proved require every paper in papers {
    paper.message.kind is :declaration(_) | :acknowledgement(_)
  }

  claim result.history == meaning.in_journal_order(old papers)

  papers.sort_by(paper => paper.line)
  spec all = papers
  proof stable_sorts_agree(
    all,
    (old papers).sorted_by(paper => paper.line),
    old papers,
    (a, b) => a.line < b.line,
  )
  var register = Register {}
  for at, paper in take papers {
    invariant register.history == all[..at].map(done => done.message)

    match paper.message.kind {
      :declaration(reference) => register.note_declaration(paper, reference)
      :acknowledgement(reference) => register.note_acknowledgement(paper, reference)
      else => {
        prove false  // There's no other kind of paper.
      }
    }
  }

  register
}

fn Register.note_declaration(edit self, paper: Paper, reference: Text) {
  proved require paper.message.kind == :declaration(reference)
  claim @history == old @history + [paper.message]

  sent = paper.message
  @history = proof_only(@history + [sent])
  if not @by_contents.has(sent.contents) {
    is_reused = @by_reference.has(reference)
    if is_reused {
      @faults.push(Fault { line: paper.line, problem: :reused_reference(reference) })
    }

    @by_reference[reference] = if is_reused { :several } else { :one(sent.contents) }

    // Only a duplicate can be a copy of something that was acknowledged earlier.
    is_acknowledged = sent.is_duplicate and not is_reused and @unmatched.has(reference)
    if is_acknowledged { _ = @unmatched.swap_remove(reference) }
    @by_contents[sent.contents] = Declaration {
      reference,
      series: paper.series,
      number: sent.number,
      is_acknowledged,
    }
  }

  if paper.is_news {
    edit declaration = @by_contents[sent.contents]
    if declaration.series != paper.series { declaration.held_under.clear() }
    declaration.series = paper.series
    declaration.number = sent.number
    declaration.held_under.push(sent.number)
  }
}

fn Register.note_acknowledgement(edit self, paper: Paper, reference: Text) {
  proved require paper.message.kind == :acknowledgement(reference)
  claim @history == old @history + [paper.message]

  @history = proof_only(@history + [paper.message])
  match @by_reference.get(reference) {
    some(:one(contents)) => @by_contents[contents].is_acknowledged = true
    some(:several) => {}
    none => @unmatched[reference] = paper.series
  }
}

// Returns none unless exactly one declaration has the reference.
pub fn Register.sole_contents(self, reference: Text) -> Text? {
  claim if result is some(contents) { meaning.is_sole(@history, reference, contents) }

  if @by_reference.get(reference) is some(:one(contents)) { contents } else { none }
}

fn Declaration.standing(self, current: Series) -> Standing {
  if @is_acknowledged { return :acknowledged }
  if @held_under.is_empty() { return :misnumbered }
  if @series != current.ordinal { return :cut_off }
  if @held_under.all(number => current.skipped.has(number)) { return :skipped }
  if @held_under.any(number => current.wanted.has(number)) { :wanted } else { :awaited }
}

// Like an acknowledgement, customs' list gives only a reference, so it can't match a shared one.
fn Register.listing(
  self,
  declaration: Declaration,
  current: Series,
  confirmed: Set<Text>,
) -> Listing {
  standing = declaration.standing(current)
  shares_reference = @by_reference.get(declaration.reference) is some(:several)
  is_confirmed =
    standing.status is :missing and not shares_reference and confirmed.has(declaration.reference)

  Listing {
    standing: if is_confirmed { :confirmed } else { standing },
    reference: declaration.reference,
    series: declaration.series,
    place: :at(numbers.single(declaration.number)),
    shares_reference,
  }
}

pub fn Register.list(self, current: Series, confirmed: Set<Text>) -> List<Listing> {
  claim rules.lists_every_declaration(result, @history)
  claim rules.invents_no_acknowledgement(result, @history)
  claim rules.acknowledges_each_reference_once(result)
  claim every line in result {
    rules.follows_customs(line, @history, confirmed) and line.refiled_as is none
  }

  recorded = @by_contents.map((_, declaration) => @listing(declaration, current, confirmed))
  unmatched = @unmatched.map((reference, series) => Listing {
    standing: :only_acknowledged,
    reference,
    series,
    place: :unknown,
  })

  prove every line in recorded { rules.is_recorded(line) }
  prove recorded.count(line => rules.is_recorded(line)) == recorded.size
  recorded + unmatched
}

// What the warehouse sent, or may have sent, that the journal can't show.
pub fn unrecorded(series: Series) -> List<Listing> {
  claim every line in result { line.reference is none and line.standing.status is :missing }
  claim every line in result { line.refiled_as is none }
  claim every entries: List<Entry> {
    if series.reflects(entries) { rules.lists_what_was_lost(result, entries, series.ordinal) }
  }

  sent = series.sent
  var lost = sent.without_originals().spans().map(span => unnamed(:unrecorded, series, :at(span)))
  lost.append(sent.reused.spans().map(span => unnamed(:reused, series, :at(span))))
  if series.is_count_in_doubt or sent.reach > sent.highest {
    lost.push(unnamed(:unrecorded, series, :after(sent.highest)))
  }

  lost
}

fn unnamed(standing: Standing, series: Series, place: Place) -> Listing {
  Listing { standing, reference: none, series: series.ordinal, place }
}
