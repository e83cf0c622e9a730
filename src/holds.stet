// When nothing is safe to send. A side may be counting from 1 again, though no reset was agreed,
// and then an old number would mean another message to it.
import ./counter { Counter, Highest }
import ./journal { Entry, Side }
import ./meaning
import ./message { Number, max_number }

pub type Hold = reset_unsettled | counting_afresh

// Where a side stands with a reset that hasn't been agreed. `reached` is how far it may have
// counted afresh since its last fresh number.
type Stage =
  | on_old_count
  | after_damage(reached: Number)  // A damaged line may yet turn out to have been its logon.
  | resetting(reached: Highest)
  | caught_up  // Its two counts can't be told apart, so it can't be seen to go back.

// What a line shows of a side's count.
type Sign =
  | proposal
  | damaged_line
  | hidden_logon  // One of its damaged lines may have been its half of a reset.
  | old_number(last: Number, is_highest: Bool)
  | fresh_number(Number)

// Every way that a reset becomes unsettled, or is given up. Agreeing it begins a new series.
table next_stage(stage: Stage, sign: Sign) -> Stage {
  :on_old_count          | :proposal                => :resetting(1)
  :on_old_count          | :damaged_line            => :after_damage(1)
  :on_old_count          | :hidden_logon            => :resetting(0)
  :on_old_count          | :old_number(_, _)        => :on_old_count
  :on_old_count          | :fresh_number(_)         => :on_old_count

  :after_damage(_)       | :proposal                => :resetting(1)
  :after_damage(reached) | :damaged_line            => :after_damage(min(reached + 1, max_number))
  :after_damage(reached) | :hidden_logon            => :resetting(reached)
  :after_damage(reached) | :old_number(last, _)     => :after_damage(max(reached, last))
  :after_damage(_)       | :fresh_number(_)         => :on_old_count

  :resetting(reached)    | :proposal                => :resetting(max(reached, 1))
  :resetting(reached)    | :damaged_line            => :resetting(min(reached + 1, max_number))
  :resetting(reached)    | :hidden_logon            => :resetting(reached)
  :resetting(reached)    | :old_number(last, false) => :resetting(max(reached, last))
  :resetting(_)          | :old_number(_, true)     => :caught_up
  :resetting(reached)    | :fresh_number(number)    => after_fresh_number(reached, number)

  :caught_up             | _                        => :caught_up
}

// It's a return to the old count, unless the new one could have reached it.
fn after_fresh_number(reached: Highest, number: Number) -> Stage {
  if number <= reached + 1 { :caught_up } else { :on_old_count }
}

fn Stage.is_unsettled(self) -> Bool { self is :resetting(_) | :caught_up }

// Follows the entries of one series, to say whether there's a hold.
pub type Watch {
  opens_with_reset: Bool,  // The first entry of the series is a reset's logon.
  warehouse: Stage = :on_old_count,
  gateway: Stage = :on_old_count,
  // The sides that have sent an old number with no duplicate mark, other than to propose a reset.
  used_old_number: Set<Side> = Set(),
}

pub fn Watch.new(entries: [Entry]) -> Watch {
  claim result.reflects([]) and result.is_for(entries)

  Watch { opens_with_reset: entries.first() is some(first) and first.is_reset() }
}

// Rules 14 and 8.
pub fn Watch.hold(self) -> Hold? {
  if @warehouse.is_unsettled() or @gateway.is_unsettled() { return :reset_unsettled }
  if @used_old_number.has(:warehouse) and @used_old_number.has(:gateway) { return :counting_afresh }
  none
}

// `sent` and `received` are the counters as they were before this entry.
pub fn Watch.follow(
  edit self,
  entry: Entry,
  sent: Counter,
  received: Counter,
  earlier: ProofOnly<List<Entry>>,
) {
  proved require @reflects(earlier), @is_for(earlier + [entry])
  proved require sent.reflects(earlier, :warehouse), received.reflects(earlier, :gateway)
  claim @reflects(earlier + [entry])
  claim every entries: List<Entry> { @is_for(entries) == (old self).is_for(entries) }

  sign = @sign_in(entry, if entry.sender is :warehouse { sent } else { received }) else return
  if sign is :old_number(_, _) { @used_old_number.add(entry.sender) }
  match entry.sender {
    :warehouse => @warehouse = next_stage(@warehouse, sign)
    :gateway => @gateway = next_stage(@gateway, sign)
  }

  // The warehouse's half of a reset may be on a damaged line, after the gateway's or before it.
  is_logon_hidden = match (entry.sender, sign) {
    (:warehouse, :damaged_line) => entry.hidden_logons is :one | :both or @gateway.is_unsettled()
    (:gateway, :proposal) => sent.reach > sent.highest
    else => false
  }

  if is_logon_hidden { @warehouse = next_stage(@warehouse, :hidden_logon) }
}

// A duplicate is only a copy, so it doesn't show how things stand now.
fn Watch.sign_in(self, entry: Entry, counter: Counter) -> Sign? {
  :intact(message) = entry.reading else return :damaged_line
  if message.is_duplicate { return none }

  is_old = counter.is_old(message)
  if message.kind is :reset and (is_old or not @opens_with_reset) { return :proposal }
  if not is_old { return :fresh_number(message.number) }

  // Number 1 is only a logon in both counts, so reaching it isn't catching up.
  :old_number(message.last_number(), 1 < message.number == counter.highest)
}

// It was made for a series that begins as these entries do.
pub spec fn Watch.is_for(self, entries: [Entry]) -> Bool {
  if entries.first() is some(first) { @opens_with_reset == meaning.is_reset_logon(first) }
}

// It has just what these entries say of both sides.
pub spec fn Watch.reflects(self, entries: [Entry]) -> Bool {
  @warehouse.reflects(entries, :warehouse)
    and @gateway.reflects(entries, :gateway)
    and every side: Side {
      @used_old_number.has(side) == meaning.has_used_old_number(entries, side)
    }
}

spec fn Stage.reflects(self, entries: [Entry], side: Side) -> Bool {
  @is_unsettled() == meaning.is_resetting(entries, side)
    and (self is :caught_up) == meaning.has_caught_up(entries, side)
    and match self {
      :on_old_count => meaning.new_count(entries, side) == 0
      :after_damage(reached) => meaning.new_count(entries, side) == reached
      :resetting(reached) => meaning.new_count(entries, side) == reached
      :caught_up => true
    }
}
