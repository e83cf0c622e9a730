// Plays a warehouse and a gateway over a link that loses messages, and sends what the resolver
// proposes. The gateway is written from README.md's protocol, and discards what's out of order.
import ./declarations { Status }
import ./helpers { line_of }
import ./journal
import ./message { Message }
import ./resolve { Resolution }

type World {
  journal: Text = "",
  warehouse_count: Int = 0,
  filed: List<Text> = [],
  routine_types: Set<Text> = Set(),
  // The gateway's side. `history` has the reference of each message that was an acknowledgement.
  expected: Int = 1,
  history: List<Text?> = [],
  delivered: List<Text> = [],
  stale_polls: Int = 0,
  // Whether each direction is losing messages.
  is_out_down: Bool = false,
  is_in_down: Bool = false,
}

fn World.gateway_says(edit self, shorthand: Str) {
  if not @is_in_down { @journal += line_of("< {shorthand}") }
}

fn World.gateway_sends(edit self, contents: Str, reference: Text? = none) {
  @history.push(reference)
  @gateway_says("{@history.size} {contents}")
}

fn World.gateway_receives(edit self, received: Message) {
  if received.number > @expected { return @gateway_sends("RESEND FROM={@expected}") }
  expect received.number == @expected or received.is_duplicate
  last = if received.kind is :gap_filler(to) { to } else { received.number }
  if last < @expected { return }

  @expected = last + 1
  if received.kind is :other(_) and received.is_duplicate { @stale_polls += 1 }
  if received.kind is :declaration(reference) {
    @delivered.push(reference)
    @gateway_sends("ACK REF={reference}", reference)
  } else if received.kind is :request(first, some(to)) {
    for number in first..=to {
      contents = @history[number - 1].map(reference => "ACK REF={reference}")
      @gateway_says("{number} dup {contents else "GAPFILL TO={number}"}")
    }
  }
}

fn World.transmit(edit self, line: Str) {
  @journal += "{line.trim()}\n"
  sent = message.decode(line.trim()[2..])
  @warehouse_count = max(@warehouse_count, sent.number)
  if not @is_out_down { @gateway_receives(sent) }
}

fn World.warehouse_sends(edit self, contents: Str) {
  @transmit(line_of("> {@warehouse_count + 1} {contents}"))
}

fn World.resolved(self) -> Resolution { resolve.resolve(@journal, routine_types: @routine_types) }

// The link may drop again partway through a recovery.
fn World.recover(edit self, at_most: Int) {
  for proposed in @resolved().recovery.messages.first_items(at_most) {
    @transmit(journal.sent_line(proposed))
  }
}

fn World.reconnect(edit self, is_reset: Bool) {
  @is_out_down = false
  @is_in_down = false
  if is_reset {
    @warehouse_count = 0
    @expected = 1
    @history.clear()
  }

  logon = if is_reset { "LOGON RESET=Y" } else { "LOGON" }
  @warehouse_sends(logon)
  @gateway_sends(logon)
}

type Event = declare | heartbeat | poll | lose_out | lose_in | mend | reconnect | recover(u8)
type Day = List<Event> where it.size <= 30

fn World.play(edit self, day: Day) {
  for event in day {
    match event {
      :declare => {
        @filed.push("D{@filed.size}")
        @warehouse_sends("DECLARATION REF=D{@filed.size - 1}")
      }
      :heartbeat => {
        @warehouse_sends("HEARTBEAT")
        @gateway_sends("HEARTBEAT")
      }
      :poll => @warehouse_sends("STATUS")
      :lose_out => @is_out_down = true
      :lose_in => @is_in_down = true
      :mend => {
        @is_out_down = false
        @is_in_down = false
      }
      :reconnect => @reconnect(is_reset: false)
      :recover(at_most) => @recover(at_most)
    }

    acknowledged = with_status(@resolved(), :acknowledged)
    expect acknowledged.all(reference => @delivered.has(reference))
  }
}

// One recovery after one reconnection has to be enough.
fn World.settle(edit self) -> Resolution {
  @reconnect(is_reset: false)
  @recover(1000)
  result = @resolved()
  expect result.faults == [] and result.gaps == []
  expect result.recovery.messages == [] and result.recovery.undone == []
  expect @expected == @warehouse_count + 1 and result.received == @history.size
  result
}

fn with_status(result: Resolution, status: Status) -> List<Text> {
  result.declarations
    .filter(listing => listing.standing.status == status)
    .map(listing => listing.reference else "?")
}

test "every declaration is delivered once, in order, and acknowledged" (day: Day) {
  var world = World {}
  world.reconnect(is_reset: false)
  world.play(day)
  result = world.settle()
  expect world.delivered == world.filed
  expect with_status(result, :acknowledged) == world.filed and not result.needs_attention()
}

test "with polls named as housekeeping, every declaration arrives and no stale poll does" (
  day: Day,
) {
  // A careless clerk names declarations too.
  var world = World { routine_types: Set.of(["STATUS", "DECLARATION"]) }
  world.reconnect(is_reset: false)
  world.play(day)
  result = world.settle()
  expect world.delivered == world.filed and world.stale_polls == 0
  expect with_status(result, :acknowledged) == world.filed and not result.needs_attention()
}

test "a declaration that a reset loses is listed as missing" (before: Day, after: Day) {
  var world = World {}
  world.reconnect(is_reset: false)
  world.play(before)
  filed_before = world.filed.size
  world.reconnect(is_reset: true)
  world.play(after)
  result = world.settle()

  missing = with_status(result, :missing)
  expect world.filed.all(reference => world.delivered.has(reference) or missing.has(reference))
  expect world.filed[filed_before..].all(reference => not missing.has(reference))
  expect with_status(result, :outstanding) == []
  expect Set.of(world.delivered).size == world.delivered.size
}

test "after a reset, both options get each declaration to customs exactly once" (
  before: Day,
  after: Day,
) {
  var world = World {}
  world.reconnect(is_reset: false)
  world.play(before)
  world.reconnect(is_reset: true)
  world.play(after)
  world.reconnect(is_reset: false)

  // A careless clerk names everything, whatever customs says.
  customs = Set.of(world.delivered)
  for proposed in resolve.resolve(world.journal, customs, Set.of(world.filed)).recovery.messages {
    world.transmit(journal.sent_line(proposed))
  }

  _ = world.settle()
  expect world.delivered.sorted() == world.filed.sorted()
  expect not resolve.resolve(world.journal, customs).needs_attention()
}
