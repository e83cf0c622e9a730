// Works out everything that the command reports, from the journal's bytes.
import ./faults { Fault }
import ./journal
import ./numbers { Span }
import ./series { Series }

pub data Resolution {
  sent: Int,         // the warehouse's highest number
  received: Int,     // the gateway's highest number
  gaps: List<Span>,  // the gateway's numbers that haven't arrived
  faults: List<Fault>,
}

pub fn resolve(text: [u8]) -> Resolution {
  var current = Series.new()
  for entry in journal.parse(text) { current.follow(entry) }

  Resolution {
    sent: current.sent.highest,
    received: current.received.highest,
    gaps: current.received.gaps().spans(),
    faults: current.faults,
  }
}

pub fn Resolution.needs_attention(self) -> Bool { not @faults.is_empty() }
