// Works out everything that the command reports, from the journal's bytes.
import ./faults { Fault }
import ./journal
import ./numbers { Span }
import ./recovery { Recovery }
import ./resets
import ./series { Series }

pub data Resolution {
  series: Int,       // the series in force, counting from 1
  sent: Int,         // the warehouse's highest number
  received: Int,     // the gateway's highest number
  gaps: List<Span>,  // the gateway's numbers that haven't arrived
  recovery: Recovery,
  faults: List<Fault>,
}

pub fn resolve(text: [u8]) -> Resolution {
  var current = Series.new(), series_count = 0, faults = List<Fault>()
  for entries in take resets.split(journal.parse(text)) {
    series_count += 1
    current = Series.new()
    for entry in take entries { current.follow(entry) }
    faults.extend(current.faults)
  }

  faults.sort_by(fault => fault.line)
  Resolution {
    series: series_count,
    sent: current.sent.highest,
    received: current.received.highest,
    gaps: current.received.gaps().spans(),
    recovery: recovery.plan(current),
    faults,
  }
}

pub fn Resolution.needs_attention(self) -> Bool {
  not @faults.is_empty() or not @recovery.undone.is_empty()
}
