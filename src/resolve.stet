// Works out everything that the command reports, from the journal's bytes.
import ./faults { Fault }
import ./journal

pub data Resolution { faults: List<Fault> }

pub fn resolve(text: [u8]) -> Resolution {
  var faults = List<Fault>()
  for entry in journal.parse(text) {
    match entry.reading {
      :intact(_) => {}
      :damaged(damage) => faults.push(Fault { line: entry.line, problem: :damaged(damage) })
      :unmarked => faults.push(Fault { line: entry.line, problem: :unmarked })
    }
  }

  Resolution { faults }
}

pub fn Resolution.needs_attention(self) -> Bool { not @faults.is_empty() }
