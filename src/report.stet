// The report that the duty clerk reads.
import printf
import ./resolve { Resolution }

pub fn render(resolution: Resolution) -> Text {
  faults = resolution.faults.map(fault => "line {fault.line}: {fault.problem.describe()}")
  section("Faults", faults)
}

// The lines may quote the journal, which mustn't be able to control the terminal.
fn section(title: Str, lines: [Text]) -> Text {
  if lines.is_empty() { return "{title}: none\n" }
  var text = "{title}:\n"
  for line in lines { text.add("  {printf.replace_control_chars(line)}\n") }
  text
}
