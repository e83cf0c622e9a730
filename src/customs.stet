// Customs' list of the references that it has, one on each line.
import unicode

pub type Utf16List {}

const line_ends = ascii_set("\r\n")

pub fn references_in(list: [u8]) -> Set<Text> {
  // No line of it would match, so all that customs has could be filed again.
  if list is [0xff, 0xfe, ..] | [0xfe, 0xff, ..] { fail Utf16List {} }

  var references = Set<Text>()
  for line in (list.strip_prefix("\u{feff}") else list).split_in(line_ends) {
    text = line.utf8() else continue  // The journal has no such reference.
    reference = unicode.trim(text)
    if not reference.is_empty() { references.add(reference) }
  }

  references
}
