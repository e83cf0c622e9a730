// The length and the checksum around each message: `LEN=21|SEQ=2|TYPE=HEARTBEAT|SUM=9f507da8|`.
// The body is what lies between the two.
import crc

pub type FrameError =
  | no_length
  | no_checksum
  | wrong_length(stated: Int, actual: Int)
  | wrong_checksum(stated: u32, actual: u32)

const decimal_digits = ascii_set("0123456789")
const checksum_digits = 8
pub const trailer_size = "SUM=".size + checksum_digits + "|".size

pub fn FrameError.describe(self) -> Text {
  match self {
    :no_length => "it doesn't begin with a LEN field"
    :no_checksum => "it doesn't end with a SUM field"
    :wrong_length(stated, actual) => "LEN is {stated}, but the body has {actual} bytes"
    :wrong_checksum(stated, actual) => "SUM is {hex(stated)}, but the checksum is {hex(actual)}"
  }
}

// What lies between the first field and the 13 bytes of `SUM=9f507da8|`.
pub spec fn body_of(framed: [u8]) -> [u8] {
  rest = framed.cut('|').1 else return []
  rest[..max(rest.size - 13, 0)]
}

// Rule 5: the message begins with its body's length, and ends with the checksum of all the rest.
pub spec fn is_intact(framed: [u8]) -> Bool {
  opaque
  header = framed.cut('|').0
  end = framed.size - 13
  header.size < end
    and header.starts_with("LEN=")
    and header[4..].parse_digits(10) == body_of(framed).size
    and framed[end..].starts_with("SUM=")
    and framed[end + 4..end + 12].parse_digits(16) == Int(crc.crc32_of(0, framed[..end]))
    and framed[end + 12] == '|'
}

fn hex(checksum: u32) -> Text {
  claim result.size == 8 and result.bytes.parse_digits(16) == Int(checksum)

  Int(checksum).hex(checksum_digits)
}

pub fn wrap(body: Str) -> Text {
  claim is_intact(result) and body_of(result) == body.bytes

  summed = "LEN={body.size}|{body}"
  "{summed}SUM={hex(crc.crc32(0, summed))}|"
}

fn stated_checksum(trailer: [u8]) -> u32? {
  digits = try (try trailer.strip_prefix("SUM=")).strip_suffix("|")
  u32.of(try digits.parse_digits(16))
}

fn stated_length(header: [u8]) -> Int? { (try header.strip_prefix("LEN=")).parse_digits(10) }

// The start of the text, up to where its LEN field says that a message ends.
pub fn first_in(text: [u8]) -> [u8]? {
  claim if result is some(framed) { framed.size <= text.size and framed == text[..framed.size] }
  claim every end in 0..=text.size {
    if is_intact(text[..end]) { result == text[..end] }
  }

  if not text.starts_with("LEN=") { return none }
  header = text[..text.skip("LEN=".size, decimal_digits)]
  if text.get(header.size) != '|' { return none }
  length = try stated_length(header)
  around = header.size + "|".size + trailer_size
  if length > text.size - around { none } else { text[..around + length] }
}

// Returns the body, if the length and the checksum are both right.
pub fn unwrap(framed: [u8]) -> [u8] {
  claim succeeds == is_intact(framed)
  claim if succeeds { result == body_of(framed) }

  (header, some(rest)) = framed.cut('|') else fail FrameError.no_length
  length = stated_length(header) else fail FrameError.no_length
  if rest.size < trailer_size { fail FrameError.no_checksum }

  body = rest[..rest.size - trailer_size]
  stated = stated_checksum(rest[body.size..]) else fail FrameError.no_checksum
  if length != body.size { fail FrameError.wrong_length(length, body.size) }

  actual = crc.crc32(0, framed[..framed.size - trailer_size])
  if stated != actual { fail FrameError.wrong_checksum(stated, actual) }

  body
}
