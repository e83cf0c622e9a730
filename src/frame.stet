// The length and the checksum around each message: `LEN=21|SEQ=2|TYPE=HEARTBEAT|SUM=9f507da8|`.
// The body is what lies between the two.
import crc

pub type FrameError =
  | no_length
  | no_checksum
  | wrong_length(stated: Int, actual: Int)
  | wrong_checksum(stated: u32, actual: u32)

const checksum_digits = 8
const trailer_size = "SUM=".size + checksum_digits + "|".size

pub fn FrameError.describe(self) -> Text {
  match self {
    :no_length => "it doesn't begin with a LEN field"
    :no_checksum => "it doesn't end with a SUM field"
    :wrong_length(stated, actual) => "LEN is {stated}, but the body has {actual} bytes"
    :wrong_checksum(stated, actual) => "SUM is {hex(stated)}, but the checksum is {hex(actual)}"
  }
}

fn hex(checksum: u32) -> Text { Int(checksum).hex(checksum_digits) }

pub fn wrap(body: Str) -> Text {
  summed = "LEN={body.size}|{body}"
  "{summed}SUM={hex(crc.crc32(0, summed))}|"
}

fn stated_checksum(trailer: [u8]) -> u32? {
  digits = try (try trailer.strip_prefix("SUM=")).strip_suffix("|")
  u32.of(try digits.parse_digits(16))
}

fn stated_length(header: [u8]) -> Int? { (try header.strip_prefix("LEN=")).parse_digits(10) }

// Returns the body, if the length and the checksum are both right.
pub fn unwrap(framed: [u8]) -> [u8] {
  (header, some(rest)) = framed.cut('|') else fail FrameError.no_length
  length = stated_length(header) else fail FrameError.no_length
  if rest.size < trailer_size { fail FrameError.no_checksum }

  body = rest[..rest.size - trailer_size]
  stated = stated_checksum(rest[body.size..]) else fail FrameError.no_checksum
  if length != body.size { fail FrameError.wrong_length(length, body.size) }

  actual = crc.crc32(0, framed[..framed.size - trailer_size])
  if stated != actual { fail FrameError.wrong_checksum(stated, actual) }

  body
}
