// The checksums here come from zlib.
const heartbeat = "LEN=21|SEQ=2|TYPE=HEARTBEAT|SUM=9f507da8|"

expect wrap("SEQ=2|TYPE=HEARTBEAT|") == heartbeat
expect wrap("é|").starts_with("LEN=3|")

test "a wrapped body reads back" (body: Text) { expect unwrap(wrap(body)) == body.bytes }

test "each kind of damage is named" {
  expect unwrap("") fails :no_length
  expect unwrap(heartbeat.replace("LEN=21", "LEN=-21")) fails :no_length
  expect unwrap("LEN=21|SEQ=2|TYPE=HEART") fails :no_checksum
  expect unwrap(heartbeat.replace("HEART", "")) fails :wrong_length(21, 16)
  expect unwrap(heartbeat.replace("SEQ=2", "SEQ=3")) fails :wrong_checksum(0x9f507da8, 0x18f6b6eb)
}

test "a message that's cut short is refused" {
  expect unwrap(heartbeat.bytes[..each(0..heartbeat.size)]) fails _
}

test "a changed byte is refused, unless it only capitalizes a digit of the checksum" {
  for at in 0..heartbeat.size {
    for byte in 0..256 {
      var changed = copy heartbeat.bytes
      changed[at] = u8(byte)
      is_harmless = changed[at] == heartbeat[at]
        or (at >= heartbeat.size - 9 and changed[at].lower_ascii() == heartbeat[at])
      if is_harmless { expect unwrap(changed) succeeds } else { expect unwrap(changed) fails _ }
    }
  }
}

test "two swapped digits are refused" {
  expect unwrap(wrap("VALUE=1200|").replace("1200", "2100")) fails :wrong_checksum(_, _)
}
