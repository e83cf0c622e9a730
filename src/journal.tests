import crc
import ./helpers { line_of }

test "comments, blank lines, CR LF and a byte-order mark are passed over" {
  text = "\u{feff}# Monday\r\n\r\n{line_of("> 1 LOGON").trim()}\r\n{line_of("< 1 LOGON").trim()}"
  entries = parse(text)
  expect entries.map(entry => (entry.line, entry.sender)) == [(3, :warehouse), (4, :gateway)]
  expect entries.all(entry => entry.reading is :intact(_))
}

test "a line with no mark may have been the warehouse's" {
  expect parse(line_of("< 1 LOGON")[1..])
    == [Entry { line: 1, sender: :warehouse, reading: :unmarked }]
}

test "bytes that aren't UTF-8 spoil only their own line" {
  summed = concat(["LEN=13|SEQ=1|TYPE=", [u8(0xff)], "|"])
  checksum = Int(crc.crc32(0, summed)).hex(8)
  entries = parse(concat(["< ", summed, "SUM={checksum}|\n", line_of("< 2 LOGON")]))
  expect entries[0].reading == :damaged(:not_utf8) and entries[1].reading is :intact(_)
}
