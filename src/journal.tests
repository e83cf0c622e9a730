import crc
import ./frame
import ./helpers { line_of }

test "comments, blank lines, CR LF and a byte-order mark are passed over" {
  text = "\u{feff}# Monday\r\n\r\n{line_of("> 1 LOGON").trim()}\r\n{line_of("< 1 LOGON").trim()}"
  entries = parse(text)
  expect entries.map(entry => (entry.line, entry.sender)) == [(3, :warehouse), (4, :gateway)]
  expect entries.all(entry => entry.reading is :intact(_))
}

test "a line with no mark may have been the warehouse's" {
  expect parse(line_of("< 1 LOGON")[1..])
    == [Entry { line: 1, sender: :warehouse, reading: :unmarked }]
}

test "bytes that aren't UTF-8 spoil only their own line" {
  summed = concat(["LEN=13|SEQ=1|TYPE=", [u8(0xff)], "|"])
  checksum = Int(crc.crc32(0, summed)).hex(8)
  entries = parse(concat(["< ", summed, "SUM={checksum}|\n", line_of("< 2 LOGON")]))
  expect entries[0].reading == :damaged(:not_utf8) and entries[1].reading is :intact(_)
}

// Parts of a comment. `awkward` has marks and the start of a message inside a value.
type Piece = hash | space | tab | cr | word | sent | received | logon | awkward | torn | malformed
type Pieces = List<Piece> where it.size <= 8

fn Piece.text(self) -> Text {
  match self {
    :hash => "#"
    :space => " "
    :tab => "\t"
    :cr => "\r"
    :word => "é"
    :sent => ">"
    :received => "<"
    :logon => frame.wrap("SEQ=1|TYPE=LOGON|")
    :awkward => frame.wrap("SEQ=2|DUP=Y|TYPE=DECLARATION|REF=<A>|NOTE=SEQ=> LEN=5|")
    :torn => "LEN=21|SEQ=3|TY"
    :malformed => frame.wrap("SEQ=1|TYPE=ACK|")
  }
}

fn expect_noticed_if_joined(pieces: [Piece]) {
  solid = pieces.filter(piece => piece is not :space | :tab | :cr)
  var is_joined = false
  for at in 1..solid.size {
    is_marked_message = solid[at - 1] is :sent | :received and solid[at] is :logon | :awkward
    if is_marked_message and solid[..at - 1].any(piece => piece is not :hash) { is_joined = true }
  }

  entries = parse("#" + pieces.map(piece => piece.text()).join(""))
  expect entries.size == if is_joined { 1 } else { 0 }
  expect entries.all(entry => entry.sender is :warehouse and entry.reading is not :intact(_))
}

test "a comment is ignored unless an intact message follows something in it" (
  before: Pieces,
  is_sent: Bool,
  between: Piece?,
  is_awkward: Bool,
  after: Pieces,
) {
  expect_noticed_if_joined(before + after)

  // Few random comments have a mark and then a message, so put those in too.
  var pieces = before + [if is_sent { :sent } else { :received }]
  if between is some(piece) { pieces.push(piece) }
  pieces.push(if is_awkward { :awkward } else { :logon })
  expect_noticed_if_joined(pieces + after)
}
