// The protocol's messages, and how each is read and written. README.md gives the format.
import ./frame { FrameError }

part proofs/message

pub const max_number = 999_999_999_999_999_999

// A message's place in its sender's count.
pub type Number = Int where 1 <= it <= max_number

pub type Kind =
  | logon
  | reset  // a logon that proposes a reset, or agrees to one
  | logout
  | heartbeat
  | request(first: Number, last: Number?)  // With no `last`, it asks for everything since.
  | gap_filler(last: Number)               // stands in for its own number, and all up to `last`
  | declaration(reference: Text)
  | acknowledgement(reference: Text)
  | other(type_name: Text)

// `contents` is the fields from TYPE on, exactly as they were written. `kind` is what they mean.
pub type Message {
  pub readonly number: Number,
  pub readonly is_duplicate: Bool,
  pub readonly kind: Kind,
  pub readonly contents: Text,
} where if kind is :gap_filler(last) { number <= last }
  // The rules are proved of `kind`, but the other side reads `contents`, so they have to agree.
  claim means(@contents, @kind)
  claim not @contents.starts_with("DUP=Y|")

// The value of the first field with this tag.
spec fn value_in(contents: [u8], tag: [u8]) -> [u8]? {
  opaque
  (try contents.parts('|').first_where(part => part.cut('=').0 == tag)).cut('=').1
}

spec fn number_in(contents: [u8], tag: [u8]) -> Int? {
  (try value_in(contents, tag)).parse_digits(10)
}

// README.md's table of types.
pub spec fn means(contents: [u8], kind: Kind) -> Bool {
  opaque
  name = value_in(contents, "TYPE") else return false
  match kind {
    :logon => name == "LOGON" and value_in(contents, "RESET") is none
    :reset => name == "LOGON" and value_in(contents, "RESET") == "Y"
    :logout => name == "LOGOUT"
    :heartbeat => name == "HEARTBEAT"
    :request(first, last) => name == "RESEND"
      and number_in(contents, "FROM") == first
      and if last is some(to) {
        number_in(contents, "TO") == to
      } else {
        value_in(contents, "TO") is none
      }
    :gap_filler(last) => name == "GAPFILL" and number_in(contents, "TO") == last
    :declaration(reference) =>
      name == "DECLARATION" and value_in(contents, "REF") == reference.bytes
    :acknowledgement(reference) => name == "ACK" and value_in(contents, "REF") == reference.bytes
    :other(type_name) => name == type_name.bytes
      and name != "LOGON"
      and name != "LOGOUT"
      and name != "HEARTBEAT"
      and name != "RESEND"
      and name != "GAPFILL"
      and name != "DECLARATION"
      and name != "ACK"
  }
}

// True if `framed` is this message: an intact frame, its number, its mark and then its contents.
pub spec fn spells(framed: [u8], message: Message) -> Bool {
  opaque
  (numbering, some(rest)) = frame.body_of(framed).cut('|') else return false
  frame.is_intact(framed)
    and numbering.starts_with("SEQ=")
    and numbering[4..].parse_digits(10) == message.number
    and rest
      == if message.is_duplicate {
        "DUP=Y|" + message.contents.bytes
      } else {
        message.contents.bytes
      }
}

// Why a message can't be read.
pub type Damage =
  | frame(FrameError)
  | not_utf8
  | not_fields
  | bad_field(tag: Text)
  | backward_range
  | misnumbered_reset

pub fn Damage.describe(self) -> Text {
  match self {
    :frame(error) => error.describe()
    :not_utf8 => "it isn't UTF-8"
    :not_fields => "it isn't a series of TAG=VALUE| fields"
    :bad_field(tag) => "its {tag} field is missing, misplaced, repeated or invalid"
    :backward_range => "its range ends before it begins"
    :misnumbered_reset => "a reset has to be number 1"
  }
}

// An unknown type may carry business, so it counts as housekeeping only if it's in `routine_types`.
// By rule 1, a declaration doesn't even then.
pub fn Kind.is_housekeeping(self, routine_types: Set<Text>) -> Bool {
  match self {
    :logon | :reset | :logout | :heartbeat | :request(_, _) | :gap_filler(_) => true
    :declaration(_) => false
    :acknowledgement(_) => routine_types.has("ACK")
    :other(type_name) => routine_types.has(type_name)
  }
}

// The highest number that this message accounts for.
pub fn Message.last_number(self) -> Number {
  if @kind is :gap_filler(last) { last } else { @number }
}

pub spec fn Message.covers(self, number: Int) -> Bool {
  if @kind is :gap_filler(last) { @number <= number <= last } else { number == @number }
}

// It's marked as a duplicate because its number has been used before.
pub fn gap_filler(first: Number, last: Number) -> Message {
  require first <= last

  proof gap_filler_fields(last)
  Message {
    number: first,
    is_duplicate: true,
    kind: :gap_filler(last),
    contents: "TYPE=GAPFILL|TO={last}|",
  }
}

pub fn request(number: Number, first: Number, last: Number) -> Message {
  proof request_fields(first, last)
  Message {
    number,
    is_duplicate: false,
    kind: :request(first, last),
    contents: "TYPE=RESEND|FROM={first}|TO={last}|",
  }
}

pub fn declaration(number: Number, reference: Text, contents: Text) -> Message {
  proved require means(contents, :declaration(reference)), not contents.starts_with("DUP=Y|")

  Message { number, is_duplicate: false, kind: :declaration(reference), contents }
}

pub fn Message.as_duplicate(self) -> Message { Message { ..self, is_duplicate: true } }

pub fn Message.encode(self) -> Text {
  claim spells(result, self)

  mark = if @is_duplicate { "DUP=Y|" } else { "" }
  frame.wrap("SEQ={@number}|{mark}{@contents}")
}

pub fn decode(framed: [u8]) -> Message {
  claim if succeeds { spells(framed, result) and lacks_numbering(result.contents) }

  bytes = frame.unwrap(framed) catch error { fail Damage.frame(error) }
  body = bytes.utf8() else fail Damage.not_utf8
  (numbering, some(rest)) = body.cut('|') else fail Damage.not_fields
  number = to_number("SEQ", numbering.strip_prefix("SEQ="))
  contents = rest.trim_prefix("DUP=Y|")
  kind = read_kind(number, contents)
  Message { number, is_duplicate: rest.starts_with("DUP=Y|"), kind, contents }
}

// The text begins with a message that `decode` accepts, whatever comes after it.
pub spec fn is_at_start(text: [u8]) -> Bool {
  opaque
  any end in 0..=text.size { decode(text[..end]) succeeds }
}

pub fn starts_intact(text: [u8]) -> Bool {
  claim result == is_at_start(text)

  framed = frame.first_in(text) else return false
  if not is_numbered_once(framed) { return false }
  _ = decode(framed) catch _ { return false }
  true
}

// Unlike a checksum, this stops where another message may begin. So a line with many false starts
// isn't read to its end for each of them.
fn is_numbered_once(framed: [u8]) -> Bool {
  claim if decode(framed) succeeds { result }

  (_, some(after_length)) = framed.cut('|') else return false
  body = after_length.slice(0, after_length.size - frame.trailer_size) else return false
  (numbering, some(rest)) = body.cut('|') else return false

  // The fields are those of the contents, after any duplicate mark.
  proof parts_join("DUP=Y", '|', rest.strip_prefix("DUP=Y|") else rest)
  numbering.starts_with("SEQ=") and not rest.split('|').any(field => field.starts_with("SEQ="))
}

type Field { tag: Str, value: Str }

// Each field ends with a `|`, so the last part is empty.
spec fn are_fields_of(fields: [Field], contents: [u8]) -> Bool {
  parts = contents.parts('|')
  parts.size == fields.size + 1 and parts[fields.size] == "" and every at, each in fields {
    parts[at].cut('=').0 == each.tag.bytes and parts[at].cut('=').1 == each.value.bytes
  }
}

spec fn lacks_numbering(contents: [u8]) -> Bool {
  every part in contents.parts('|') { not part.starts_with("SEQ=") }
}

fn split_fields(contents: Str) -> List<Field> {
  claim if succeeds { are_fields_of(result, contents) }
  claim if succeeds {
    not contents.starts_with("DUP=Y|") and lacks_numbering(contents)
  }

  joined = contents.strip_suffix("|") else fail Damage.not_fields
  var fields = List<Field>()
  for part in joined.split('|') {
    (tag, some(value)) = part.cut('=') else fail Damage.not_fields
    if tag.is_empty() { fail Damage.not_fields }
    if tag is "LEN" | "SEQ" | "DUP" | "SUM" { fail Damage.bad_field(tag) }
    fields.push(Field { tag, value })
  }

  fields
}

// Other tags may repeat, as a declaration's items do, but not one that the protocol reads.
fn value_of(fields: [Field], tag: Str) -> Str? {
  from fields
  claim every contents: Text {
    if succeeds and are_fields_of(fields, contents) { result?.bytes == value_in(contents, tag) }
  }

  if fields.count(field => field.tag == tag) > 1 { fail Damage.bad_field(tag) }
  (try fields.first_where(field => field.tag == tag)).value
}

fn required(fields: [Field], tag: Str) -> Str {
  from fields

  value = value_of(fields, tag) else fail Damage.bad_field(tag)
  if value.is_empty() { fail Damage.bad_field(tag) }
  value
}

fn to_number(tag: Str, digits: Str?) -> Number {
  number = digits?.parse_digits(10) else fail Damage.bad_field(tag)
  Number.of(number) else fail Damage.bad_field(tag)
}

fn range_end(first: Number, digits: Str) -> Number {
  last = to_number("TO", digits)
  if last < first { fail Damage.backward_range }
  last
}

fn read_kind(number: Number, contents: Str) -> Kind {
  claim if succeeds {
    means(contents, result) and not contents.starts_with("DUP=Y|") and lacks_numbering(contents)
  }

  claim if succeeds and result is :gap_filler(last) { number <= last }

  fields = split_fields(contents)
  if fields.first()?.tag != "TYPE" { fail Damage.bad_field("TYPE") }
  match required(fields, "TYPE") {
    "LOGON" => {
      reset = value_of(fields, "RESET") else return :logon
      if reset != "Y" { fail Damage.bad_field("RESET") }
      if number != 1 { fail Damage.misnumbered_reset }
      :reset
    }
    "LOGOUT" => :logout
    "HEARTBEAT" => :heartbeat
    "RESEND" => {
      first = to_number("FROM", value_of(fields, "FROM"))
      :request(first, value_of(fields, "TO").map(digits => range_end(first, digits)))
    }
    "GAPFILL" => :gap_filler(range_end(number, required(fields, "TO")))
    "DECLARATION" => :declaration(required(fields, "REF"))
    "ACK" => :acknowledgement(required(fields, "REF"))
    type_name => :other(type_name)
  }
}
