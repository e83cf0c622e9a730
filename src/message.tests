fn read(body: Str) -> Message { decode(frame.wrap(body)) }
fn kind_of(contents: Str) -> Kind { read("SEQ=1|{contents}").kind }

test kind_of {
  "TYPE=LOGON|"                                        => :logon
  "TYPE=LOGON|RESET=Y|"                                => :reset
  "TYPE=LOGOUT|TEXT=closing|"                          => :logout
  "TYPE=HEARTBEAT|"                                    => :heartbeat
  "TYPE=RESEND|FROM=3|TO=3|"                           => :request(3, 3)
  "TYPE=RESEND|FROM=3|"                                => :request(3, none)
  "TYPE=GAPFILL|TO=4|"                                 => :gap_filler(4)
  "TYPE=DECLARATION|REF=A|ITEM=rum|ITEM=gin|TO=Leith|" => :declaration("A")
  "TYPE=ACK|REF=A|"                                    => :acknowledgement("A")
  "TYPE=AMENDMENT|REF=A|"                              => :other("AMENDMENT")
}

test "a message that breaks the format is refused" {
  expect decode("SEQ=1|") fails :frame(:no_length)
  expect read("TYPE=LOGON|SEQ=1|") fails :bad_field("SEQ")
  expect read("SEQ={each("0", "-1", "", "1000000000000000000")}|TYPE=LOGON|") fails :bad_field(
    "SEQ"
  )
  expect read("SEQ=1|TYPE=LOGON") fails :not_fields
  expect read("SEQ=1|TYPE=LOGON|stray|") fails :not_fields
  expect read("SEQ=1|TYPE=LOGON|=1|") fails :not_fields
  expect read("SEQ=1|DUP=N|TYPE=LOGON|") fails :bad_field("DUP")
  expect read("SEQ=1|TYPE=LOGON|DUP=Y|") fails :bad_field("DUP")
  expect read("SEQ=1|DUP=Y|DUP=Y|TYPE=LOGON|") fails :bad_field("DUP")
  expect read("SEQ=1|REF=A|TYPE=ACK|") fails :bad_field("TYPE")
  expect read("SEQ=1|TYPE=HEARTBEAT|TYPE=DECLARATION|") fails :bad_field("TYPE")
  expect read("SEQ=1|TYPE=DECLARATION|REF=|") fails :bad_field("REF")
  expect read("SEQ=1|TYPE=ACK|REF=A|REF=B|") fails :bad_field("REF")
  expect read("SEQ=1|TYPE=LOGON|RESET=N|") fails :bad_field("RESET")
  expect read("SEQ=2|TYPE=LOGON|RESET=Y|") fails :misnumbered_reset
  expect read("SEQ=1|TYPE=RESEND|TO=4|") fails :bad_field("FROM")
  expect read("SEQ=1|TYPE=RESEND|FROM=5|TO=4|") fails :backward_range
  expect read("SEQ=5|TYPE=GAPFILL|TO=4|") fails :backward_range
}

test "the protocol's own tags can't be used again, but another's value may be empty" {
  tag = each("LEN", "SEQ", "DUP", "SUM")
  expect read("SEQ=1|TYPE=NOTICE|{tag}=1|") fails :bad_field(_)
  expect kind_of("TYPE=DECLARATION|NOTE=|REF=A=B|") == :declaration("A=B")
}

test "a declaration reads back as it was written" (
  number: Number,
  is_duplicate: Bool,
  goods: Text,
) {
  contents = "TYPE=DECLARATION|REF=A|GOODS={goods.replace("|", "/")}|"
  message = Message { number, is_duplicate, kind: :declaration("A"), contents }
  expect decode(message.encode()) == message
}

test "a gap filler and a request read back as they were written" (
  number: Number,
  a: Number,
  b: Number,
) {
  for written in [gap_filler(min(a, b), max(a, b)), request(number, min(a, b), max(a, b))] {
    expect decode(written.encode()) == written
  }
}
