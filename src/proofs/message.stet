// Lemmas about the fields that the warehouse writes.
part of message

proof fn first_field(tag: [u8], value: [u8], rest: [u8], wanted: [u8]) {
  require not tag.has('='), not tag.has('|'), not value.has('|')
  claim value_in(tag + "=" + value + "|" + rest, wanted)
    == if tag == wanted { some(value) } else { value_in(rest, wanted) }
}

proof fn gap_filler_fields(last: Number) {
  claim means("TYPE=GAPFILL|TO={last}|", :gap_filler(last))

  to = "TO" + "=" + decimal(last) + "|" + ""
  first_field("TYPE", "GAPFILL", to, "TYPE")
  first_field("TYPE", "GAPFILL", to, "TO")
  first_field("TO", decimal(last), "", "TO")
}

proof fn request_fields(first: Number, last: Number) {
  claim means("TYPE=RESEND|FROM={first}|TO={last}|", :request(first, last))

  to = "TO" + "=" + decimal(last) + "|" + ""
  range = "FROM" + "=" + decimal(first) + "|" + to
  number_reads_back(first, 0)
  first_field("TYPE", "RESEND", range, "TYPE")
  first_field("TYPE", "RESEND", range, "FROM")
  first_field("TYPE", "RESEND", range, "TO")
  first_field("FROM", decimal(first), to, "FROM")
  first_field("FROM", decimal(first), to, "TO")
  first_field("TO", decimal(last), "", "TO")
}
