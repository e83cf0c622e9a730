Counters in series 2:
  warehouse has reached 5
  gateway has reached 4, without 2

Declarations:
  missing       ?             series 2, number 3-4: no intact copy, so it may have been a declaration
  missing       ?             series 2, after number 5: no intact copy, so it may have been a declaration
  missing       CUT           series 1, number 1: a reset came before any acknowledgement
  missing       SKIP          series 2, number 2: a gap filler skipped it
  missing       OLD           series 2, number 2: it was sent under an old number
  missing       TWO           series 2, number 5: it was sent under an old number (its reference is shared, so check with customs)
  outstanding   TWO           series 2, number 5: the gateway has asked for it again (its reference is shared, so check with customs)
  acknowledged  LOST          series 2: the journal has no intact copy

Recovery messages:
  > LEN=42|SEQ=5|DUP=Y|TYPE=DECLARATION|REF=TWO|KG=1|SUM=291ad2a8|

Left undone:
  the gateway wants 3-4, which can't be resent or safely skipped
  can't ask for the gateway's 2: the journal may lack the last message sent, so the next number isn't known

Faults:
  line 5: the gap filler skips number 2, which isn't housekeeping
  line 6: old number 2 has no duplicate mark, and no reset was agreed
  line 8: the duplicate of number 5 differs from the original
  line 8: a different declaration already has the reference TWO
  line 10: the request goes past 5, the last number recorded as sent
