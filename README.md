# Customs Link Resend Resolver

Reads a bonded warehouse's journal of its messages with a customs gateway. It lists the declarations that are acknowledged, outstanding or missing, reports faults, and writes the resends, gap fillers and requests that bring both sides back into step.

    stet build
    tmp/main examples/dropped-link.journal --out tmp/recovery

That prints:

    Counters in series 1:
      warehouse has reached 6
      gateway has reached 5, without 3

    Declarations:
      outstanding   GB-1002       series 1, number 3: not acknowledged yet
      outstanding   GB-1003       series 1, number 4: the gateway has asked for it again
      acknowledged  GB-1001       series 1, number 2

    Recovery messages:
      > LEN=62|SEQ=4|DUP=Y|TYPE=DECLARATION|REF=GB-1003|GOODS=port|LITRES=90|SUM=45aecf4e|
      > LEN=30|SEQ=5|DUP=Y|TYPE=GAPFILL|TO=6|SUM=c94e631b|
      > LEN=30|SEQ=7|TYPE=RESEND|FROM=3|TO=3|SUM=e2db3cd7|

    Left undone: none

    Faults: none

Run it once the link has logged on again. `--out` saves just the recovery messages, as journal lines. Send them before anything else, since a request takes the warehouse's next number, and then add them to the journal.

| Status | Meaning |
|-|-|
| acknowledged | The gateway has acknowledged its reference. |
| outstanding | It isn't acknowledged yet, and a resend can still deliver it. |
| missing | No resend can deliver it. It may have got through earlier, so check with customs before filing it again. A `?` is a number of which the journal has no intact copy, or that a damaged line may have had. |

It exits with 0 if all is well or the recovery messages are all that's needed, 1 if there's a fault, something missing or something left undone, 2 if the command line is wrong, `--out` names a journal or the journal can't be read, and 3 if the output can't be written.

## The protocol
The journal has one message on each line, in the order that the warehouse saw them: `>` for sent and `<` for received. Blank lines are ignored. So are comments, which begin with `#`, unless a `>` or `<` and an intact message come after something other than `#` and white space. A message is UTF-8, in `TAG=VALUE|` fields, and a value can't hold `|` or a line break. The fields come in this order:

| Field | Meaning |
|-|-|
| `LEN` | The number of bytes between this field's `\|` and `SUM=`. |
| `SEQ` | The message's number, of up to 18 digits. Each side counts all of its own messages from 1, and carries on after a reconnection. |
| `DUP=Y` | Only on a possible duplicate. |
| `TYPE`, and any others | The contents, which a resend repeats byte for byte. |
| `SUM` | The CRC-32 (as in zlib) of the message before `SUM=`, in 8 hex digits. |

| Type | Fields | Housekeeping | Meaning |
|-|-|-|-|
| `LOGON` | optional `RESET=Y` | yes | Connects. |
| `LOGOUT`, `HEARTBEAT` | | yes | |
| `RESEND` | `FROM`, optional `TO` | yes | Asks for those numbers again. With no `TO`, it asks for all that have been sent since. |
| `GAPFILL` | `TO` | yes | Skips its own number and all up to and including `TO`. |
| `DECLARATION` | `REF` | no | A goods declaration from the warehouse. |
| `ACK` | `REF` | no | The gateway has that declaration. |
| anything else | | no | Resent like a declaration, but not listed. |

A reset is agreed when one side sends a `LOGON` with `SEQ=1` and `RESET=Y`, and the other answers with the same. Both then count in a new *series*, and nothing from the old one can be resent. If either logon's line is damaged, restore it or agree another reset, since nothing is safe to send. NOTES.md has the finer rules.

## Getting going again
**"Both sides have used old numbers and may be counting afresh."** The journal can't say which count the gateway means, so nothing is written for the rest of the series. If the sides did agree a reset, restore the lines of its two logons. Otherwise agree a reset now. Whatever wasn't acknowledged is then listed as missing, so check with customs before filing it again.

A fresh count can go unseen if the journal shows old numbers from only one side. They're reported as faults, but requests are still answered from the old count, which may resend the wrong declaration. So find out why an old number was used before you send anything.

**"A message follows a comment."** Nothing on that line is believed. Put back the line break before each message's `>` or `<`, or turn each lone CR into a line feed. If a note only quotes the message, move it to a line of its own with just `#` before its mark. `#` sets aside one message, so give each its own line.

## What's proved and what's tested
These are proved for any journal, by the numbers of the rules in NOTES.md. src/rules.stet and src/meaning.stet have the exact terms.

1. A gap filler skips only numbers whose original in the current series is housekeeping, that no intact declaration has used, even wrongly, and that no damaged line may have had. Each damaged line is taken to have had at most one number, the next. That holds for the `TO` in the line that's written.
2. A resend's line has its original's number and contents, the duplicate mark, and the right length and checksum. A new request takes a number above the warehouse's highest. That no two share a number, and that none is written while the count is in doubt, is only tested.
3. Each number that was sent, or that a damaged line may have had, and that the gateway has asked for since, is resent or skipped if the journal allows it, and is otherwise left undone. No other number is. While a reset is unsettled, as NOTES.md defines it, nothing is written, and that's left undone instead. The same goes while rule 8 applies. That these keep back the old series when a reset's logons are damaged is only tested.
4. An old number without the duplicate mark is a fault on its line. It moves neither counter, and it requests, answers and acknowledges nothing. Counting starts again only where one side proposed a reset, and the other agreed before it lapsed. That every agreed reset does count is only tested.
5. Every line is read, unless it's blank or a comment that rule 9 lets pass. One with the wrong length or checksum is a fault, and counts for as little as an old number. A message is taken to have the number, mark, type, range and reference that its line gives. That a well-formed message is never refused is only tested, though its length and checksum are proved to pass.
6. Each declaration with an intact line has its own line on the list, and those with the same contents count as one. It's shown as acknowledged only if the gateway sent a believed acknowledgement of its reference, before any different declaration had that reference, and it always is if that came after it and wasn't a repeat. Where messages cross a reset, all of the old series counts as coming first. Of declarations that share a reference, at most one is. A number with no intact copy is listed as missing, and so is one that a damaged line of the warehouse's may have had. Whether any other declaration is outstanding or missing is only tested.
7. At most one file is written, and only after it was checked against the journal's file and for holding a journal. The checks themselves are only tested, and another program could replace the file after them.
8. Once each side has sent an intact message with an old number and no duplicate mark in the current series, other than a reset's logon, there are no recovery messages. The one thing left undone is that, or else an unsettled reset.
9. A comment is a fault, and isn't believed, if a `>` or `<`, any white space and an intact message come after something other than `#` and white space. Any other comment isn't read. An intact message here is one that the program would accept on a line of its own, with the right mark.

It's also proved that no index, sum, lookup or range check in the program's own code can fail.

The proofs of all but rule 7 stop at the result, and at the text of the recovery messages. Only tested: that the command prints that result and saves that text, the exit code, the order of the messages, asking for the gateway's gaps, the series and number on a declaration's line, and the faults for a skipped declaration, a request that goes too far and a reused reference. The tests include slow models of a series and of resets, a simulated gateway on a link that loses messages, and large journals.

A line's `>` or `<` is outside its checksum, so damage that turns one into the other is seen only on a declaration or an acknowledgement. Damage that turns it into `#` isn't seen, and nor is a message that has both lost its mark and been joined to a comment.

The journal is held in memory, which takes about seven times its size. Four million lines (230 MB) take about 6 seconds.
