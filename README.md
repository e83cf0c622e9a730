# Customs Link Resend Resolver

Reads a bonded warehouse's journal of its messages with a customs gateway. It lists the declarations that are acknowledged, outstanding or missing, reports faults, and writes the resends, gap fillers and requests that bring both sides back into step.

    stet build
    tmp/main examples/dropped-link.journal --out tmp/recovery

That prints:

    Counters in series 1:
      warehouse has reached 6
      gateway has reached 5, without 3

    Declarations:
      outstanding   GB-1002       series 1, number 3: not acknowledged yet
      outstanding   GB-1003       series 1, number 4: the gateway has asked for it again
      acknowledged  GB-1001       series 1, number 2

    Recovery messages:
      > LEN=62|SEQ=4|DUP=Y|TYPE=DECLARATION|REF=GB-1003|GOODS=port|LITRES=90|SUM=45aecf4e|
      > LEN=30|SEQ=5|DUP=Y|TYPE=GAPFILL|TO=6|SUM=c94e631b|
      > LEN=30|SEQ=7|TYPE=RESEND|FROM=3|TO=3|SUM=e2db3cd7|

    Left undone: none

    Faults: none

Run it once the link has logged on again. `--out` saves just the recovery messages, as journal lines. Send them before anything else, since a request takes the warehouse's next number, and then add them to the journal.

| Status | Meaning |
|-|-|
| acknowledged | The gateway has acknowledged its reference. |
| outstanding | It isn't acknowledged yet, and a resend can still deliver it. |
| missing | No resend can deliver it. It may have got through earlier, so check with customs before filing it again. A `?` is a number of which the journal has no intact copy. |

It exits with 0 if all is well or the recovery messages are all that's needed, 1 if there's a fault, something missing or something left undone, 2 if the command line is wrong or the journal can't be read, and 3 if the output can't be written.

## The protocol
The journal has one message on each line, in the order that the warehouse saw them: `>` for sent and `<` for received. Blank lines and those that begin with `#` are ignored. A message is UTF-8, in `TAG=VALUE|` fields, and a value can't hold `|` or a line break. The fields come in this order:

| Field | Meaning |
|-|-|
| `LEN` | The number of bytes between this field's `\|` and `SUM=`. |
| `SEQ` | The message's number, of up to 18 digits. Each side counts all of its own messages from 1, and carries on after a reconnection. |
| `DUP=Y` | Only on a possible duplicate. |
| `TYPE`, and any others | The contents, which a resend repeats byte for byte. |
| `SUM` | The CRC-32 (as in zlib) of the message before `SUM=`, in 8 hex digits. |

| Type | Fields | Housekeeping | Meaning |
|-|-|-|-|
| `LOGON` | optional `RESET=Y` | yes | Connects. |
| `LOGOUT`, `HEARTBEAT` | | yes | |
| `RESEND` | `FROM`, optional `TO` | yes | Asks for those numbers again. With no `TO`, it asks for all that have been sent since. |
| `GAPFILL` | `TO` | yes | Skips its own number and all up to and including `TO`. |
| `DECLARATION` | `REF` | no | A goods declaration from the warehouse. |
| `ACK` | `REF` | no | The gateway has that declaration. |
| anything else | | no | Resent like a declaration, but not listed. |

A reset is agreed when one side sends a `LOGON` with `SEQ=1` and `RESET=Y`, and the other answers with the same. Both then count in a new *series*, and nothing from the old one can be resent. NOTES.md has the finer rules.

## What's proved and what's tested
Proved, of the messages once they've been read and sorted into series:
- A gap filler that's planned skips only numbers that are on record as housekeeping, and that no declaration has used, even wrongly.
- A planned resend has the number and contents of the recorded original, and the duplicate mark. An original is never replaced, and a new request never takes a number that's on record.
- An old number without the duplicate mark is recorded as a fault on its line, and a fresh number is never refused.
- Each wanted number that can be resent or skipped gets a reply. Finding which numbers are wanted is only tested.

It's also proved that no index, sum or range check in the program's own code can fail. One lookup, of a declaration by its reference, is checked at run time.

Only tested: lengths and checksums, reading and writing messages, finding agreed resets, asking for the gateway's gaps, the list of declarations, the report, and that `--out` never overwrites the journal. The tests include a slow model, a simulated gateway on a link that loses messages, and large journals.

The journal is held in memory, which takes about seven times its size. Four million lines (230 MB) take about 6 seconds.
