#!/usr/bin/env python3
"""Runs the built program on large journals, with zlib's checksums as an outside reference."""
import os
import subprocess
import sys
import zlib

COUNT = int(sys.argv[1]) if len(sys.argv) > 1 else 200_000


def line(mark, number, contents, is_duplicate=False):
    body = f"SEQ={number}|{'DUP=Y|' if is_duplicate else ''}TYPE={contents}|"
    summed = f"LEN={len(body.encode())}|{body}"
    return f"{mark} {summed}SUM={zlib.crc32(summed.encode()):08x}|\n"


def declaration(number):
    return f"DECLARATION|REF=GB-{number}|GOODS=rosé|LITRES={number % 900}"


def check(name, journal, recovery, exit_code, status, listed, options=()):
    with open("journal", "w", encoding="utf-8") as file:
        file.writelines(journal)
    command = [os.environ["PROGRAM"], "journal", "--out", "recovery", *options]
    result = subprocess.run(command, capture_output=True, timeout=120)
    assert result.returncode == exit_code, (name, result.returncode, result.stderr)
    assert result.stdout.count(f"\n  {status} ".encode()) == listed, name
    with open("recovery", encoding="utf-8") as file:
        assert file.read() == "".join(recovery), name
    os.remove("recovery")  # It may hold new filings, and then it wouldn't be replaced.


odd = range(1, COUNT, 2)

check(
    "everything is asked for, many times over",
    [line(">", n, declaration(n)) + line(">", n + 1, "HEARTBEAT") for n in odd]
    + [line("<", n, "RESEND|FROM=1") for n in range(1, COUNT)],
    [line(">", n, declaration(n), True) + line(">", n + 1, f"GAPFILL|TO={n + 1}", True) for n in odd],
    0, "outstanding", len(odd),
)

check(
    "every other number is lost, and the rest arrive backward",
    [line("<", n, "HEARTBEAT", True) + line(">", n, declaration(n), True) for n in reversed(odd)],
    [line(">", odd[-1] + n // 2, f"RESEND|FROM={n - 1}|TO={n - 1}") for n in odd[1:]],
    1, "missing", len(odd) - 1,
)

check(
    "a reset cuts off each declaration",
    [
        line(">", 2, declaration(n)) + line(">", 1, "LOGON|RESET=Y") + line("<", 1, "LOGON|RESET=Y")
        for n in odd
    ],
    [],
    1, "missing", len(odd) + 1,  # The first series lacks its number 1.
)

# A command line has room for only so many references, so customs has the rest.
cut_off = range(1, COUNT + 1)
named = cut_off[:20_000]
with open("customs", "w", encoding="utf-8") as file:
    file.writelines(f"GB-{n}\r\n" for n in range(len(named) + 1, 2 * COUNT))

check(
    "after a reset, many declarations are filed again and the rest are confirmed",
    [line(">", n, declaration(n)) for n in cut_off]
    + [line(">", 1, "LOGON|RESET=Y"), line("<", 1, "LOGON|RESET=Y")],
    [line(">", n + 1, declaration(n)) for n in named],
    0, "confirmed", len(cut_off) - len(named),
    ["--confirmed", "customs"] + [f"--refile=GB-{n}" for n in reversed(named)],
)

check(
    "acknowledgements last through many proposals that were never answered",
    [
        line(">", 1, "LOGON|RESET=Y") + line(">", 2, declaration(n)) + line("<", 2, f"ACK|REF=GB-{n}")
        + line("<", 1, "LOGON|RESET=Y") + line(">", 1, "LOGON|RESET=Y")
        for n in odd
    ],
    [],
    1, "acknowledged", len(odd),
)

for n in named[:5_000]:
    with open(f"customs-{n}", "w", encoding="utf-8") as file:
        file.write(f"GB-{n}")

check(
    "each of many lists confirms one declaration",
    [line(">", n, declaration(n)) for n in cut_off]
    + [line(">", 1, "LOGON|RESET=Y"), line("<", 1, "LOGON|RESET=Y")],
    [],
    1, "confirmed", 5_000,
    [f"--confirmed=customs-{n}" for n in named[:5_000]],
)

types = [f"POLL{n}" for n in range(20_000)]
housekeeping = [f"--housekeeping={name}" for name in types]

check(
    "one gap filler skips a long run of polls, of many named types",
    [line(">", n, types[n % len(types)]) for n in range(1, COUNT)]
    + [line(">", COUNT, declaration(COUNT)), line("<", 1, "RESEND|FROM=1")],
    [line(">", 1, f"GAPFILL|TO={COUNT - 1}", True), line(">", COUNT, declaration(COUNT), True)],
    0, "outstanding", 1,
    housekeeping,
)

# Copying the named types for each series would take too long.
check(
    "a poll was skipped in each of many series",
    [
        line(">", 1, "LOGON|RESET=Y") + line("<", 1, "LOGON|RESET=Y")
        + line(">", 2, types[n % len(types)]) + line(">", 2, "GAPFILL|TO=2", True)
        for n in odd
    ],
    [],
    0, "missing", 0,
    housekeeping,
)

check(
    "a comment comes first, and CR alone ends each line",
    ["# Thursday\r"] + [line(">", n, declaration(n)).replace("\n", "\r") for n in odd],
    [],
    1, "missing", 1,
)

# Each LEN reaches far ahead, so reading that far for every one would take too long.
starts = range(1_000_000, -1, -1)
for after_length in ["|SEQ=1|", "|", ""]:
    size = len(f"> LEN={0:09}{after_length}")
    check(
        f"a comment is full of false starts that end in {after_length!r}",
        ["# Thursday"]
        + [f"> LEN={n * size + len(after_length[1:]):09}{after_length}" for n in starts]
        + ["SUM=00000000|\n"],
        [],
        0, "missing", 0,
    )
