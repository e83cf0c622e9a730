#!/bin/sh
# Tests the output and exit codes of the built program, $PROGRAM. It runs in an empty folder.
set -eu

# Runs a command, saves what it prints in the files out and err, and checks its exit code.
expect_exit() {
  expected_code=$1
  shift
  code=0
  "$@" > out 2> err || code=$?
  if [ "$code" != "$expected_code" ]; then
    echo "$*: expected exit code $expected_code, but got $code: $(cat err)"
    exit 1
  fi
}

expect_text() {
  grep -qF -- "$2" "$1" || { echo "expected '$2' in $1, but got: $(cat "$1")"; exit 1; }
}

echo '> LEN=21|SEQ=2|TYPE=HEARTBEAT|SUM=00000000|' > damaged
expect_exit 1 "$PROGRAM" damaged
expect_text out 'line 1: damaged message: SUM is 00000000'

ln -s damaged link
expect_exit 2 "$PROGRAM" damaged --out link
expect_text err '--out is the journal'
expect_text damaged HEARTBEAT

cat damaged | expect_exit 1 "$PROGRAM" /dev/stdin
expect_text out 'line 1: damaged message'

ln damaged hard-link
expect_exit 2 "$PROGRAM" damaged --out hard-link
expect_text err '--out is the journal'

echo '> LEN=21|SEQ=2|TYPE=HEARTBEAT|SUM=9f507da8|' > piped
cat piped | expect_exit 2 "$PROGRAM" /dev/stdin --out piped
expect_text err '--out holds a journal or a new filing'
expect_text piped HEARTBEAT

gzip -c piped > piped.gz
zcat piped.gz | expect_exit 2 "$PROGRAM" /dev/stdin --out piped.gz
zcat piped.gz | cmp - piped

iconv -f UTF-8 -t UTF-16 piped > wide
iconv -f UTF-16 -t UTF-8 wide | expect_exit 2 "$PROGRAM" /dev/stdin --out wide
iconv -f UTF-16 -t UTF-8 wide | cmp - piped

# Looking at what --out holds mustn't read from a stream.
expect_exit 1 "$PROGRAM" piped --out /dev/stdout
expect_text out 'warehouse has reached 2'
"$PROGRAM" piped --out /dev/stdout | grep -F 'warehouse has reached 2' > /dev/null

# A stream that's added to a log replaces nothing.
echo '< LEN=21|SEQ=2|TYPE=HEARTBEAT|SUM=9f507da8|' > gap
for stream in /dev/stdout /dev/fd/1 /dev/stderr /dev/fd/2; do
  echo notes > log
  "$PROGRAM" gap --out "$stream" >> log 2>&1
  expect_text log notes
  grep -q '^> .*TYPE=RESEND' log
done

expect_exit 2 "$PROGRAM" damaged --confirmed hard-link
expect_text err '--confirmed is the journal'

echo GB-1 > customs
ln -s customs customs-link
expect_exit 2 "$PROGRAM" piped --confirmed customs-link --out customs
expect_text err '--out is the --confirmed list'
expect_text customs GB-1

cat > skipped <<'END'
> LEN=32|SEQ=1|TYPE=DECLARATION|REF=GB-1|SUM=30baa6e8|
> LEN=30|SEQ=1|DUP=Y|TYPE=GAPFILL|TO=1|SUM=ac9b6302|
END
cat customs | expect_exit 1 "$PROGRAM" skipped --confirmed /dev/stdin
expect_text out 'confirmed     GB-1 '

echo GB-2 > more-customs
expect_exit 1 "$PROGRAM" skipped --confirmed customs --confirmed more-customs
expect_text out 'confirmed     GB-1 '

mkfifo pipe
timeout 60 sh -c 'cat customs > pipe' &
expect_exit 1 timeout 60 "$PROGRAM" skipped --confirmed pipe --confirmed pipe
expect_text out 'confirmed     GB-1 '

# Both can't be read from one pipe.
cat skipped | expect_exit 2 "$PROGRAM" /dev/stdin --confirmed /dev/stdin

expect_exit 2 "$PROGRAM" missing
expect_text err 'no such file or folder'

expect_exit 0 "$PROGRAM" --help
expect_text out usage
