#!/bin/sh
# Tests the output and exit codes of the built program, $PROGRAM. It runs in an empty folder.
set -e
set -u

# Runs a command, saves what it prints in the files out and err, and checks its exit code.
expect_exit() {
  expected_code=$1
  shift
  code=0
  "$@" > out 2> err || code=$?
  if [ "$code" != "$expected_code" ]; then
    echo "$*: expected exit code $expected_code, but got $code: $(cat err)"
    exit 1
  fi
}

expect_text() {
  grep -qF -- "$2" "$1" || { echo "expected '$2' in $1, but got: $(cat "$1")"; exit 1; }
}

simulate() {
  "$PROGRAM" "$1" --address me@example.org --text Away. --from 2027-01-04 --until 2027-01-15 \
    --out replies.mbox --log skipped.tsv
}

cat > inbox.mbox <<'END'
From ann@example.com Mon Jan  4 10:00:00 2027
From: ann@example.com
Message-ID: <1@example.com>

From shop@example.com Mon Jan  4 11:00:00 2027
From: shop@example.com
Precedence: bulk
END

expect_exit 2 simulate missing
expect_text err 'no such file or folder'

expect_exit 0 simulate inbox.mbox
expect_text out '2 messages: 1 answered, 1 skipped'
expect_text replies.mbox 'In-Reply-To: <1@example.com>'
expect_text skipped.tsv 'bulk mail (Precedence: bulk)'

expect_exit 3 simulate inbox.mbox
expect_text err 'replies.mbox'

# A link isn't written through, whether it leads to the mailbox or to nothing.
cp inbox.mbox original.mbox
for target in inbox.mbox nowhere; do
  rm -f replies.mbox skipped.tsv
  ln -s "$target" replies.mbox
  expect_exit 3 simulate inbox.mbox
  test "$(readlink replies.mbox)" = "$target"
  test ! -e nowhere
  test ! -e skipped.tsv
  cmp inbox.mbox original.mbox
done

# If only the summary is lost, both files are kept.
rm replies.mbox
simulate_with_full_stdout() { simulate inbox.mbox > /dev/full; }
if [ -w /dev/full ]; then
  expect_exit 3 simulate_with_full_stdout
  expect_text err 'both files were saved'
  expect_text replies.mbox 'In-Reply-To: <1@example.com>'
  expect_text skipped.tsv 'bulk mail (Precedence: bulk)'
fi

# Both files are private, even if the umask would let anybody in.
rm -f replies.mbox skipped.tsv
umask 000
expect_exit 0 simulate inbox.mbox
for file in replies.mbox skipped.tsv; do
  test "$(ls -l "$file" | cut -c 1-10)" = -rw------- || { echo "$file isn't private"; exit 1; }
done

# An option with Latin-1's ü is refused, but a file's name may have it.
rm replies.mbox skipped.tsv
latin1=$(printf '\374')
expect_refused() {
  expect_exit 2 "$PROGRAM" inbox.mbox --address me@example.org --text Away. --inside @example.org \
    --from 2027-01-04 --until 2027-01-15 --out replies.mbox --log skipped.tsv "$1" "$2"
  expect_text err "$1"
  test ! -e replies.mbox
  test ! -e skipped.tsv
}

expect_refused --text "Zur${latin1}ck am 18."
expect_refused --outside-text "Zur${latin1}ck am 18."
expect_refused --address "me@m${latin1}ller.example"
expect_refused --exclude "@m${latin1}ller.example"
expect_refused --inside "@m${latin1}ller.example"

cp inbox.mbox "in$latin1"
echo Away. > "text$latin1"
expect_exit 0 "$PROGRAM" "in$latin1" --address me@example.org --text-file "text$latin1" \
  --from 2027-01-04 --until 2027-01-15 --out "out$latin1" --log "log$latin1"
expect_text "out$latin1" Away.
expect_text "log$latin1" 'bulk mail'

expect_exit 0 "$PROGRAM" --help
expect_text out usage
