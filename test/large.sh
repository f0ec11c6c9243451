#!/bin/sh
# Replays 200,000 messages, newest first, and then messages with a huge body and huge headers.
set -e

simulate() {
  name=$1
  shift
  "$PROGRAM" /dev/stdin --address me@example.org --text Away. --from 2027-01-01 --until 2027-01-31 \
    --out "$name.mbox" --log "$name.tsv" "$@" | tail -n 1
}

# Each sender writes on January 13, 9, 5 and 1, and so is answered on January 1 and 9.
totals=$(awk 'BEGIN {
  split("Wed Sat Tue Fri", weekdays)
  for (round = 1; round <= 4; round++) for (sender = 0; sender < 50000; sender++) {
    printf "From - %s Jan %2d 10:00:00 2027\n", weekdays[round], 17 - 4 * round
    printf "From: user%d@example.com\nMessage-ID: <%d.%d@example.com>\n\nHello.\n\n", sender, round, sender
  }
}' | simulate many)
test "$totals" = '200,000 messages: 100,000 answered, 100,000 skipped'
test "$(grep -c '^Date: Sat, 09 Jan 2027' many.mbox)" = 50000
test "$(grep -c 'already answered' many.tsv)" = 100000

totals=$({
  printf 'From - Mon Jan  4 10:00:00 2027\nFrom: ann@example.com\n\n'
  yes 'A line of a very large attachment.' | head -c 300000000
} | simulate big)
test "$totals" = '1 message: 1 answered, 0 skipped'

# This takes minutes if each address is compared with those before it.
totals=$(awk 'BEGIN {
  printf "From - Mon Jan  4 10:00:00 2027\nFrom: ann@example.com"
  for (author = 0; author < 500000; author++) printf ",\n user%d@example.com", author
  printf ", me@example.org\n\n"
}' | simulate wide)
test "$totals" = '1 message: 0 answered, 1 skipped'

# The Received time has a million digits, and the robot's name a million words.
totals=$(awk 'BEGIN {
  printf "From -\nFrom: ann@example.com\nReceived: by mx; 4 Jan 2027 10:00:00."
  for (digit = 0; digit < 1000000; digit++) printf "9"
  printf " +0000;\nSender: "
  for (word = 0; word < 1000000; word++) printf "reply."
  printf "no.reply@example.com\n\n"
}' | simulate long)
test "$totals" = '1 message: 0 answered, 1 skipped'
grep -q '2027-01-04T10:00:00Z.ann@example.com.automatic mail' long.tsv

# All the choices are on, with 1,000 patterns. The first message has half a million unreadable
# recipients before me, and the second a spam field of a million words.
excluded=$(awk 'BEGIN { for (n = 0; n < 1000; n++) printf "--exclude @d%d.example ", n }')
echo 'Out.' > outside.txt
totals=$(awk 'BEGIN {
  start = "From - Mon Jan  4 10:00:00 2027\nFrom:"
  printf "%s ann@example.com\nTo: ", start
  for (other = 0; other < 500000; other++) printf "<user%d@example.com,\n ", other
  printf "me@example.org\n\n%s bob@example.com\nX-Spam: Yes", start
  for (word = 0; word < 1000000; word++) printf ", no"
  printf "\n\n"
  for (sender = 0; sender < 100000; sender++) {
    printf "%s user%d@mail.d%d.example\nTo: me@example.org\n\n", start, sender, sender % 2000
  }
}' | simulate chosen $excluded --inside @d1999.example --outside-text-file outside.txt \
  --only-to-me --skip-spam)
test "$totals" = '100,002 messages: 50,001 answered (50 inside, 49,951 outside), 50,001 skipped'
test "$(grep -c '^Away\.$' chosen.mbox)" = 50
test "$(grep -c 'excluded sender' chosen.tsv)" = 50000

# The first Reply-To has half a million words before its address, and as many addresses after it.
# Then a form passes on two enquiries from each of 50,000 customers.
totals=$(awk 'BEGIN {
  start = "From - Mon Jan  4 10:00:00 2027\nFrom: forms@shop.example\nReply-To:"
  printf "%s ", start
  for (word = 0; word < 500000; word++) printf "nobody,\n "
  printf "ann@example.com"
  for (other = 0; other < 500000; other++) printf ",\n <user%d@example.com", other
  printf "\n\n"
  for (enquiry = 0; enquiry < 100000; enquiry++) {
    printf "%s user%d@example.com\n\n", start, enquiry % 50000
  }
}' | simulate form --use-reply-to)
test "$totals" = '100,001 messages: 50,001 answered, 50,000 skipped'
test "$(grep -c '^To: ann@example.com$' form.mbox)" = 1
test "$(grep -c 'forms@shop.example.already answered' form.tsv)" = 50000

# The first message has 200,000 Sender fields with a stray line each, and the second a name of a
# million words after an address. The third has 300,000 IDs that are never closed, and the fourth as
# many that can't be cited.
totals=$(awk 'BEGIN {
  start = "From - Mon Jan  4 10:00:00 2027\nFrom:"
  printf "%s ann@example.com\n", start
  for (user = 0; user < 200000; user++) printf "Sender: user%d@example.com\n<x@example.com>\n", user
  printf "Subject: Hi\n\nHello.\n\n%s bob@example.com", start
  for (word = 0; word < 1000000; word++) printf " (a) b"
  printf " <x@example.com>\n\n%s cho@example.com\nMessage-ID: <1@x>\nReferences:", start
  for (id = 0; id < 300000; id++) printf "<a@[\"b>\"c"
  printf " <2@x>\n\n%s dan@example.com\nMessage-ID: <3@x>\nReferences:", start
  for (id = 0; id < 300000; id++) printf " <a %d@x>\n", id
  printf "<4@x>\nSubject: Hi\n\nHello.\n"
}' | simulate malformed --use-reply-to)
test "$totals" = '4 messages: 2 answered, 2 skipped'
grep -q 'damaged header (Sender: user0@example.com <x@example.com>)' malformed.tsv
grep -q 'damaged header (From: bob@example.com (a) b' malformed.tsv
grep -qx 'References: <2@x> <1@x>' malformed.mbox
grep -qx 'References: <4@x> <3@x>' malformed.mbox
