# Vacation reply simulator

This command shows whom an away message would answer, before you turn it on. You give it a mailbox
in the mbox format, your address, the away message and the days that you're away. It goes through
the mail in the order that it arrived, writes the replies that it would have sent into a new mbox,
and logs each message that it skipped and why. It sends nothing, and never changes your mailbox.

It doesn't answer mailing lists, bulk mail, robots or your own mail. It answers each address at most
once in a repeat interval, which is a week unless you choose another.

## Running it

From the top of this project, build the command and run it on the example mailbox:

    stet build -o tmp/vacation
    tmp/vacation examples/inbox.mbox --address me@example.org --text "I'm back on January 18." \
      --from 2027-01-04 --until 2027-01-15 --out tmp/replies.mbox --log tmp/skipped.tsv

It prints a row for each message that it answered, and then the totals. A row gives the message's
position in the mailbox, when it was received, the address that the reply goes to, and the subject.

    3	2027-01-04T10:00:00Z	ann@example.com	Lunch?
    8	2027-01-11T10:00:00Z	ann@example.com	Next week, then
    8 messages: 2 answered, 6 skipped

The two replies are now in tmp/replies.mbox, which a mail reader can open. The other six messages
are in the log, tmp/skipped.tsv. It's a table with tabs between its columns, and has rows such as
these:

    message	received	sender	reason	subject
    5	2027-01-05T06:00:00Z	offers@shop.example	bulk mail (Precedence: bulk)	Winter sale
    2	2027-01-06T08:00:00Z	Ann@Example.com	already answered at 2027-01-04T10:00:00Z	Re: Lunch?

The command never replaces a file, so remove those two before you run it again. Only you can read or
write them. It exits with 2 for a wrong option or input that can't be read, and with 3 if it can't
write its output.

## Options

Every run needs a mailbox, `--address`, an away message, `--from`, `--until`, `--out` and `--log`.

| Option | Meaning |
|-|-|
| `--address` | This is your address. Repeat it for each alias. Replies come from the first. |
| `--text` or `--text-file` | This is the away message, or a UTF-8 file that holds it. |
| `--from`, `--until` | These are the ends of the date range, which includes both. Each is a day in UTC, or an exact time such as `2027-01-15T17:00:00+01:00`. |
| `--out`, `--log` | These name the new files for the replies and the log. |
| `--interval` | This is the least time between replies to one address, such as `12h`. It's `7d` by default. |
| `--inside` | Only those who match this pattern get the away message, and everyone else is an outsider. It can be repeated. |
| `--outside-text` or `--outside-text-file` | This is the message for outsiders, or a UTF-8 file that holds it. It needs `--inside`. Without it, outsiders are skipped. |
| `--exclude` | Those who match this pattern are never answered, even if they're insiders. It can be repeated. |
| `--only-to-me` | Mail is only answered if it has one of your addresses in To, Cc, Bcc or their Resent- forms. |
| `--skip-spam` | Mail is skipped if it has an X-Spam-Flag, X-Spam-Status or X-Spam field whose first word is `yes`. |
| `--use-reply-to` | Each reply goes to the first address in Reply-To, in place of the first in From. |

A text, an address or a pattern that isn't UTF-8 is refused. A file's name may have any bytes.

### Choosing whom to answer

This run gives colleagues a phone number, and tells everyone else less:

    tmp/vacation examples/work.mbox --address me@corp.example --from 2027-01-04 --until 2027-01-15 \
      --inside @corp.example --text "Back on the 18th. My mobile is 555-0100." \
      --outside-text "I'm away." --exclude @vendor.example --only-to-me --skip-spam \
      --out tmp/work-replies.mbox --log tmp/work-skipped.tsv

With `--inside`, each row says which text was used:

    2	2027-01-05T14:00:00Z	pat@big.example	Order	outside
    3	2027-01-06T09:00:00Z	hr@corp.example	Your contract	inside
    5 messages: 2 answered (1 inside, 1 outside), 3 skipped

The log gives the other three as `not addressed to you`, `excluded sender (@vendor.example)` and
`marked as spam`. Skipped mail doesn't use up its sender's interval, so HR's letter is answered the
day after their circular.

A pattern is an address, or `@` and a domain. `@corp.example` covers that domain and those under it,
such as `eu.corp.example`, but not `notcorp.example`. `ann@x.org` covers `ANN@X.org`, but not
`ann+news@x.org`. There are no wildcards, and a `*` is refused. `--inside` is matched only against
the address that the reply would go to, so someone who forges a colleague's address doesn't get the
inside text.

### Answering Reply-To

A web form sends every enquiry from one address, with the customer in Reply-To. This run answers the
customers:

    tmp/vacation examples/shop.mbox --address me@shop.example --text "Back on the 18th." \
      --from 2027-01-04 --until 2027-01-15 --use-reply-to \
      --out tmp/shop-replies.mbox --log tmp/shop-skipped.tsv

It prints the customers' addresses:

    1	2027-01-05T09:00:00Z	cho@z.example	Opening hours
    2	2027-01-05T10:00:00Z	dan@w.example	Delivery
    3 messages: 2 answered, 1 skipped

A reply goes to the first address in the first Reply-To field, with that address's own display name.
A member of a group counts. The interval and `--inside` go by that address, so a customer is an
outsider even if the form is in your domain. The log's sender column still goes by From: it gives
Cho's second enquiry as from `forms@shop.example`, and already answered.

`--exclude` looks at both that address and the first in From, so an excluded sender can't get a
reply by naming another. Excluding a web form, or its domain, therefore excludes all its enquiries.
The log gives the first pattern that covers either address.

If there's no Reply-To, or its first address is unreadable, yours, a robot's or a list's, the reply
goes to From. A message with no From is answered if its Reply-To is usable.

## How it reads the mailbox

Each message in an mbox starts with a separator, which is a line that begins with `From `. Such a
line counts as one if the rest has a time and a year, is just an address, is empty or starts with a
dash. Content-Length is ignored, since a sender could use it to hide the messages after theirs.

A message's receipt time is the time in its topmost Received field. The time on its `From ` line is
used only if that field is missing or has no readable time from 1900 to 9999. Lower Received fields
and Date are never used. The order, the range, the interval, the log and the replies' dates all go
by this one time.

If a message's header is so damaged that its sender is in doubt, the message is skipped and logged.
NOTES.md has the exact rules for that, and for recognizing lists, bulk mail and robots.

## What's proved

Stet's compiler proves the rules below for every input. The proofs begin at the messages, fields and
addresses that Stet's mail libraries find, and end at the bytes that are saved. They rely on those
libraries' own claims. Two jobs that all the rules depend on are only tested:
- Reading the mail is only tested: where each message starts, who sent it, and what times it gives.
  A malformed header can hide or change an address, and the rules hold only for what was read.
  [Limits](#limits) gives the known cases.
- Deciding that two spellings are the same address, or the same domain, is only tested.

### Who is answered

These rules hold whichever options are given.
- List, bulk and automatic mail is never answered. That's proved for a List-Id, a Precedence whose
  first word is `bulk`, `junk` or `list`, and an Auto-Submitted that's empty or whose first word
  isn't `no`, in any letter case.
- The other fields that NOTES.md names stop a reply too, and no message is logged as such mail
  without a mark of it. It's only tested that the program recognizes a list's or a robot's address,
  an empty Return-Path, a delivery report, or a word that comes after another word or a comment.
- A message is never answered if one of your addresses was read from its From, Sender, Return-Path
  or `From ` line. No reply goes to one of your addresses.
- Two replies to one address are always at least the interval apart.
- Only mail that was received in the range is answered, and the range covers all of its first and
  last days.
- If a time was read from the Received field, it's the receipt time, whatever the `From ` line says.
  Otherwise the `From ` line's time is used. Only times in the years 1900 to 9999 count.
- A reply goes to the first address that was read from From. With `--use-reply-to`, it goes instead
  to the first that was read from the first Reply-To field, with that address's name, if it's usable
  and isn't yours. Deciding whether either address is usable is only tested.
- No reply goes to an address that has U+FFFD, or a character that its printed row couldn't show.
- No reply goes to an address that an `--exclude` pattern covers. Nor is mail answered if one
  covers the first address that was read from its From.
- With `--inside`, someone is an insider exactly if one of its patterns covers the address that
  their reply would go to. An outsider is only answered if there's an outside text.
- With `--skip-spam`, a message is never answered if one of the three spam fields is `yes`, or
  begins with `yes` and a space, a comma or a semicolon, in any letter case. Other ways to write it,
  and that nothing else counts as spam, are only tested.
- With `--only-to-me`, mail that's judged not to be addressed to you is never answered. That
  judgment is only tested.
- A message is only skipped for a reason that's true of what was read from it. So "already answered"
  means that a reply did go to the same address less than the interval before. An excluded sender is
  logged with the first pattern that covers either of those two addresses.

### What's saved and printed
- The mailbox is read to its end, with Content-Length ignored. Each message that's found is numbered
  by its position, and is either answered or skipped. That's decided in order of receipt, and ties
  keep the mbox's order.
- A run that succeeds has saved the log and then the mbox. The mbox has one reply for each answered
  message, and the log has its headings and one line for each skipped one, both in that order.
- A line of the log starts with its message's number and has five columns, whatever the sender
  wrote. The words in the other four are only tested.
- Each reply is composed with just one recipient, and the inside or outside text as fits them. It's
  given `Auto-Submitted: auto-replied`, and its message's position, receipt time and ID, if there's
  a usable one. That a mail reader gets the same back from the file is only tested.
- An outsider's reply is the same, byte for byte, whatever the inside text says. Its text comes from
  the outside options alone.
- The summary has one row for each reply, in order, whose third column is made from that reply's
  recipient. That it's printed, and shows the same address as the reply's To, is only tested. To may
  add quotes, as in `"ann..lee"@x.org`.
- The command only makes new files, and only removes one that it made in the same run. It asks for
  each to be private. The permissions that it gets are only tested.

## What's only tested

Besides the jobs that are named above, tests check these things, and no proof does:
- The options, the patterns and the text files are read correctly, and refused if they aren't UTF-8.
- A message's subject is found, and each address and ID in a reply is as its message wrote it.
- A domain is cut at the right dots, to see whether it's under a pattern's.
- A damaged header is recognized, including an address that a stray line hides or that runs into the
  next. Mail is only called your own if it has your address.
- The log gives the right reason when several apply, and the printed totals and other columns are
  right.
- The replies and logged reasons of whole runs match a slow model of the spec.
- Failed and simultaneous runs, and damaged and very large mailboxes, do no harm. A simulation tries
  kills, power cuts and disk errors. It checks that the files that you named are whole or absent,
  that the mbox is never left without its log, and that no file is open to other users.

One rule is checked on every run: a header has to be able to hold each name, subject and ID that a
reply takes from its message. If one couldn't, the run would panic before it saved anything. No test
has found one that can't.

To check all of this, run `stet prove --thorough` and `stet test --thorough --scripts`.

## Limits

### Finding the messages
- A separator such as `From root`, or one with a two-digit year, hides its message. It's read as
  more of the body before it, and is neither answered nor logged.
- An unquoted separator that's pasted into a body makes an extra message, which is answered or
  logged by its own header. Mutt and Dovecot leave such lines unquoted. Even the sentence
  `From 9:00 to 17:00 on 12 January 2027 we are closed.` counts, and moves each later message's
  number on by one.
- A message is lost with no warning if it was appended to one that's cut off in the middle of a
  line, or if NUL bytes or a byte-order mark come before its separator. If the cut is in a header,
  the first message's reply may cite the second's Message-ID.
- A file that ends just after a whole field can't be told from one whose last message has no body.
  That message may be answered, though a `Precedence: bulk` was cut off.

### Receipt times
- If the program that fetches your mail adds a Received field of its own, the download counts as
  receipt.
- A Received time with no zone, or with an abbreviation that's unknown or ambiguous, such as IST, is
  read as UTC.
- A Received time isn't read at all if its zone has a long name, such as `Europe/Berlin`,
  `Eastern Standard Time` or `GMT+1`. The `From ` line's time is used in its place.
- A `From ` line's time isn't read if it has a zone's name such as PST, has no seconds, or is in
  ISO's or a Date field's form. Nor is it read if a tab comes before it, or if words such as
  `remote from gw` follow it. With no Received time either, the message is skipped.

### Addresses
- Blanks may stand beside an `@`, so the unquoted name in `Ann @ Acme, Inc. <ann@x.org>` is taken
  for an address, and the reply goes to `Ann@Acme`.
- A From that starts with a stray word, such as `Lee, ann@x.org` or `Ann; Lee <ann@x.org>`, isn't
  answered, and is logged as `no address to reply to`. The same value is usable in Reply-To.
- A From that's encoded whole, as in `=?utf-8?B?…?=`, isn't screened. It's skipped as having no
  address, but with `--use-reply-to` it's answered at its Reply-To, even if it decodes to your
  address, a robot's or an excluded one.
- Mail from you, a robot or a list is never answered, even with `--use-reply-to`. So a web form gets
  its customers no reply if it sends from `noreply@`, or has your address as its envelope sender.
- A robot isn't known by an envelope address that a server has tagged, as BATV does in
  `prvs=123abc=noreply@x.org`, and as SRS does. Its mail is answered unless it has another mark.
- Some addresses that can have different owners count as one, for the interval and for patterns, so
  the inside text can reach someone whom you didn't name. That's so for `weiß@` and `weiss@`, and
  for domains that differ only in invisible characters, such as a Persian joiner. It's also so for
  `corp.example` and `xn--orp-v76s.example`, which decodes to it with a full-width c.
- For `--only-to-me`, what follows a quote or a comment that's never closed is read as if the field
  had neither. A display name there can be taken for an address, or a comment can hide one.

### What's printed and logged
- The log's sender column shows `-` for a sender who can't be written to, such as `root`,
  `john%dept@x.org`, `a!b@x.org` or `ann@x.org.`, as it does if there's no From.
- The log's cells aren't quoted. A CSV reader may take the rows after a subject's unclosed `"` for
  more of that cell, and a spreadsheet may run a subject that starts with `=`.
- A subject that isn't encoded can be garbled if only a part of the message names its charset. A
  right-to-left mark in a subject is shown as U+FFFD.

### Running it
- An option that can't be repeated, such as `--from`, `--until` or `--text`, takes its last value
  with no warning. So a run covers just one holiday.
- Ctrl-C or a kill during the save can leave a hidden, half-written file, with a name such as
  `.replies.mbox.af63e24c8601f6be.saving~`. It's private, and stays until a run saves to the same
  name.
- Keeping the files private takes a disk that keeps permissions. On FAT and many SMB mounts they get
  the mount's, and the command warns if others can read them. If you redirect what it prints to a
  file, your shell sets that file's permissions.
- A million messages take 6 to 17 seconds and 700 MB to 1.1 GB of memory, depending on their
  headers, the options and how many are answered.
