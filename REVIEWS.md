# Reviews

## 2027-01-07, at 08d55e4

I ran the built program on some 400 hand-written cases: spellings of Reply-To, From, Received and
the `From ` line, international domains against patterns, odd texts and options, and the gaps that
README.md and NOTES.md name. I also tried CR LF, cut-off and doubled mailboxes, a mailbox inside a
body, its own output as input, pipes, links and clashing file names. 150,000 messages with random
headers caused no panic and no reply with a second recipient. Fields with 300,000 parts took under a
second, and a million enquiries through a form took 7 s.

### Bugs
There are five, worst first. Each needs a malformed or unusual message. Unless it's shown, a message
starts with `From MAILER-DAEMON Tue Jan  5 09:00:00 2027`, and the command is:

    tmp/main in.mbox --address me@shop.example --text Away. --from 2027-01-04 --until 2027-01-15 \
      --out out.mbox --log log.tsv

**1. An address that isn't UTF-8 is answered at a made-up address, and different people become
one.** With `--use-reply-to`, take two messages from `forms@shop.example`. Their Reply-To fields are
`info@m\xFCller.example` and `info@m\xF6ller.example`, where `\xFC` and `\xF6` are the single bytes
for ü and ö in Latin-1. The Content-Type is missing, multipart or says UTF-8.
- Right: either each is answered at its own address, as it is with `charset=iso-8859-1`, or the
  Reply-To is unusable and From stands in (TICKET.md).
- Seen: the first reply's To is `info@m�ller.example`, with U+FFFD, which nobody wrote. The second
  customer is logged as `already answered at 2027-01-05T09:00:00Z`, which is false (rule 5).
  `--exclude @müller.example` doesn't stop the reply. Such addresses in From are changed and merged
  in the same way, without the option.

**2. A stray line that has a colon hides the sender before it, so my own mail, a robot's or a list's
is answered.** With `--use-reply-to`, and a space in the second line's name:

    From: me@shop.example
    X Mailer: Foo
    Reply-To: ann@home.example

- Right: it's skipped, as my own or as damaged (rules 2 and 13). It's skipped as damaged if the
  stray line has no colon, and as my own if From is `Me <me@shop.example>`.
- Seen: `ann@home.example` is answered. She also is if From is `noreply@x.example` or
  `dev-request@x.example` (rule 9).
- Without the option, `From: me@shop.example`, `X Copy: bob@y.example`, `Subject: s` sends a reply
  to Bob. `From: ann@x.example`, `Sender: me@shop.example`, `X Mailer: Foo`, `Subject: s` sends one
  to Ann.

**3. A bare address that runs into a named one is passed over, and the later one is answered.** With
`--use-reply-to`, take `From: forms@shop.example` and
`Reply-To: ann@home.example Bob <bob@y.example>`.
- Right: the reply goes to From. NOTES.md says that an address that "runs into the next with no
  comma between them" is unusable, and that "a later address never stands in for it". That's what
  happens for `Ann <ann@home.example> Bob <bob@y.example>`.
- Seen: `To: "ann@home.example Bob" <bob@y.example>`. Likewise, without the option,
  `From: me@shop.example Ann <ann@x.example>` is answered, where NOTES.md calls it damaged.
- The tests mean `me@example.org <ann@x.org>` to be a name and an address. If the owner wants that
  here too, it's NOTES.md that's wrong.

**4. A From that starts with a stray word is logged as having no address.** Take
`From: Lee, ann@x.example` or `From: Ann; Lee <ann@x.example>`.
- Right: `ann@x.example` is answered, as she is when the same value is in Reply-To, or at least the
  log says `damaged header`. NOTES.md says that a word with no `@` isn't the first address, and only
  skips mail that "has no address in From that's safe to write".
- Seen: it's skipped as `no address to reply to`, with `-` for its sender (rule 5).

**5. A `From ` line's time is lost if a tab comes before it.** Take a message with no Received
field, whose separator is `From ann@x.example`, a tab, and `Wed Jan  6 10:00:00 2027`.
- Right: it's answered at 2027-01-06T10:00:00Z. The sender is read from such a line, and its time
  isn't in any of the forms that NOTES.md lists as unread.
- Seen: it's skipped as `no receipt time`.

### For the owner to decide
I saw each of these. They're documented or may be wanted, but could hurt someone.
- **An excluded sender can still get a reply.** With `--use-reply-to --exclude pest@x.example`, mail
  from there is answered at `Reply-To: pest@y.example`. This is an open question in NOTES.md.
- **Many web forms get their customers no reply.** That's any form that sends from `noreply@`, or
  that has my address as its envelope sender.
- **A From that's encoded whole isn't screened.** `=?utf-8?B?TWUgPG1lQHNob3AuZXhhbXBsZT4=?=` decodes
  to `Me <me@shop.example>`. It's skipped as having no address, but with `--use-reply-to` it's
  answered at its Reply-To. So is `noreply@` that's written that way.
- **An unquoted name can be taken for the address.** `Ann @ Acme, Inc. <ann@home.example>`, in From
  or Reply-To, is answered at `Ann@Acme`.
- **The inside text can go to a domain that isn't mine.** `--inside @corp.example` covers
  `xn--orp-v76s.example`, a different name in DNS that decodes to `corp` with a full-width c.
  README.md only gives this limit for invisible characters. Registries shouldn't issue such a name.
- **Messages can go missing, or be made up, with no warning.** A separator such as `From root`, or
  one with a two-digit year, hides its message. A message that's pasted unquoted into a body is
  answered. Even the unquoted sentence `From 9:00 to 17:00 on 12 January 2027 we are closed.` adds a
  row to the log, and moves every later message's number on by one.
- **Some receipt times mislead.** If a fetching program adds a Received field after the range, mail
  that arrived in it isn't answered. `03:00:00 IST` is read as 03:00 UTC.
- **A file that ends just after `From: shop@x.example` is answered,** though a `Precedence: bulk`
  may have been cut off.
- **A printed row can differ from its reply's To** (rule 15). Besides the case in NOTES.md,
  `ann..lee@docomo.ne.jp` is printed so, and written as `"ann..lee"@docomo.ne.jp`. That's the same
  mailbox.

## 2027-01-07, at ad695f9

The code is as it was for the review above, so its five bugs are still open. This one looked mostly
at the options, the replies' contents, the log and interrupted runs. I ran the built program on some
550 hand-written cases: intervals, ranges, texts, IDs, References, subjects, charsets, zones, To and
spam fields, and mailboxes that were joined badly. I also renamed, emptied and added to the mailbox
during a run, took the output's name, limited the files' size, and sent signals during a save.

Python's mail parser read back 20,000 replies with random names, subjects and times from 1900 to
9999, and each had the right recipient, subject and date. None of 38 shapes of huge field or body
took over 2 s, and a 3 GB mailbox took 14 MB of memory. I saw no panic, and no file was overwritten.

### Bugs
There are five more, worst first. Each needs unusual input. The command and the separator are those
of the review above, unless they're shown.

**6. An option that isn't UTF-8 is accepted and garbled, so the text is wrong, or my own mail or an
excluded sender is answered.** Such bytes come from a Latin-1 terminal or script, or from
`--text "$(cat old.txt)"`. In bash, `$'\xFC'` is Latin-1's ü.
- Right: the run is refused with exit code 2, as it is when the same bytes are in `--text-file`
  ("it isn't UTF-8 text"). NOTES.md says that a pattern that no reply could go to is refused.
- Seen: each of these runs exits with 0 and no warning.
  - With `--text $'Zur\xFCck am 18.'`, the reply's body is `Zur=F4=8F=BB=BCck am 18.`, which has the
    private-use character U+10FEFC for the ü. `--outside-text` does the same.
  - With `--address $'me@m\xFCller.example'`, mail from `me@xn--mller-kva.example` or
    `me@müller.example` is answered (rule 2). The reply's From has U+10FEFC in its domain.
  - With `--exclude $'@m\xFCller.example'`, both of those senders are answered (rule 12).

**7. A reply can refer to an ID that its message doesn't have.** Take `From: ann@x.example` and
`Message-ID: <"order 17"@x.example>`, which is valid in RFC 5322's obsolete syntax.
- Right: In-Reply-To and References have that ID, or else they're left out, as NOTES.md says for a
  valid ID that isn't usable (rule 6).
- Seen: both have `<"order17"@x.example>`, a different ID. Likewise `<"a>b"@x.example>` becomes
  `<"a>`, and `<a@[b(c)]>` becomes `<a@[b]>`.

**8. A `From ` line's time is lost if any words follow it.** Take a message with no Received field,
whose separator is `From ann@x.example Wed Jan  6 10:00:00 2027 remote from gw`, as UUCP writes it.
- Right: it's answered at 2027-01-06T10:00:00Z. The time is in the usual form, and not in any that
  NOTES.md lists as unread.
- Seen: it's skipped as `no receipt time` (rule 5). So is one that ends in `2027 (x)`.

**9. A Received time is ignored if its zone has a long name.** Take the separator
`From - Mon Jan 18 09:00:00 2027`, and `Received: by mx; Wed, 6 Jan 2027 10:00:00 Europe/Berlin`.
- Right: it's answered on January 6. NOTES.md says that a time with a zone's name that's unknown is
  read as UTC, and it is with `XYZ` in that place.
- Seen: it's logged at 2027-01-18T09:00:00Z, as `after the date range`. So it is with
  `Eastern Standard Time` or `GMT+1`. If the owner is content with that, it's NOTES.md that's wrong.

**10. The log doesn't show a sender who can't be written to.** Take `From: john%dept@x.example`,
which is a valid address, and `Precedence: bulk`.
- Right: the sender column has that address. NOTES.md says that it shows the first address in From.
- Seen: it has `-`, as if there were no From. It also does for `root`, `a!b@x.example` and
  `ann@x.example.`, which are logged as `no address to reply to`, so nothing says whose mail it was.

### For the owner to decide
I saw each of these. They may be wanted, but could hurt someone.
- **One subject can hide rows from a program that reads the log as a table.** After a subject that
  starts with an unclosed quote, such as `"Best sale ever`, Python's `csv` reader took all the later
  rows for part of that cell. A subject such as `=HYPERLINK("http://x")` is also written as it is,
  and a spreadsheet may run it. I had no spreadsheet to try.
- **A message that's appended after a cut-off one is lost with no warning.** If the first ends at
  `Subject: Winter sa`, with no line ending, the two are read as one. The first sender is answered,
  with the second's Message-ID in In-Reply-To, and the second is neither answered nor logged. A
  message is also lost after a cut-off body, or if NUL bytes or a byte-order mark come before its
  separator. README.md's two limits don't include these.
- **A second `--from`, `--until` or `--text` silently replaces the first.** Someone who gives two
  holidays, as they would two addresses, gets only the last.
- **Ctrl-C during the save leaves a hidden, half-written copy of the replies,** beside the log. It's
  named like `.out.mbox.af63e24c8601f6be.saving~`, and is private. It stays until a run saves to the
  same name. NOTES.md only mentions the log, and README.md says that no file is left half written.
- **A robot is answered if a server has tagged its envelope address.** Mail from `news@x.example` is
  skipped with `Return-Path: <noreply@x.example>`, but answered with
  `<prvs=123abc=noreply@x.example>` (BATV) or `<SRS0=HHH=TT=x.example=noreply@fwd.example>` (SRS).
- **`weiß@x.example` and `weiss@x.example` are one person.** The second is logged as already
  answered, and `--inside weiss@x.example` gives the first the inside text.
- **A subject can be garbled.** An unencoded Windows-1251 `Привет` on a multipart message is printed
  as `Ïðèâåò`, though its text part names the charset. A right-to-left mark in a Hebrew subject is
  printed as U+FFFD.
