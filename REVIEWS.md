# Reviews

## 2027-01-07, at 08d55e4

I ran the built program on some 400 hand-written cases: spellings of Reply-To, From, Received and
the `From ` line, international domains against patterns, odd texts and options, and the gaps that
README.md and NOTES.md name. I also tried CR LF, cut-off and doubled mailboxes, a mailbox inside a
body, its own output as input, pipes, links and clashing file names. 150,000 messages with random
headers caused no panic and no reply with a second recipient. Fields with 300,000 parts took under a
second, and a million enquiries through a form took 7 s.

### Bugs
There are five, worst first. Each needs a malformed or unusual message. Unless it's shown, a message
starts with `From MAILER-DAEMON Tue Jan  5 09:00:00 2027`, and the command is:

    tmp/main in.mbox --address me@shop.example --text Away. --from 2027-01-04 --until 2027-01-15 \
      --out out.mbox --log log.tsv

**1. An address that isn't UTF-8 is answered at a made-up address, and different people become
one.** With `--use-reply-to`, take two messages from `forms@shop.example`. Their Reply-To fields are
`info@m\xFCller.example` and `info@m\xF6ller.example`, where `\xFC` and `\xF6` are the single bytes
for ü and ö in Latin-1. The Content-Type is missing, multipart or says UTF-8.
- Right: either each is answered at its own address, as it is with `charset=iso-8859-1`, or the
  Reply-To is unusable and From stands in (TICKET.md).
- Seen: the first reply's To is `info@m�ller.example`, with U+FFFD, which nobody wrote. The second
  customer is logged as `already answered at 2027-01-05T09:00:00Z`, which is false (rule 5).
  `--exclude @müller.example` doesn't stop the reply. Such addresses in From are changed and merged
  in the same way, without the option.

**2. A stray line that has a colon hides the sender before it, so my own mail, a robot's or a list's
is answered.** With `--use-reply-to`, and a space in the second line's name:

    From: me@shop.example
    X Mailer: Foo
    Reply-To: ann@home.example

- Right: it's skipped, as my own or as damaged (rules 2 and 13). It's skipped as damaged if the
  stray line has no colon, and as my own if From is `Me <me@shop.example>`.
- Seen: `ann@home.example` is answered. She also is if From is `noreply@x.example` or
  `dev-request@x.example` (rule 9).
- Without the option, `From: me@shop.example`, `X Copy: bob@y.example`, `Subject: s` sends a reply
  to Bob. `From: ann@x.example`, `Sender: me@shop.example`, `X Mailer: Foo`, `Subject: s` sends one
  to Ann.

**3. A bare address that runs into a named one is passed over, and the later one is answered.** With
`--use-reply-to`, take `From: forms@shop.example` and
`Reply-To: ann@home.example Bob <bob@y.example>`.
- Right: the reply goes to From. NOTES.md says that an address that "runs into the next with no
  comma between them" is unusable, and that "a later address never stands in for it". That's what
  happens for `Ann <ann@home.example> Bob <bob@y.example>`.
- Seen: `To: "ann@home.example Bob" <bob@y.example>`. Likewise, without the option,
  `From: me@shop.example Ann <ann@x.example>` is answered, where NOTES.md calls it damaged.
- The tests mean `me@example.org <ann@x.org>` to be a name and an address. If the owner wants that
  here too, it's NOTES.md that's wrong.

**4. A From that starts with a stray word is logged as having no address.** Take
`From: Lee, ann@x.example` or `From: Ann; Lee <ann@x.example>`.
- Right: `ann@x.example` is answered, as she is when the same value is in Reply-To, or at least the
  log says `damaged header`. NOTES.md says that a word with no `@` isn't the first address, and only
  skips mail that "has no address in From that's safe to write".
- Seen: it's skipped as `no address to reply to`, with `-` for its sender (rule 5).

**5. A `From ` line's time is lost if a tab comes before it.** Take a message with no Received
field, whose separator is `From ann@x.example`, a tab, and `Wed Jan  6 10:00:00 2027`.
- Right: it's answered at 2027-01-06T10:00:00Z. The sender is read from such a line, and its time
  isn't in any of the forms that NOTES.md lists as unread.
- Seen: it's skipped as `no receipt time`.

### For the owner to decide
I saw each of these. They're documented or may be wanted, but could hurt someone.
- **An excluded sender can still get a reply.** With `--use-reply-to --exclude pest@x.example`, mail
  from there is answered at `Reply-To: pest@y.example`. This is an open question in NOTES.md.
- **Many web forms get their customers no reply.** That's any form that sends from `noreply@`, or
  that has my address as its envelope sender.
- **A From that's encoded whole isn't screened.** `=?utf-8?B?TWUgPG1lQHNob3AuZXhhbXBsZT4=?=` decodes
  to `Me <me@shop.example>`. It's skipped as having no address, but with `--use-reply-to` it's
  answered at its Reply-To. So is `noreply@` that's written that way.
- **An unquoted name can be taken for the address.** `Ann @ Acme, Inc. <ann@home.example>`, in From
  or Reply-To, is answered at `Ann@Acme`.
- **The inside text can go to a domain that isn't mine.** `--inside @corp.example` covers
  `xn--orp-v76s.example`, a different name in DNS that decodes to `corp` with a full-width c.
  README.md only gives this limit for invisible characters. Registries shouldn't issue such a name.
- **Messages can go missing, or be made up, with no warning.** A separator such as `From root`, or
  one with a two-digit year, hides its message. A message that's pasted unquoted into a body is
  answered. Even the unquoted sentence `From 9:00 to 17:00 on 12 January 2027 we are closed.` adds a
  row to the log, and moves every later message's number on by one.
- **Some receipt times mislead.** If a fetching program adds a Received field after the range, mail
  that arrived in it isn't answered. `03:00:00 IST` is read as 03:00 UTC.
- **A file that ends just after `From: shop@x.example` is answered,** though a `Precedence: bulk`
  may have been cut off.
- **A printed row can differ from its reply's To** (rule 15). Besides the case in NOTES.md,
  `ann..lee@docomo.ne.jp` is printed so, and written as `"ann..lee"@docomo.ne.jp`. That's the same
  mailbox.
