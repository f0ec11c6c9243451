# Notes

## Rules that must always hold
1. Mail from a list, a robot or me, bulk mail and auto-submitted mail are never answered. Nor is
   mail whose first address in From is excluded. No option, stray line or Reply-To changes that.
2. No reply goes to my own address, an excluded one, a robot's or a list's.
3. Nobody gets two replies within the repeat interval, counted from their previous reply. Mail
   that's skipped never uses up anyone's interval.
4. Only mail that I received in the date range is answered, whatever the options are.
5. When a message's topmost Received field has a readable time, the time on its `From ` line changes
   nothing.
6. Every message is either answered or in the log with a true reason, in order of receipt.
7. Every reply is marked as automatic, refers to its message, and is dated when that was received.
8. Each reply goes to exactly one address, the one that its printed row shows. That address, and
   every ID that the reply cites, is one that its message really has.
9. Nothing of the inside text ever reaches an outsider. Their replies are the same, byte for byte,
   whatever it says.
10. My mailbox, and every other file that I already have, is left as it was.
11. No other user can read what a run writes, on a disk that keeps permissions. On one that doesn't,
    the files are saved with a warning.

## Other rules
- The sender is the first address in From, and the log's sender column shows it. The reply goes
  there, unless `--use-reply-to` is given and the first address in the first Reply-To field is
  usable. Then it goes to that address, with its own display name, even if there's no From.
- A member of a group counts as that first address, and a word with no `@` doesn't. It's unusable if
  it can't be read, runs into the next with no comma between them, isn't safe to write or to print,
  is mine, or has a robot's or a list's name. A later address never stands in for it.
- Reply-To never makes a header damaged, or mail my own, a list's or automatic. Nor does it undo any
  of those, so a form that sends from `noreply@` or from my address still gets nobody a reply.
- The interval and `--inside` go by the address that the reply would go to. `--exclude` goes by that
  and by the first address in From, even one that no reply could go to. So the log's "already
  answered", "outside sender" and "excluded sender" may be about Reply-To's address.
- Without `--only-to-me`, mail that doesn't name me is answered like any other.
- With it, one of my addresses has to be in a To, Cc, Bcc, Resent-To, Resent-Cc or Resent-Bcc field.
  A member of a group counts, and a display name, a comment or Delivered-To doesn't. An unreadable
  address there is passed over: it doesn't make the header damaged, or hide the addresses after it.
  But from a quote or a comment that's never closed, the rest of the field is read as if it had
  neither, so a display name there can be taken for an address, or a comment can hide one.
- With `--skip-spam`, mail is skipped if any X-Spam-Flag, X-Spam-Status or X-Spam field has `yes` as
  its first word, in any letter case. Comments don't count, and `yes-man` and `yes_no` are other
  words.
- A pattern is an address, or `@` and a domain, which covers the domains under it too. Any other
  form is refused, as is a `*`, or an address or a domain that isn't safe to write. A final dot is
  ignored.
- An `--address` or a pattern with a character from U+10FE80 to U+10FEFF is refused, as if it
  weren't UTF-8. A text may have one.
- Only those who match an `--inside` pattern get the text, if there's such a pattern. The others get
  the outside text, or are skipped if there's none. `--exclude` outranks `--inside`.
- List mail has a `List-…`, Mailing-List, X-Mailing-List or X-BeenThere field or `Precedence: list`,
  or is sent by `owner-…`, `…-owner`, `…-request`, `…-bounces`, listserv or majordomo.
- Bulk mail has a Precedence or X-Precedence of `bulk` or `junk`.
- Automatic mail has an Auto-Submitted other than `no`, X-Autoreply, X-Autorespond, a Precedence or
  X-Precedence of `auto_reply` or `auto-reply`, an X-Auto-Response-Suppress of `All`, `OOF` or
  `AutoReply`, the type multipart/report or the envelope sender `<>`, or is sent by mailer-daemon or
  postmaster.
- Mail is also automatic if its sender's name has the word `noreply` or `donotreply`, or the words
  `no`, `reply` or `do`, `not`, `reply` in a row. A name is cut into words at each run of `-`, `_`
  and `.`. So `bruno.reply@`, `noreplyfan@` and `postmaster.general@` are people.
- Those senders are looked for in From, Sender, Return-Path and the `From ` line. A name is the part
  of an address before its `@`, without any `+tag`, in any letter case. MAILER-DAEMON on a `From `
  line doesn't count, since some programs write it for every message.
- Mail is my own if one of my addresses is in From, Sender, Return-Path or the `From ` line.
  `me+tag@` is mine only if I give it with `--address`.
- Addresses are compared without regard to case or quoting, and an international domain equals its
  ASCII form. A domain's full-width letters and dots count as plain ones, and its invisible
  characters are ignored. `ann+news@` and `ann@` are different addresses.
- A message is skipped as damaged if its header breaks off early, or if an address in From, Sender
  or Return-Path lacks its `>`, has stray words or punctuation in it, or runs into another with no
  comma between them. What's unread could forbid a reply. A file that ends just after a whole field
  can't be told from one whose last message has no body.
- An address is never guessed. One that can't be decoded, has U+FFFD or a character from U+10FE80 to
  U+10FEFF, or has a comment between two of its words damages From, Sender or Return-Path, and is
  unusable in Reply-To. That doesn't apply to a display name, or to a word with no `@`.
- Blanks may stand beside an `@`, so `Ann @ Acme, Inc. <ann@x.org>` is answered at `Ann@Acme`.
- A From that's encoded whole has no address, and isn't screened. With `--use-reply-to` it's
  answered at its Reply-To, even if it decodes to my address, a robot's or an excluded one.
- README.md says when a bare address runs into the next. For a From that's damaged like that, or by
  a stray line, the log's sender column may show the later address, and its reason shows the field.
- A stray line, which is neither a field nor indented, is read as more of the field before it. If
  that hides or changes an address in From, Sender or Return-Path, the message is skipped: as a
  list's or a robot's if the address is one, and otherwise as damaged. If it does so to Reply-To's
  first address, that's unusable. `Dan <dan@x.org>` is answered before `X Mailer: Foo`, but runs
  into the address in `X Copy: bob@x.org`.
- A `From ` line's time isn't read if it has a zone's name such as PST, has no seconds, or is in
  ISO's or a Date field's form.
- A time with no zone, or with a zone's name that's unknown or ambiguous, such as IST, is read as
  UTC. A Received field with a date alone means midnight.
- A message is skipped if it has no receipt time from 1900 to 9999, or if it has no address in From
  that's safe to write and no Reply-To is used.
- The log gives the first reason that applies: no receipt time, the date range, own address, list,
  bulk, automatic, damaged header, no address, spam, excluded sender, not addressed to me, outside
  sender, already answered. An excluded sender is logged with the first pattern that covers either
  address, as I typed it.
- The entry in which Dovecot or Alpine keeps a folder's own data counts as a message, and is logged.
- Messages received in the same second keep the mbox's order. Those with no receipt time go last.
- A message that comes exactly one interval after the previous reply is answered. The interval has
  to be longer than zero, and a day is 24 hours.
- A reply's subject is `Auto: ` and the message's subject. Its Date is written in UTC, and its
  X-Original-Message-Number is the message's position in the mbox, counting from 1.
- A message with no usable Message-ID is answered, and referred to only by its position. That
  includes a valid ID that isn't ASCII or has `=?` in it.
- An ID is cited as it's written, apart from blanks at its ends, or else left out, in References
  too. It's left out if it has a blank, a line break, a comment or an angle bracket inside it, or is
  on a stray line that has a colon before any `<`. A Message-ID that has no brackets is given them.
- A umask can only narrow the permissions of the replies and the log, even for their owner.
- The same input always gives the same output, including the replies' Message-IDs.
- The log is saved first, and removed again if the mbox can't be saved. A run that's killed between
  the two leaves just the log. If a disk fails just after a file is written, that file may stay,
  though the run fails. An mbox is never left without its log.
