# Notes

## Rules that must always hold
README.md's Limits gives the known cases in which mail is misread. There these rules hold only for
what was read.

1. Mail from a list, a robot or me, bulk mail and auto-submitted mail are never answered. Nor is
   mail whose first address in From is excluded. No option, stray line or Reply-To changes that.
2. No reply goes to my own address, an excluded one, a robot's or a list's.
3. Nobody gets two replies within the repeat interval, counted from their previous reply. Mail
   that's skipped never uses up anyone's interval.
4. Only mail that I received in the date range is answered, whatever the options are.
5. When a message's topmost Received field has a readable time, the time on its `From ` line changes
   nothing.
6. Every message is either answered or in the log with a true reason, in order of receipt.
7. Every reply is marked as automatic, refers to its message, and is dated when that was received.
8. Each reply goes to exactly one address, the one that its printed row shows. That address, and
   every ID that the reply cites, is one that its message really has.
9. Nothing of the inside text ever reaches an outsider. Their replies are the same, byte for byte,
   whatever it says.
10. My mailbox, and every other file that I already have, is left as it was.
11. No other user can read what a run writes, on a disk that keeps permissions. On one that doesn't,
    the files are saved with a warning.

## Other rules

### Mail that's never answered
- List mail has a `List-…`, Mailing-List, X-Mailing-List or X-BeenThere field or `Precedence: list`,
  or is sent by `owner-…`, `…-owner`, `…-request`, `…-bounces`, listserv or majordomo.
- Bulk mail has a Precedence or X-Precedence of `bulk` or `junk`.
- Automatic mail has an Auto-Submitted other than `no`, X-Autoreply, X-Autorespond, a Precedence or
  X-Precedence of `auto_reply` or `auto-reply`, an X-Auto-Response-Suppress of `All`, `OOF` or
  `AutoReply`, the type multipart/report or the envelope sender `<>`, or is sent by mailer-daemon or
  postmaster.
- Mail is also automatic if its sender's name has the word `noreply` or `donotreply`, or the words
  `no`, `reply` or `do`, `not`, `reply` in a row. A name is cut into words at each run of `-`, `_`
  and `.`. So `bruno.reply@`, `noreplyfan@` and `postmaster.general@` are people.
- Those senders are looked for in From, Sender, Return-Path and the `From ` line. A name is the part
  of an address before its `@`, without any `+tag`, in any letter case. MAILER-DAEMON on a `From `
  line doesn't count, since some programs write it for every message.
- Mail is my own if one of my addresses is in From, Sender, Return-Path or the `From ` line.
  `me+tag@` is mine only if I give it with `--address`.
- Reply-To never makes a header damaged, or mail my own, a list's or automatic.
- A message is skipped if it has no receipt time from 1900 to 9999, or if no Reply-To is used and
  the first address in From is missing or isn't safe to write.

### Damaged headers
- A message is skipped as damaged if its header breaks off early, or if an address in From, Sender
  or Return-Path is misread, since what's unread could forbid a reply. If Reply-To's first address
  is misread, it's unusable.
- An address is misread if it lacks its `>`, has stray words or punctuation in it, can't be decoded,
  has U+FFFD or a character from U+10FE80 to U+10FEFF, or has a comment between two of its words.
  That doesn't apply to a display name, or to a word with no `@`.
- It's also misread if it runs into another with no comma between them. Outside quotes and comments,
  a word with `@` inside it does so if more words follow it before a `<`, or if it's in a group's
  name. So it is with `ann@x.org Bob <bob@y.org>` and `ann@x.org Bcc: bob@y.org`, but
  `ann@x.org <bob@y.org>` and `Ann @ Acme <ann@acme.example>` are each a name and an address.
- A stray line, which is neither a field nor indented, is read as more of the field before it. An
  address that it hides or changes is misread, though a list's or a robot's is still logged as that.
  `Dan <dan@x.org>` is answered before `X Mailer: Foo`, but runs into the address in
  `X Copy: bob@x.org`.

### Addresses and options
- A member of a group counts as an address of its field, and a word with no `@` doesn't. If
  Reply-To's first address is unusable, or isn't safe to write or to print, a later one never stands
  in for it.
- Addresses are compared without regard to case or quoting, and an international domain equals its
  ASCII form. A domain's full-width letters and dots count as plain ones. `ann+news@` and `ann@` are
  different addresses.
- `--exclude` goes by the first address in From even if no reply could go there.
- A pattern in any form but README.md's two is refused, as is an address or a domain that isn't safe
  to write. A final dot is ignored.
- An `--address` or a pattern with a character from U+10FE80 to U+10FEFF is refused, as if it
  weren't UTF-8. A text may have one.
- For `--only-to-me`, a display name, a comment or Delivered-To doesn't count. An unreadable
  recipient is passed over: it doesn't make the header damaged, or hide the addresses after it.
- For `--skip-spam`, letter case and comments don't count, and `yes-man` and `yes_no` are other
  words than `yes`.

### Times
- A Received time may have a fraction of a second, which is dropped, or be followed by a final
  semicolon. A date alone means midnight.
- Messages with no receipt time go last.
- A message that comes exactly one interval after the previous reply is answered. The interval has
  to be longer than zero, and a day is 24 hours.

### The replies and the log
- A reply's subject is `Auto: ` and the message's subject. Its Date is written in UTC, and its
  X-Original-Message-Number is the message's position in the mbox, counting from 1.
- A message with no usable Message-ID is answered, and referred to only by its position. That
  includes a valid ID that isn't ASCII or has `=?` in it.
- An ID is cited as it's written, apart from blanks at its ends, or else left out, in References
  too. It's left out if it has a blank, a line break, a comment or an angle bracket inside it, or is
  on a stray line that has a colon before any `<`. A Message-ID that has no brackets is given them.
- The log gives the first reason that applies: no receipt time, the date range, own address, list,
  bulk, automatic, damaged header, no address, spam, excluded sender, not addressed to me, outside
  sender, already answered. An excluded sender's pattern is given as I typed it.
- The log's sender column shows the first address in From, if a reply could go there. For a From
  that's damaged by a missing comma or a stray line, it may show the later address, and the reason
  shows the field.
- The entry in which Dovecot or Alpine keeps a folder's own data counts as a message, and is logged.
- The same input always gives the same output, including the replies' Message-IDs.
- A umask can only narrow the permissions of the replies and the log, even for their owner.
- The log is removed again if the mbox can't be saved. A run that's killed between the two saves
  leaves the log. If a disk fails just after a file is written, that file may stay, though the run
  fails.
