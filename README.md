# Vacation reply simulator

Shows whom an away message would answer, before you turn it on. It replays an mbox in order of
receipt, writes the replies into a new mbox, and logs each message that it skipped and why. It sends
nothing.

## Running it

    stet build -o tmp/vacation
    tmp/vacation examples/inbox.mbox --address me@example.org --text "I'm back on January 18." \
      --from 2027-01-04 --until 2027-01-15 --interval 7d --out tmp/replies.mbox --log tmp/skipped.tsv

It prints each message that it answered, with its position in the mbox:

    3	2027-01-04T10:00:00Z	ann@example.com	Lunch?
    8	2027-01-11T10:00:00Z	ann@example.com	Next week, then
    8 messages: 2 answered, 6 skipped

The log is a table with tabs between its columns, and has rows such as these:

    message	received	sender	reason	subject
    5	2027-01-05T06:00:00Z	offers@shop.example	bulk mail (Precedence: bulk)	Winter sale
    2	2027-01-06T08:00:00Z	Ann@Example.com	already answered at 2027-01-04T10:00:00Z	Re: Lunch?

| Option | Meaning |
|-|-|
| `--address` | Your address. Repeat it for each alias. Replies come from the first. |
| `--text` or `--text-file` | The away message, or a UTF-8 file that holds it. |
| `--from`, `--until` | The date range, including both ends. Each is a day in UTC, or an exact time such as `2027-01-15T17:00:00+01:00`. |
| `--interval` | The least time between replies to one sender, such as `12h`. It's `7d` by default. |
| `--out`, `--log` | The files for the replies and the log. Neither may exist yet, so remove them to run again. |

It exits with 2 for a wrong option or input that can't be read, and with 3 if it can't write its
output. A million messages take about 6 seconds and 700 MB of memory.

## What's proved

- Each message that's read gets one decision, and they're made in order of receipt.
- A message is never answered if it was found to be list, bulk or automatic mail, to be from one of
  your addresses, or to have been received outside the range.
- Two replies to one sender are always at least the interval apart.
- A message is only skipped for a reason that's true of what was read from it. So "already answered"
  means that its sender did get a reply less than the interval before.
- Each reply is composed with `Auto-Submitted: auto-replied`, its message's position in the mbox and
  its message's ID, if a usable one was found, and with that message's sender as its only recipient.
- The command only makes new files, and only removes one that it made in the same run.

## What's only tested

- Reading the options and the mbox, including finding each message's receipt time, sender and ID,
  recognizing list, bulk and automatic mail, and matching two spellings of an address.
- Turning the decisions into the log and the mbox, including each reply's date. Whole runs are
  compared with a slow model of the spec.
- Failed and simultaneous runs, and damaged and very large mailboxes.
