# Notes

## Open questions
- **Who is a message's sender?** The first address in From is, and the reply goes there. RFC 3834
  prefers Return-Path, but forwarders change that for each message, so one person could be answered
  many times. Reply-To is ignored.
- **Should mail that doesn't name the person in To or Cc be answered?** It is, since the spec doesn't
  list that as a reason to skip. Many real responders would skip it.
- **What is the receipt time?** The time on the mbox's `From ` line, or else the time in the topmost
  Received field. A time with no zone is read as UTC, though some programs write local time there.
  The Date field is never used, since the sender's clock set it.
- **How does a reply refer to a message with no usable Message-ID?** The message is still answered.
  Its reply has no In-Reply-To, and names it only by its position in the mbox, as every reply does.

## Rules that must always hold
1. Mail from a list, bulk mail and auto-submitted mail are never answered.
2. Mail from my own address is never answered.
3. Nobody gets two replies within the repeat interval, counted from their previous reply.
4. Only mail that I received in the date range is answered.
5. Every message is either answered or in the log with a true reason, in order of receipt.
6. Every reply is marked as automatic, refers to its message, and is dated when that was received.
7. My mailbox, and every other file that I already have, is left as it was.
