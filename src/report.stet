// Words the outcomes for the person: the log of skipped messages, and the list of replies.
import printf
import time
import ./messages { Message }
import ./replay { Outcome, SkipReason }

// Returns a table, with tabs between its columns, that has a row for each skipped message.
pub fn skip_log(outcomes: [Outcome]) -> Text {
  var log = row(["message", "received", "sender", "reason", "subject"])
  for outcome in outcomes {
    :skip(reason) = outcome.verdict else continue
    message = outcome.message
    log.add(row(identity(message) + [describe(reason), message.subject]))
  }

  log
}

// Returns a line for each message that's answered, and then the totals.
pub fn summary(outcomes: [Outcome]) -> Text {
  var text = ""
  answered = outcomes.filter(outcome => outcome.verdict is :answer(_))
  for outcome in answered {
    text.add(row(identity(outcome.message) + [outcome.message.subject]))
  }

  skipped_count = outcomes.size - answered.size
  total = outcomes.size.with_noun("message", "messages")
  text + "{total}: {answered.size.with_commas()} answered, {skipped_count.with_commas()} skipped\n"
}

// Returns the message's number, receipt time and sender.
fn identity(message: Message) -> List<Text> {
  received = if message.received_at is some(moment) { "{time.Timestamp.of(moment)}" } else { "-" }
  ["{message.number}", received, message.sender?.address.as_str() else "-"]
}

fn describe(reason: SkipReason) -> Text {
  match reason {
    :no_receipt_time => "no receipt time"
    :before_range => "before the date range"
    :after_range => "after the date range"
    :own_address => "sent from your own address"
    :flagged(flag) => "{flag.kind.description} ({flag.evidence})"
    :no_sender => "no address to reply to"
    :already_answered(previous) => "already answered at {time.Timestamp.of(previous)}"
  }
}

// Senders wrote most of these cells, so they mustn't be able to add a row or control a terminal.
fn row(cells: [Text]) -> Text {
  cells.map(cell => printf.replace_control_chars(messages.one_line(cell))).join("\t") + "\n"
}
