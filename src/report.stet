// Words the outcomes for the person: the log of skipped messages, and the list of replies.
import printf
import time
import ./messages { Message }
import ./replay { Answer, Outcome, SkipReason }

const headings = "message\treceived\tsender\treason\tsubject\n"

// Returns a table, with tabs between its columns, that has a row for each skipped message.
pub fn skip_log(outcomes: [Outcome]) -> Text {
  // After the headings, it's one row for each skip, in order, and nothing else.
  claim result.bytes
    == headings.bytes + outcomes.flat_map(outcome => match outcome.verdict {
      :skip(reason) => skip_row(outcome.message, reason).bytes
      :answer(_) => []
    })

  // No sender can add a line to it, or take one away.
  claim result.bytes.count_of('\n') == 1 + outcomes.count(outcome => outcome.verdict is :skip(_))

  var log = Text(headings)
  for outcome in outcomes {
    if outcome.verdict is :skip(reason) { log.add(skip_row(outcome.message, reason)) }
  }

  log
}

fn skip_row(message: Message, reason: SkipReason) -> Text {
  claim result.starts_with("{message.number}\t")
  claim result.ends_with("\n") and result.bytes.count_of('\n') == 1
  claim result.bytes.count_of('\t') == 4

  sender = message.author?.contact()?.address.as_str() else "-"
  "{identity(message, sender)}\t{cell(describe(reason))}\t{cell(message.subject)}\n"
}

// Returns a line for each message that's answered, and then the totals.
pub fn summary(outcomes: [Outcome], shows_sides: Bool = false) -> Text {
  // It begins with one row for each answer, in order.
  claim result.bytes.starts_with(outcomes.flat_map(outcome => match outcome.verdict {
    :answer(answer) => answer_row(outcome.message, answer, shows_sides).bytes
    :skip(_) => []
  }))

  var text = "", inside_count = 0, outside_count = 0
  for outcome in outcomes {
    :answer(answer) = outcome.verdict else continue
    text.add(answer_row(outcome.message, answer, shows_sides))
    match answer.side {
      :inside => inside_count += 1
      :outside => outside_count += 1
    }
  }

  answered_count = inside_count + outside_count
  total = outcomes.size.with_noun("message", "messages")
  text.add("{total}: {answered_count.with_commas()} answered")
  if shows_sides {
    text.add(" ({inside_count.with_commas()} inside, {outside_count.with_commas()} outside)")
  }

  text + ", {(outcomes.size - answered_count).with_commas()} skipped\n"
}

fn answer_row(message: Message, answer: Answer, shows_sides: Bool) -> Text {
  // It shows the address that the reply goes to.
  claim result.starts_with("{identity(message, answer.to.address.as_str())}\t")

  side = if shows_sides { "\t{answer.side.name}" } else { "" }
  "{identity(message, answer.to.address.as_str())}\t{cell(message.subject)}{side}\n"
}

// Returns three cells: the message's number, its receipt time and the address.
fn identity(message: Message, address: Str) -> Text {
  claim result.ends_with("\t{cell(address)}") and result.bytes.count_of('\t') == 2

  received = if message.received_at is some(moment) { "{time.Timestamp.of(moment)}" } else { "-" }
  "{message.number}\t{cell(received)}\t{cell(address)}"
}

fn describe(reason: SkipReason) -> Text {
  match reason {
    :no_receipt_time => "no receipt time"
    :before_range => "before the date range"
    :after_range => "after the date range"
    :own_address => "sent from your own address"
    :flagged(flag) => "{flag.kind.description} ({flag.evidence})"
    :no_recipient => "no address to reply to"
    :spam => "marked as spam"
    :excluded(pattern) => "excluded sender ({pattern})"
    :for_others => "not addressed to you"
    :outsider => "outside sender"
    :already_answered(previous) => "already answered at {time.Timestamp.of(previous)}"
  }
}

// Senders wrote most cells, so they mustn't be able to add a row or control a terminal.
fn cell(text: Str) -> Text {
  claim result.bytes.count_of('\n') == 0 and result.bytes.count_of('\t') == 0

  printf.replace_control_chars(messages.one_line(text))
}
