import ./flags
import ./helpers { at, message_with }
import ./replay { Side }

fn skipped(fields: Str, reason: SkipReason) -> Outcome {
  Outcome { message: message_with(fields), verdict: :skip(reason) }
}

fn answered(fields: Str, side: Side = :inside) -> Outcome {
  message = message_with(fields)
  to = message.author?.contact() else panic("it has no sender")
  Outcome { message, verdict: :answer(Answer { to, at: at("2027-01-04T10:00:00Z"), side }) }
}

test "the log has the skipped messages, and the summary has the others" {
  outcomes = [answered("From: ann@x.org\nSubject: Lunch?"), skipped("Subject: Hi", :no_recipient)]
  expect skip_log(outcomes) == "{headings}1\t2027-01-04T10:00:00Z\t-\tno address to reply to\tHi\n"
  expect summary(outcomes)
    == "1\t2027-01-04T10:00:00Z\tann@x.org\tLunch?\n2 messages: 1 answered, 1 skipped\n"
}

test describe {
  :no_receipt_time                              => "no receipt time"
  :before_range                                 => "before the date range"
  :after_range                                  => "after the date range"
  :own_address                                  => "sent from your own address"
  :flagged(flags.Flag { kind: :damaged, evidence: "why" }) => "damaged header (why)"
  :no_recipient                                 => "no address to reply to"
  :already_answered(at("2027-01-03T09:00:00Z")) => "already answered at 2027-01-03T09:00:00Z"
}

test "with no messages there are only the headings and the totals" {
  expect skip_log([]) == "message\treceived\tsender\treason\tsubject\n"
  expect summary([]) == "0 messages: 0 answered, 0 skipped\n"
}

test "with sides, each row ends in its own, and the totals have both even if they're 0" {
  expect summary([], shows_sides: true)
    == "0 messages: 0 answered (0 inside, 0 outside), 0 skipped\n"
  text = summary(List.filled(1000, answered("From: ann@x.org", :outside)), shows_sides: true)
  expect text.starts_with("1\t2027-01-04T10:00:00Z\tann@x.org\t\toutside\n")
  expect text.ends_with("\n1,000 messages: 1,000 answered (0 inside, 1,000 outside), 0 skipped\n")
}

test "a sender can't add a row or a column, or control the terminal" {
  fields = "List-Id: a\tb\u{1b}[2J\nSubject: =?utf-8?Q?c=0Ad=09e?="
  flag = message_with(fields).flag else panic("it's from a list")
  expect skip_log([skipped(fields, :flagged(flag))])
    == "{headings}1\t2027-01-04T10:00:00Z\t-\tmailing list (List-Id: a b [2J)\tc d e\n"
}

test "control characters beyond ASCII don't reach the terminal either" {
  outcome = answered("From: ann@x.org\nSubject: a{each("\u{9b}", "\u{85}", "\u{202e}")}b")
  expect summary([outcome]).starts_with("1\t2027-01-04T10:00:00Z\tann@x.org\ta\u{fffd}b\n")
}
