import ./helpers { at, stored }
import ./messages

fn hour(count: Int) -> Moment { at("2027-01-04T00:00:00Z") + 1h * count }

fn settings() -> Settings {
  own_keys = ["me@home.org", "me@work.org"].map(address => addresses.key(address))
  Settings { own_keys, first: hour(0), last: hour(100), interval: 10h }
}

// Replays messages that have these fields and receipt times.
fn outcomes_of(mail: [(Str, Moment?)]) -> List<Outcome> {
  var mailbox = List<Message>()
  for index, (fields, received_at) in mail {
    mailbox.push(messages.read(index + 1, stored(fields, received_at)))
  }

  run(settings(), mailbox)
}

// Returns the numbers of the messages that are answered, in the order of the replay.
fn answered(mail: [(Str, Moment?)]) -> List<Size> {
  outcomes_of(mail)
    .filter(outcome => outcome.verdict is :answer(_))
    .map(outcome => outcome.message.number)
}

const ann = "From: ann@x.org"
const bob = "From: bob@x.org"

test "the interval is counted from the previous reply, and not from the previous message" {
  expect answered([(ann, hour(0)), (ann, hour(6)), (ann, hour(12)), (ann, hour(21))]) == [1, 3]
}

test "a sender is answered again once exactly the interval has passed" {
  expect answered([(ann, hour(0)), (ann, hour(10) - 1s), (ann, hour(10))]) == [1, 3]
}

test "each sender has one interval, however the address is spelled" {
  expect answered([(ann, hour(0)), (bob, hour(1)), ("From: A <ANN@X.org>", hour(2))]) == [1, 2]
}

test "a skipped message doesn't start an interval" {
  expect answered([(ann, hour(-1)), ("{ann}\nPrecedence: bulk", hour(1)), (ann, hour(2))]) == [3]
}

test "messages are replayed by receipt time, with ties in the mbox's order and undated ones last" {
  outcomes = outcomes_of([(ann, none), (ann, hour(5)), (ann, hour(2)), (ann, hour(2))])
  expect outcomes.map(outcome => outcome.message.number) == [3, 4, 2, 1]
  expect outcomes[1].verdict is :skip(:already_answered(previous)) and previous == hour(2)
  expect outcomes[3].verdict is :skip(:no_receipt_time)
}

test "the range includes both of its ends" {
  outcomes =
    outcomes_of([(ann, hour(0) - 1s), (ann, hour(0)), (ann, hour(100)), (bob, hour(100) + 1s)])
  expect outcomes.map(outcome => outcome.verdict)
    is [:skip(:before_range), :answer(_), :answer(_), :skip(:after_range)]
}

test "mail from any of the person's addresses is skipped" {
  fields = each(
    "From: Me <ME@Home.org>",
    "From: me@work.org",
    "From: ann@x.org, me@home.org",
    "{ann}\nSender: me@home.org",
    "{ann}\nReturn-Path: <me@home.org>",
  )
  expect outcomes_of([(fields, hour(1))])[0].verdict is :skip(:own_address)
}

test "mail with no sender is skipped" {
  expect outcomes_of([("Subject: Hi", hour(1))])[0].verdict is :skip(:no_recipient)
}

test "of several reasons to skip a message, the first is given" {
  own_bulk = "From: me@home.org\nPrecedence: bulk"
  outcomes = outcomes_of([
    (own_bulk, hour(-1)),
    (ann, hour(0)),
    (own_bulk, hour(1)),
    ("Precedence: bulk", hour(2)),
    ("{ann}\nPrecedence: bulk", hour(3)),
    (own_bulk, hour(101)),
    (own_bulk, none),
  ])
  expect outcomes.map(outcome => outcome.verdict) is [
    :skip(:before_range),
    :answer(_),
    :skip(:own_address),
    :skip(:flagged(_)),
    :skip(:flagged(_)),
    :skip(:after_range),
    :skip(:no_receipt_time),
  ]
}

test "an empty mailbox has no outcomes" { expect outcomes_of([]).is_empty() }

// Returns the address that a message with these fields is answered at, with --use-reply-to.
pub fn recipient_for(fields: Str, chosen: Settings = settings()) -> Text? {
  lookups = messages.Lookups { reads_reply_to: true }
  outcomes = run(chosen, [messages.read(1, stored("{fields}\nSubject: Hi", hour(1)), lookups)])
  if outcomes[0].verdict is :answer(answer) { answer.to.address.as_str() } else { none }
}

pub fn excluding(typed: Str) -> Settings {
  Settings { ..settings(), excluded: [patterns.parse(typed) else panic("not a pattern")] }
}

test "the first address in From is excluded even if no reply could go there" {
  from = each("v%dept@vendor.org", "v@vendor.org.", "Lee, v@vendor.org", "\nFrom: v@vendor.org")
  fields = "From: {from}\nReply-To: cho@x.org"
  expect recipient_for(fields) == "cho@x.org"
  expect recipient_for(fields, excluding("@vendor.org")) is none
}

test "a later address in From, or one in Sender, isn't excluded" {
  fields = "From: ann@x.org, v@vendor.org\nSender: v@vendor.org\nReply-To: cho@x.org"
  expect recipient_for(fields, excluding("@vendor.org")) == "cho@x.org"
}
