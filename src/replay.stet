// Replays the messages in order of receipt, and decides which of them are answered.
import ./addresses
import ./messages { Message, Sender }
import ./screening

pub type Interval = Duration where it > 0s, "has to be longer than zero"

// The date range includes both `first` and `last`.
pub data Settings { own_keys: List<addresses.Key>, first: Moment, last: Moment, interval: Interval }

pub data Answer { to: Sender, at: Moment }

pub type SkipReason =
  | no_receipt_time
  | before_range
  | after_range
  | own_address
  | flagged(screening.Flag)
  | no_sender
  | already_answered(at: Moment)

pub type Verdict = answer(Answer) | skip(SkipReason)
pub data Outcome { message: Message, verdict: Verdict }

// When each sender was last answered.
type History = Map<addresses.Key, Moment>

pub fn run(settings: Settings, take mailbox: List<Message>) -> List<Outcome> {
  mailbox.sort_by(message => replay_position(message))
  var outcomes = List<Outcome>(), history = History()
  for message in take mailbox {
    verdict = decide(settings, history, message)
    if verdict is :answer(answer) { history[answer.to.key] = answer.at }
    outcomes.push(Outcome { message, verdict })
  }

  outcomes
}

// Messages with no receipt time go last, and ties keep the mbox's order.
fn replay_position(message: Message) -> (Bool, Moment, Size) {
  (message.received_at is none, message.received_at else Moment.epoch(), message.number)
}

fn decide(settings: Settings, history: History, message: Message) -> Verdict {
  now = message.received_at else return :skip(:no_receipt_time)
  if now < settings.first { return :skip(:before_range) }
  if now > settings.last { return :skip(:after_range) }
  if message.origins.any(origin => settings.own_keys.has(origin)) { return :skip(:own_address) }
  if message.flag is some(flag) { return :skip(:flagged(flag)) }
  sender = message.sender else return :skip(:no_sender)
  if history.get(sender.key) is some(previous) and now - previous < settings.interval {
    return :skip(:already_answered(previous))
  }

  :answer(Answer { to: sender, at: now })
}
