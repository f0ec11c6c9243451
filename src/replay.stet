// Replays the messages in order of receipt, and decides which of them are answered.
import ./addresses
import ./flags
import ./messages { Contact, Message }
import ./patterns { Pattern }

pub type Interval = Duration where it > 0s, "has to be longer than zero"

// The date range includes both `first` and `last`.
pub data Settings {
  own_keys: List<addresses.Key>,
  first: Moment,
  last: Moment,
  interval: Interval,
  excluded: List<Pattern> = [],
  insiders: List<Pattern> = [],  // with no patterns, everyone is an insider
  answers_outsiders: Bool = false,
}

pub type Side = inside | outside
pub data Answer { to: Contact, at: Moment, side: Side }

pub type SkipReason =
  | no_receipt_time
  | before_range
  | after_range
  | own_address
  | flagged(flags.Flag)
  | no_recipient
  | spam
  | excluded(pattern: Text)
  | for_others
  | outsider
  | already_answered(at: Moment)

pub type Verdict = answer(Answer) | skip(SkipReason)
pub data Outcome { message: Message, verdict: Verdict }

// When each address was last answered.
type History = Map<addresses.Key, Moment>

pub fn run(settings: Settings, take mailbox: List<Message>) -> List<Outcome> {
  // Every message has one outcome, and they're in order of receipt.
  claim is_permutation(result.map(outcome => outcome.message), old mailbox)
  claim every later in 0..result.size {
    every earlier in 0..later {
      if result[later].message.received_at is some(second) {
        result[earlier].message.received_at is some(first) and first <= second
      }
    }
  }

  // Those that were received together keep the mbox's order.
  claim every later in 0..result.size {
    every earlier in 0..later {
      if result[earlier].message.received_at == result[later].message.received_at {
        result[earlier].message.number <= result[later].message.number
      }
    }
  }

  // Only mail that may be answered is, and any other is skipped for a true reason.
  claim every index, outcome in result { is_justified(settings, result[..index], outcome) }

  // Nobody gets two replies within the interval.
  claim is_spaced(result, settings.interval)

  // No reply goes to one of the person's own addresses.
  claim every outcome in result {
    if outcome.verdict is :answer(answer) {
      not settings.own_keys.has(addresses.key(answer.to.address.as_str()))
    }
  }

  // No reply goes to an excluded address, and the inside text only goes to an insider's.
  claim every outcome in result {
    if outcome.verdict is :answer(answer) {
      recipient = answer.to.address.as_str()
      not patterns.any_covers(settings.excluded, recipient)
        and (answer.side == :outside
          or settings.insiders.is_empty()
          or patterns.any_covers(settings.insiders, recipient))
    }
  }

  // An excluded sender can't get a reply by naming another address.
  claim every outcome in result {
    if outcome.message.author is some(author)
        and patterns.any_covers(settings.excluded, author.address()) {
      outcome.verdict is :skip(_)
    }
  }

  mailbox.sort_by(message => replay_position(message))
  decide_each(settings, mailbox)
}

fn decide_each(settings: Settings, take mailbox: List<Message>) -> List<Outcome> {
  claim result.map(outcome => outcome.message) == old mailbox
  claim every index, outcome in result { is_justified(settings, result[..index], outcome) }
  claim is_spaced(result, settings.interval)

  var outcomes = List<Outcome>(), history = History()
  for message in take mailbox {
    // The history holds the time of the latest reply to each address, and nothing else.
    invariant every outcome in outcomes {
      if outcome.verdict is :answer(answer) {
        history.get(answer.to.key) is some(latest) and answer.at <= latest
      }
    }

    invariant every key, latest in history { was_answered(outcomes, key, latest) }

    verdict = decide(settings, history, message)
    if verdict is :answer(answer) { history[answer.to.key] = answer.at }
    outcomes.push(Outcome { message, verdict })
  }

  outcomes
}

// Messages with no receipt time go last, and ties keep the mbox's order.
fn replay_position(message: Message) -> (Bool, Moment, Size) {
  (message.received_at is none, message.received_at else Moment.epoch(), message.number)
}

fn decide(settings: Settings, history: History, message: Message) -> Verdict {
  now = message.received_at else return :skip(:no_receipt_time)
  if now < settings.first { return :skip(:before_range) }
  if now > settings.last { return :skip(:after_range) }
  if message.origins.any(origin => settings.own_keys.has(origin)) { return :skip(:own_address) }
  if message.flag is some(flag) { return :skip(:flagged(flag)) }
  recipient = recipient_of(settings, message) else return :skip(:no_recipient)
  if message.is_spam { return :skip(:spam) }
  if exclusion(settings, message, recipient) is some(pattern) {
    return :skip(:excluded(pattern.typed))
  }

  if message.is_for_others { return :skip(:for_others) }
  side = side_of(settings, recipient)
  if side == :outside and not settings.answers_outsiders { return :skip(:outsider) }
  if history.get(recipient.key) is some(previous) and now - previous < settings.interval {
    return :skip(:already_answered(previous))
  }

  :answer(Answer { to: recipient, at: now, side })
}

// Anyone can write the person's own address in Reply-To, and a reply must never go there.
fn recipient_of(settings: Settings, message: Message) -> read Contact? {
  if message.reply_to is some(asked) and not settings.own_keys.has(asked.key) { return asked }
  message.author?.contact()
}

// The author counts too, or an excluded one could get a reply by naming another address.
fn exclusion(settings: Settings, message: Message, recipient: Contact) -> Pattern? {
  to = recipient.address.as_str()
  if message.author is some(author) and author.address() != to {
    patterns.first_match(settings.excluded, [to, author.address()])
  } else {
    patterns.first_match(settings.excluded, [to])
  }
}

fn side_of(settings: Settings, recipient: Contact) -> Side {
  is_named = patterns.first_match(settings.insiders, [recipient.address.as_str()]) is not none
  if is_named or settings.insiders.is_empty() { :inside } else { :outside }
}

// ## The terms that the claims use
spec fn is_justified(settings: Settings, earlier: [Outcome], outcome: Outcome) -> Bool {
  message = outcome.message
  addressee = if has_usable_reply_to(settings, message) {
    message.reply_to
  } else {
    message.author?.contact()
  }

  match outcome.verdict {
    :answer(answer) => message.received_at == answer.at
      and addressee == answer.to
      and settings.first <= answer.at <= settings.last
      and message.flag is none
      and not is_own(settings, message)
      and not message.is_spam
      and not message.is_for_others
      and not patterns.any_covers(settings.excluded, answer.to.address.as_str())
      and not (message.author is some(author)
        and patterns.any_covers(settings.excluded, author.address()))
      and (answer.side == :outside) == is_outsider(settings, answer.to)
      and (answer.side == :inside or settings.answers_outsiders)
    :skip(:no_receipt_time) => message.received_at is none
    :skip(:before_range) => message.received_at is some(moment) and moment < settings.first
    :skip(:after_range) => message.received_at is some(moment) and moment > settings.last
    :skip(:own_address) => is_own(settings, message)
    :skip(:flagged(flag)) => message.flag == flag
    :skip(:no_recipient) => addressee is none
    :skip(:spam) => message.is_spam
    :skip(:excluded(typed)) => addressee is some(recipient)
      and patterns.first_cover(settings.excluded, [
        recipient.address.as_str(),
        message.author?.address() else recipient.address.as_str(),
      ])?.typed == typed
    :skip(:for_others) => message.is_for_others
    :skip(:outsider) => addressee is some(recipient)
      and is_outsider(settings, recipient)
      and not settings.answers_outsiders
    :skip(:already_answered(previous)) => addressee is some(recipient)
      and message.received_at is some(moment)
      and moment - previous < settings.interval
      and was_answered(earlier, recipient.key, previous)
  }
}

spec fn is_own(settings: Settings, message: Message) -> Bool {
  any origin in message.origins { settings.own_keys.has(origin) }
}

spec fn has_usable_reply_to(settings: Settings, message: Message) -> Bool {
  message.reply_to is some(contact) and every own in settings.own_keys { own != contact.key }
}

spec fn is_outsider(settings: Settings, recipient: Contact) -> Bool {
  settings.insiders.size > 0
    and not patterns.any_covers(settings.insiders, recipient.address.as_str())
}

spec fn was_answered(outcomes: [Outcome], key: addresses.Key, moment: Moment) -> Bool {
  any outcome in outcomes {
    outcome.verdict is :answer(answer) and answer.to.key == key and answer.at == moment
  }
}

// It goes by the addresses that the replies are sent to, and not by the keys that the code keeps.
spec fn is_spaced(outcomes: [Outcome], interval: Duration) -> Bool {
  every later in 0..outcomes.size {
    every earlier in 0..later {
      if outcomes[earlier].verdict is :answer(first)
          and outcomes[later].verdict is :answer(second) {
        addresses.key(first.to.address.as_str()) != addresses.key(second.to.address.as_str())
          or second.at - first.at >= interval
      }
    }
  }
}
