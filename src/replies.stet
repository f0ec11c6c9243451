// Writes the automatic replies, as RFC 3834 describes them.
import codec
import sha256
import smtp
import extra/mbox
import ./messages { Message }
import ./replay { Answer, Outcome }

// An away message.
pub data Notice { from: smtp.Address, text: Text }

// A reply is made from just one of these, since even its Message-ID depends on the text.
pub data Notices { inside: Notice, outside: Notice? = none }

// Returns an mbox with a reply for each message that's answered.
pub fn to_mbox(notices: Notices, outcomes: [Outcome]) -> List<u8> {
  proved require every outcome in outcomes {
    if outcome.verdict is :answer(answer) {
      is_answer_to(outcome.message, answer) and has_notice_for(notices, answer)
    }
  }

  // It's one entry for each answer, in order, and nothing else.
  claim result == outcomes.flat_map(outcome => match outcome.verdict {
    :answer(answer) => reply(notices, outcome.message, answer)
    :skip(_) => List<u8>()
  })

  var file = List<u8>()
  for outcome in outcomes {
    if outcome.verdict is :answer(answer) { file += reply(notices, outcome.message, answer) }
  }

  file
}

fn reply(notices: Notices, cause: Message, answer: Answer) -> List<u8> {
  proved require is_answer_to(cause, answer) and has_notice_for(notices, answer)

  // It's made from the notice for its recipient's side.
  claim match answer.side {
    :inside => result == entry(render(notices.inside, cause, answer))
    :outside => notices.outside is some(notice) and result == entry(render(notice, cause, answer))
  }

  notice = match answer.side {
    :inside => notices.inside
    :outside => notices.outside else panic("outsiders are only answered if they have a text")
  }

  entry(render(notice, cause, answer))
}

// An outsider's reply is the same, byte for byte, whatever the inside text says.
pub proof fn inside_text_stays_inside(
  notices: Notices,
  other: Notice,
  cause: Message,
  answer: Answer,
) {
  require is_answer_to(cause, answer), answer.side == :outside, notices.outside is not none
  claim reply(notices, cause, answer) == reply(Notices { ..notices, inside: other }, cause, answer)
}

// Returns the message as an mbox holds it, after a separator line.
fn entry(message: mbox.Message) -> List<u8> {
  claim result.starts_with("From ") and result.ends_with("\n")
  claim mbox.write.calls.size == 1
  claim before mbox.write(written, _) { written == message }

  var bytes = List<u8>()
  mbox.write(message, edit bytes)
  bytes
}

fn render(notice: Notice, cause: Message, answer: Answer) -> mbox.Message {
  proved require is_answer_to(cause, answer)

  // Both its Date field and its separator line are given the time when its cause was received.
  claim result.received_at == cause.received_at
  claim cause.received_at is some(received)
    and result.bytes
      == compose(notice, cause, answer)
        .full_text(received, unique_id(notice, cause, answer))
        .replace("\r\n", "\n")

  var text = ""
  compose(notice, cause, answer)
      .write(answer.at, unique_id(notice, cause, answer), edit text) catch e {
    panic("the messages module only keeps what a header can hold, but: {e}")
  }

  // SMTP's lines end in CR LF, and an mbox's in LF.
  bytes = text.replace("\r\n", "\n").into_bytes()
  mbox.Message { bytes, sender: notice.from.as_str(), received_at: answer.at }
}

fn compose(notice: Notice, cause: Message, answer: Answer) -> smtp.Mail {
  // It's marked as automatic, refers to its cause, and goes to that one recipient alone.
  claim has_field(result, "Auto-Submitted", "auto-replied")
  claim has_field(result, "X-Original-Message-Number", "{cause.number}")
  claim if cause.id is some(id) { has_field(result, "In-Reply-To", "<{id}>") }
  claim result.to is [recipient] and recipient.address.as_str() == answer.to.address.as_str()
  claim result.cc.is_empty() and result.bcc.is_empty()
  claim result.sender.address.as_str() == notice.from.as_str() and result.text == notice.text

  var headers: List<smtp.Header> = [
    smtp.Header { name: "Auto-Submitted", value: "auto-replied" },
    smtp.Header { name: "X-Original-Message-Number", value: "{cause.number}" },
  ]
  if cause.id is some(id) {
    thread = (cause.earlier_ids + [id]).map(each_id => "<{each_id}>")
    headers.push(smtp.Header { name: "In-Reply-To", value: "<{id}>" })
    headers.push(smtp.Header { name: "References", value: thread.join(" ") })
  }

  smtp.Mail {
    sender: smtp.Mailbox { name: "", address: notice.from },
    to: [smtp.Mailbox { name: answer.to.name, address: answer.to.address }],
    subject: if cause.subject.is_empty() { "Auto: (no subject)" } else { "Auto: {cause.subject}" },
    text: notice.text,
    headers,
  }
}

spec fn is_answer_to(cause: Message, answer: Answer) -> Bool {
  cause.received_at == answer.at
    and (cause.author?.contact() == answer.to or cause.reply_to == answer.to)
}

spec fn has_notice_for(notices: Notices, answer: Answer) -> Bool {
  answer.side == :inside or notices.outside is not none
}

spec fn has_field(mail: smtp.Mail, name: Str, value: Str) -> Bool {
  any header in mail.headers { header.name == name and header.value == value }
}

// It's a hash so that the same run always writes the same file.
fn unique_id(notice: Notice, cause: Message, answer: Answer) -> Text {
  parts = [notice.from.as_str(), answer.to.address.as_str(), cause.id else "", notice.text]
  codec.hex(sha256.sha256("{cause.number} {answer.at} {parts.join("\n")}")[..16])
}
