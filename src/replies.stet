// Writes the automatic replies, as RFC 3834 describes them.
import codec
import sha256
import smtp
import extra/mbox
import ./messages { Message }
import ./replay { Answer, Outcome }

// The away message.
pub data Notice { from: smtp.Address, text: Text }

// Returns an mbox with a reply for each message that's answered.
pub fn to_mbox(notice: Notice, outcomes: [Outcome]) -> List<u8> {
  var file = List<u8>()
  for outcome in outcomes {
    if outcome.verdict is :answer(answer) { append(notice, outcome.message, answer, edit file) }
  }

  file
}

fn append(notice: Notice, cause: Message, answer: Answer, edit file: List<u8>) {
  var text = ""
  compose(notice, cause, answer)
      .write(answer.at, unique_id(notice, cause, answer), edit text) catch e {
    panic("the messages module only keeps what a header can hold, but: {e}")
  }

  // SMTP's lines end in CR LF, and an mbox's in LF.
  bytes = text.replace("\r\n", "\n").into_bytes()
  mbox.write(
    mbox.Message { bytes, sender: notice.from.as_str(), received_at: answer.at },
    edit file,
  )
}

fn compose(notice: Notice, cause: Message, answer: Answer) -> smtp.Mail {
  // It's marked as automatic, refers to its cause, and goes to that sender alone.
  claim has_field(result, "Auto-Submitted", "auto-replied")
  claim has_field(result, "X-Original-Message-Number", "{cause.number}")
  claim if cause.id is some(id) { has_field(result, "In-Reply-To", "<{id}>") }
  claim result.to is [recipient] and recipient.address.as_str() == answer.to.address.as_str()
  claim result.cc.is_empty() and result.bcc.is_empty()

  var headers: List<smtp.Header> = [
    smtp.Header { name: "Auto-Submitted", value: "auto-replied" },
    smtp.Header { name: "X-Original-Message-Number", value: "{cause.number}" },
  ]
  if cause.id is some(id) {
    thread = (cause.earlier_ids + [id]).map(each_id => "<{each_id}>")
    headers.push(smtp.Header { name: "In-Reply-To", value: "<{id}>" })
    headers.push(smtp.Header { name: "References", value: thread.join(" ") })
  }

  smtp.Mail {
    sender: smtp.Mailbox { name: "", address: notice.from },
    to: [smtp.Mailbox { name: answer.to.name, address: answer.to.address }],
    subject: if cause.subject.is_empty() { "Auto: (no subject)" } else { "Auto: {cause.subject}" },
    text: notice.text,
    headers,
  }
}

spec fn has_field(mail: smtp.Mail, name: Str, value: Str) -> Bool {
  any header in mail.headers { header.name == name and header.value == value }
}

// It's a hash so that the same run always writes the same file.
fn unique_id(notice: Notice, cause: Message, answer: Answer) -> Text {
  parts = [notice.from.as_str(), answer.to.address.as_str(), cause.id else "", notice.text]
  codec.hex(sha256.sha256("{cause.number} {answer.at} {parts.join("\n")}")[..16])
}
