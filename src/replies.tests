import zone
import extra/mime
import ./addresses
import ./helpers { at, stored }
import ./messages

const away = "I'm away.\nFrom Monday I'm back.\n"

// Returns the mbox of replies to messages with these headers, which arrive an hour apart.
fn replies_to(headers: [Text], from: Str = "me@home.org", text: Str = away) -> List<u8> {
  first = at("2027-01-04T10:00:00Z")
  lookups = messages.Lookups { reads_reply_to: true }
  var mailbox = List<Message>()
  for index, fields in headers {
    mailbox.push(messages.read(index + 1, stored(fields, first + 1h * index), lookups))
  }

  settings = replay.Settings { own_keys: [], first, last: first + 24h, interval: 1h }
  notice = Notice { from: addresses.parse(from) else panic("not an address"), text }
  to_mbox(Notices { inside: notice }, replay.run(settings, mailbox))
}

fn only_header(file: [u8]) -> mime.Headers {
  [reply] = mbox.parse(file) else panic("expected one reply")
  mime.Headers.parse(reply.bytes)
}

test "a whole reply" {
  cause = "From: Ann Lee <ann@x.org>\nSubject: Lunch?\nMessage-ID: <2@x.org>\nReferences: <1@x.org>"
  expect replies_to([cause]).utf8_lossy() == """
    From me@home.org Mon Jan  4 10:00:00 2027
    Date: Mon, 04 Jan 2027 10:00:00 +0000
    From: me@home.org
    To: Ann Lee <ann@x.org>
    Subject: Auto: Lunch?
    Message-ID: <6eab342fbbd79fec9aec439c811dd701@home.org>
    Auto-Submitted: auto-replied
    X-Original-Message-Number: 1
    In-Reply-To: <2@x.org>
    References: <1@x.org> <2@x.org>
    MIME-Version: 1.0
    Content-Type: text/plain; charset=us-ascii
    Content-Transfer-Encoding: 7bit

    I'm away.
    >From Monday I'm back.


    """
}

test "a message with no ID is referred to by its number" {
  header = only_header(replies_to(["Subject: nobody's", "From: ann@x.org"]))
  expect header.get_text("x-original-message-number") == "2"
  expect header.get("in-reply-to") is none and header.get("references") is none
  expect header.get_text("subject") == "Auto: (no subject)"
}

test "copies of one message get replies with different IDs" {
  cause = "From: ann@x.org\nMessage-ID: <1@x.org>"
  ids = mbox.parse(replies_to([cause, cause])).filter_map(reply => messages.read(1, reply).id)
  expect ids.size == 2 and ids[0] != ids[1]
}

test "another responder wouldn't answer a reply" {
  [reply] = mbox.parse(replies_to(["From: ann@x.org"])) else panic("expected one reply")
  expect messages.read(1, reply).flag?.kind == :automatic
}

test "unusual addresses and text survive" {
  address = each("zoë@müller.de", `"a b"@x.org`, "a@[192.0.2.1]")
  text = "Ich bin außer Haus. {"=".repeat(2000)}\n"
  [reply] =
    mbox.parse(replies_to(["From: {address}"], address, text)) else panic("expected one reply")
  (part, problems) = mime.parse(reply.bytes, mime.Limits {})
  expect problems.is_empty() and part.text_strict() == text
  expect part.headers.get_text("to") == address and part.headers.get_text("from") == address
}

test "the longest names, subjects and IDs are written" {
  long = "a".repeat(5000)
  id = "<{"a".repeat(896)}@x>"
  cause = "From: {long} <ann@x.org>\nSubject: {long}\nMessage-ID: {id}\nReferences: {id.repeat(50)}"
  file = replies_to([cause])
  expect only_header(file).get_text("in-reply-to") == id
  expect file.split('\n').all(line => line.size <= 998)
}

// Pieces of an away message that an mbox or a header could take for its own.
table Piece | text: Str {
  separator | "From - Mon Jan  4 10:00:00 2027"
  quote     | ">"
  field     | "Content-Length: 0"
  line_end  | "\n"
  crlf      | "\r\n"
  dot       | "."
  space     | " "
  accent    | "é"
}

test "whatever the away message is, each answer is one reply that holds it" (pieces: List<Piece>) {
  text = "{pieces.map(piece => piece.text).join("")}\n"
  saved = mbox.parse(replies_to(["From: ann@x.org", "From: bob@x.org"], text: text))
  expect saved.size == 2
  for stored_reply in saved {
    (part, problems) = mime.parse(stored_reply.bytes, mime.Limits {})
    expect problems.is_empty()
    expect part.text_strict().replace("\r\n", "\n") == text.replace("\r\n", "\n")
  }
}

type Seconds = Int where -2_208_988_800 <= it <= 253_402_300_799  // the years 1900 to 9999

test "a reply's Date and separator line read back as the receipt time" (seconds: Seconds) {
  received = Moment.from_seconds(seconds)
  settings = replay.Settings { own_keys: [], first: received, last: received, interval: 1h }
  message = messages.read(1, stored("From: ann@x.org\nDate: 1 Jan 2001 00:00 +0000", received))
  notice = Notice { from: addresses.parse("me@home.org") else panic("not an address"), text: away }
  file = to_mbox(Notices { inside: notice }, replay.run(settings, [message]))
  expect zone.parse_email_date(only_header(file).get_text("date") else "")?.moment() == received
  expect mbox.parse(file)[0].received_at == received
}

fn encoded_word(bytes: [u8]) -> Text { "=?utf-8?B?{codec.base64(bytes)}?=" }

test "whatever a sender writes, the reply has its marks and no other recipient" (
  name: List<u8>,
  subject: List<u8>,
  id: Text,
  references: Text,
) {
  cause = """
    From: {encoded_word(name)} <ann@x.org>
    Subject: {encoded_word(concat([subject, "\r\nBcc: eve@x.org"]))}
    Message-ID: <{id.replace("\n", "\n ")}>
    References: <{references.replace("\n", "\n ")}>
    """
  header = only_header(replies_to([cause]))
  recipients = mime.parse_mailboxes_strict(header.get("to") else [])
  expect recipients.map(mailbox => mailbox.address) == ["ann@x.org"] and header.get("bcc") is none
  expect header.get_text("auto-submitted") == "auto-replied"
  expect zone.parse_email_date(header.get_text("date") else "")?.moment()
    == at("2027-01-04T10:00:00Z")
}

test "whatever name Reply-To gives, the reply has that one recipient and nothing from From" (
  name: List<u8>,
) {
  for written in [name, concat([name, "\" <eve@x.org>,\r\nBcc: \"eve"])] {
    file = replies_to(["From: Bob <bob@x.org>\nReply-To: {encoded_word(written)} <ann@x.org>"])
    header = only_header(file)
    recipients = mime.parse_mailboxes_strict(header.get("to") else [])
    expect recipients.map(mailbox => mailbox.address) == ["ann@x.org"] and header.get("bcc") is none
    expect file == replies_to(["From: {encoded_word(written)} <ann@x.org>"])
  }
}
