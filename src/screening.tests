import sim
import ./helpers { message_with, stored }
import ./messages

fn kind_of(fields: Str) -> Kind? {
  message_with("From: ann@x.org\n{fields}\nSubject: Hi").flag?.kind
}

test "mail from a list" {
  fields = each(
    "List-Id: <dev.x.org>",
    "LIST-UNSUBSCRIBE : <mailto:leave@x.org>",
    "List-Post:",
    "Mailing-List: contact dev-help@x.org",
    "X-Mailing-List: dev@x.org",
    "X-BeenThere: dev@x.org",
    "Precedence: list",
    "Precedence: bulk\nList-Id: <dev.x.org>",
    "Sender: owner-dev@x.org",
    "From: dev-request@x.org",
    "Sender: Dev <Dev-Owner@x.org>",
    "Return-Path: <dev-bounces+me=y.org@x.org>",
    "X-Note: wrapped\nwithout an indent\nList-Id: <dev.x.org>",
  )
  expect kind_of(fields) == :list
}

test "bulk mail" {
  fields = each(
    "Precedence: bulk",
    "precedence:JUNK",
    "Precedence:\n\tbulk",
    `Precedence: (a (b; c) \) d)bulk(e)`,
    `Precedence: "bulk"`,
    "Precedence: first-class\nPrecedence: bulk",
    "X-Precedence: bulk",
  )
  expect kind_of(fields) == :bulk
}

test "automatic mail" {
  fields = each(
    "Auto-Submitted: auto-replied",
    "auto-submitted: Auto-Generated; reason=no",
    "Auto-Submitted: (no) anything",
    "Auto-Submitted:",
    "Auto-Submitted: no\nAuto-Submitted: auto-replied",
    "X-Autoreply: yes",
    "X-Autorespond: Hi",
    "Precedence: auto_reply",
    "Precedence: auto-reply",
    "X-Precedence: Auto-Reply",
    "X-Auto-Response-Suppress: DR,OOF",
    "Content-Type: multipart/report; report-type=delivery-status",
    "Content-Type: Multipart / Report",
    "Content-Type: multipart/report\n report-type=delivery-status",
    "Return-Path: <>",
    "Return-Path: < (nobody) >",
    "Return-Path: <>\nstray",
    `Sender: "no\reply"@x.org`,
    "Sender: MAILER-DAEMON",
    "From: Shop <No-Reply+42@x.org>",
  )
  expect kind_of(fields) == :automatic
}

test "every robot's name is known in each field that names a sender" {
  name = each("mailer-daemon", "noreply", "no-reply", "donotreply", "do-not-reply")
  expect kind_of("{each("From", "Sender", "Return-Path")}: <{name}@x.org>") == :automatic
}

// What may stand on either side of a keyword without changing it.
table Padding | text: Str {
  space       | " "
  fold        | "\n\t"
  crlf_fold   | "\r\n "
  comment     | "(no)"
  nested      | "(a (bulk; b) c)"
  escaped     | `(\) bulk \()`
  backslash   | `(\\)`
}

test "comments and folding neither hide a keyword nor make one" (
  before: List<Padding>,
  after: List<Padding>,
) {
  left = before.map(padding => padding.text).join("")
  right = after.map(padding => padding.text).join("")
  expect kind_of("Precedence:{left}Bulk{right}") == :bulk
  expect kind_of("Precedence:{left}first-class{right}") is none
  expect kind_of("Auto-Submitted:{left}auto-notified{right}") == :automatic
  expect kind_of("Auto-Submitted:{left}{right}") == :automatic
  expect kind_of("Auto-Submitted:{left}No{right}") is none
}

test "an empty envelope sender marks a bounce" {
  bounce = mbox.Message { ..stored("From: ann@x.org"), sender: "<>" }
  expect messages.read(1, bounce).flag?.kind == :automatic
}

test "a header that ends early may hide a list's fields" {
  expect kind_of("stray\nList-Id: <dev.x.org>\nstray\n") == :damaged
}

test "an address that can't be read may be a list's, or the person's own" {
  value = each("<owner-dev@x.org", "bob@x.org, Me <me@x.org", "me@x.org\nstray")
  expect kind_of("{each("From", "Sender", "Return-Path")}: {value}") == :damaged
}

test "a field that says two things is logged as the first kind" {
  fields = each(
    "Precedence: auto_reply, bulk, list",
    "From: noreply@x.org, dev-request@x.org",
    "From: dev-request@x.org, <bob@x.org",
  )
  expect kind_of(fields) == :list
}

test "mail from a person" {
  fields = each(
    "To: dev-request@x.org",
    "Auto-Submitted: no",
    "Auto-Submitted: (really) No; a=b",
    "Precedence: first-class (not bulk)",
    "X-Auto-Response-Suppress: DR, RN",
    "Return-Path: <ann@x.org>",
    "Sender: landowner@x.org",
    "Sender: Ann Lee",
    `Sender: "ann lee"@x.org`,
    "Content-Type: multipart/mixed; name=multipart/report",
    "X-Note: List-Id: <dev.x.org>",
    "\nList-Id: <in.the.body>",
  )
  expect kind_of(fields) is none
}

test "a whole header may end in CR LF, or have no body after it" {
  text = each("From: ann@x.org\r\n\r\nHello.\r\n", "From: ann@x.org\n")
  expect messages.read(1, mbox.Message { bytes: copy text.bytes }).flag is none
}

test "the evidence is the field" {
  expect message_with("Precedence:\n Bulk").flag
    == Flag { kind: :bulk, evidence: "Precedence: Bulk" }
}

const japanese = "Content-Type: text/plain; charset=iso-2022-jp"

// The name is 社員, whose first byte in this charset is a <.
test "a robot is known behind a name that's written in the message's own charset" {
  expect message_with("From: \u{1b}$B<R0w\u{1b}(B <noreply@x.jp>\n{japanese}").flag?.kind
    == :automatic
}

// A kanji is two bytes in ISO-2022-JP, and either may look like ASCII punctuation.
type Row = u8 where '0' <= it <= 'N'
type Cell = u8 where '!' <= it <= '~'

table Correspondent | address: Str            | kind: Kind? {
  person            | "ann@x.jp"              | none
  robot             | "noreply@x.jp"          | :automatic
  list_owner        | "owner-dev@x.jp"        | :list
  list_bounces      | "dev-bounces+me=y@x.jp" | :list
}

test "a sender's address says what kind of mail it is, whatever the name before it" (
  kanji: List<(Row, Cell)>,
) {
  name = kanji.map(((row, cell)) => "{Char(row)}{Char(cell)}").join("")
  for field in ["From", "Sender", "Return-Path"] {
    for sender in Correspondent.all {
      fields = "{field}: \u{1b}$B{name}0!\u{1b}(B <{sender.address}>\n{japanese}"
      expect message_with(fields).flag?.kind == sender.kind
    }
  }
}

fn kind_with_envelope(sender: Str) -> Kind? {
  messages.read(1, mbox.Message { ..stored("From: bob@x.org"), sender }).flag?.kind
}

test "a list may only be named on the separator line" {
  expect kind_with_envelope("dev-bounces@x.org") == :list
}

test "an envelope sender says the same on the separator line as in Return-Path" {
  name =
    each("ann", "noreply", "Do-Not-Reply", "owner-dev", "dev-request", "dev-owner", "landowner")
  address = each("{name}{each("", "+tag")}{each("", "@x.org")}", "")
  kind = kind_of("Return-Path: <{address}>")
  expect kind_with_envelope("<{address}>") == kind
  if address != "" { expect kind_with_envelope(address) == kind }
}

// Reads a message whose separator line ends with this text.
fn message_after(separator: Str) -> messages.Message {
  text = "From {separator}\nReceived: by mx; 5 Jan 2027 09:30 +0100\nFrom: bob@x.org\n\n"
  found = mbox.parse(text) catch e { panic("{e}") }
  [only] = found else panic("it's one message")
  messages.read(1, only)
}

test "a robot on the separator line is known behind a route, or before a tab" {
  start = each("<@relay.org:postmaster@x.org> ", "postmaster\t")
  expect message_after("{start}Mon Jan  4 10:00:00 2027").flag?.kind == :automatic
}

test "however a separator is written, its sender counts as in Return-Path, whatever its time" {
  address = each("", "ann@x.org", "postmaster", "no_reply+7@x.org", "listserv@x.org")
  path = if address == "" {
    "<>"
  } else {
    each("{address}", "<{address}>", "<@a.org:{address}>", "<@a.org,@b.org:{address}>")
  }

  start = "{each("", " ", "\t")}{path}{each(" ", "  ", "\t", "\t ", " \t")}"
  message = message_after("{start}Mon Jan  4 10:00:00 2027")
  expect message.flag?.kind == kind_of("Return-Path: <{address}>")
  expect message.origins.has(addresses.key(address))
  for time in ["Thu Jan  1 00:00:00 1970", "Tue Jan 19 09:00 PST 2027"] {
    other = message_after("{start}{time}")
    expect other.flag == message.flag and other.origins == message.origins
  }
}

// Some programs write these for every message.
test "a placeholder on the separator line says nothing" {
  expect kind_with_envelope(each("", "-", "MAILER-DAEMON", "mailer-daemon@x.org", "123@xxx"))
    is none
}

// The words of robots' names, and some that only resemble them.
type Word =
  | no
  | do
  | reply
  | noreply
  | donotreply
  | postmaster
  | listserv
  | majordomo
  | bruno
  | noreplyfan

type Phrase = word(Word) | no_reply | do_not_reply | do_not | not_reply

fn Phrase.words(self) -> List<Text> {
  match self {
    :word(word) => [word.name]
    :no_reply => ["no", "reply"]
    :do_not_reply => ["do", "not", "reply"]
    :do_not => ["do", "not"]
    :not_reply => ["not", "reply"]
  }
}

// What a name that's made of these words says about its mail.
fn kind_of_words(words: [Text]) -> Kind? {
  spaced = " {words.join(" ")} "
  if spaced is " listserv " | " majordomo " { return :list }
  signs = [" noreply ", " donotreply ", " no reply ", " do not reply "]
  if spaced == " postmaster " or signs.any(sign => spaced.contains(sign)) { return :automatic }
  none
}

table Joint  | text: Str {
  dash       | "-"
  underscore | "_"
  dot        | "."
  double     | "_-"
}

// Returns an address with these words before its @, and a robot's names where they don't count.
fn drawn_address(words: [Text]) -> Text {
  var name = ""
  for index, word in words {
    if index > 0 { name.add(sim.one_of(Joint.all).text) }
    name.add(if Sim.below(2) == 0 { word } else { word.upper_ascii() })
  }

  "{name}{sim.one_of(["", "+7", "+noreply", "+a.no-reply+b"])}@noreply.example"
}

test "a name's words say what kind of mail it is, wherever a sender is named" (
  first: Phrase,
  rest: List<Phrase>,
) {
  words = first.words() + rest.flat_map(phrase => phrase.words())

  // Few long names are a person's, so each beginning is tried too.
  for size in 1..=words.size {
    address = drawn_address(words[..size])
    kind = kind_of_words(words[..size])
    expect kind_with_envelope(address) == kind
    for field in ["From", "Sender", "Return-Path"] {
      expect kind_of("{field}: <{address}>") == kind
    }

    expect kind_of("To: {address}\nReply-To: {address}") is none

    redirected = stored("From: ann@x.org\nReply-To: {address}")
    message = messages.read(1, redirected, messages.Filters { uses_reply_to: true })
    is_too_long = address.size > 254  // No reply can go to such an address.
    expect message.flag is none and (message.reply_to is none) == (kind is not none or is_too_long)
  }
}

test "a list's name outweighs a robot's word in it" {
  expect kind_of("Sender: {each("noreply-bounces", "owner-no_reply")}@x.org") == :list
}

test "an address that runs into another isn't lost" {
  expect message_with("From: <me@example.org> <ann@x.org>").flag?.kind == :damaged
}

test "an odd name doesn't make an address damaged" {
  value = each(
    "me@example.org <ann@x.org>",
    `"Bob <bob@x.org> via Ann" <ann@x.org>`,
    `"a \" <bob@x.org>" <ann@x.org> (not <bob@x.org> (really))`,
    "<Ann> <ann@x.org>",
    "Ann -> Sales <ann@x.org>",
    "Ann :-( <ann@x.org>",
    `Ann 6" <ann@x.org>`,
    "Team: Ann <ann@x.org> , Bob <bob@x.org>;",
    "<@relay.org:ann@x.org>",
    "<ann@[IPv6:::1]>",
  )
  expect message_with("From: {value}").flag is none
}

test "a file that ends in the middle of a field may have lost a mark" {
  [cut] = mbox.parse("From -\nFrom: shop@x.org\nPrecedence: bu") else panic("it's one message")
  expect messages.read(1, cut).flag?.kind == :damaged
}

// A header that ends with a whole line can't be told from a message that has no body.
test "a message that's cut off is damaged exactly if that was inside a line of its header" {
  line_end = each("\n", "\r\n")
  header = "From: ann@x.org\nSubject: Lunch\n today?\nTo: me@x.org\n".replace("\n", line_end)
  whole = "{header}{line_end}Hello.{line_end}"
  for size in 1..=whole.size {
    bytes = copy whole.bytes[..size]
    is_damaged = messages.read(1, mbox.Message { bytes }).flag?.kind == :damaged
    expect is_damaged == (size < header.size + line_end.size and whole[size - 1] != '\n')
  }
}

test "a stray line in Content-Type doesn't keep another from being noticed" {
  expect kind_of("Content-Type: text/plain\nstray\nSender: me@x.org\n<bob@x.org>") == :damaged
}

test "the lines before a stray one are read in the message's own charset" {
  content_type = "Content-Type: text/plain;\ncharset=iso-2022-jp"
  sender = "Sender: \u{1b}$B<R0w\u{1b}(B"
  expect kind_of("{content_type}\n{sender} <bob@x.jp>\nX Mailer: Foo") is none
  expect kind_of("{content_type}\n{sender} <MAILER-DAEMON>\n<bob@x.jp>") == :automatic
}
