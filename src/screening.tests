import server/scenarios
import ./helpers { kind_with, message_with, stored }
import ./messages
import ./runs { check_run, mail }

test "mail from a list" {
  fields = each(
    "List-Id: <dev.x.org>",
    "LIST-UNSUBSCRIBE : <mailto:leave@x.org>",
    "List-Post:",
    "Mailing-List: contact dev-help@x.org",
    "X-Mailing-List: dev@x.org",
    "X-BeenThere: dev@x.org",
    "Precedence: list",
    "Precedence: bulk\nList-Id: <dev.x.org>",
    "Sender: owner-dev@x.org",
    "From: dev-request@x.org",
    "Sender: Dev <Dev-Owner@x.org>",
    "Return-Path: <dev-bounces+me=y.org@x.org>",
    "X-Note: wrapped\nwithout an indent\nList-Id: <dev.x.org>",
  )
  expect kind_with(fields) == :list
}

test "bulk mail" {
  fields = each(
    "Precedence: bulk",
    "precedence:JUNK",
    "Precedence:\n\tbulk",
    `Precedence: (a (b; c) \) d)bulk(e)`,
    `Precedence: "bulk"`,
    "Precedence: first-class\nPrecedence: bulk",
    "X-Precedence: bulk",
  )
  expect kind_with(fields) == :bulk
}

test "automatic mail" {
  fields = each(
    "Auto-Submitted: auto-replied",
    "auto-submitted: Auto-Generated; reason=no",
    "Auto-Submitted: (no) anything",
    "Auto-Submitted:",
    "Auto-Submitted: no\nAuto-Submitted: auto-replied",
    "X-Autoreply: yes",
    "X-Autorespond: Hi",
    "Precedence: auto_reply",
    "Precedence: auto-reply",
    "X-Precedence: Auto-Reply",
    "X-Auto-Response-Suppress: DR,OOF",
    "Content-Type: multipart/report; report-type=delivery-status",
    "Content-Type: Multipart / Report",
    "Content-Type: multipart/report\n report-type=delivery-status",
    "Return-Path: <>",
    "Return-Path: < (nobody) >",
    "Return-Path: <>\nstray",
    `Sender: "no\reply"@x.org`,
    "Sender: MAILER-DAEMON",
    "From: Shop <No-Reply+42@x.org>",
  )
  expect kind_with(fields) == :automatic
}

// What may stand on either side of a keyword without changing it.
table Padding | text: Str {
  space       | " "
  fold        | "\n\t"
  crlf_fold   | "\r\n "
  comment     | "(no)"
  nested      | "(a (bulk; b) c)"
  escaped     | `(\) bulk \()`
  backslash   | `(\\)`
}

test "comments and folding neither hide a keyword nor make one" (
  before: List<Padding>,
  after: List<Padding>,
) {
  left = before.map(padding => padding.text).join("")
  right = after.map(padding => padding.text).join("")
  expect kind_with("Precedence:{left}Bulk{right}") == :bulk
  expect kind_with("Precedence:{left}first-class{right}") is none
  expect kind_with("Auto-Submitted:{left}auto-notified{right}") == :automatic
  expect kind_with("Auto-Submitted:{left}{right}") == :automatic
  expect kind_with("Auto-Submitted:{left}No{right}") is none
}

test "an empty envelope sender marks a bounce" {
  bounce = mbox.Message { ..stored("From: ann@x.org"), sender: "<>" }
  expect messages.read(1, bounce).flag?.kind == :automatic
}

test "a header that ends early may hide a list's fields" {
  expect kind_with("stray\nList-Id: <dev.x.org>\nstray\n") == :damaged
}

test "an address that can't be read may be a list's, or the person's own" {
  value = each("<owner-dev@x.org", "bob@x.org, Me <me@x.org", "me@x.org\nstray")
  expect kind_with("{each("From", "Sender", "Return-Path")}: {value}") == :damaged
}

test "a field that says two things is logged as the first kind" {
  fields = each(
    "Precedence: auto_reply, bulk, list",
    "From: noreply@x.org, dev-request@x.org",
    "From: dev-request@x.org, <bob@x.org",
  )
  expect kind_with(fields) == :list
}

test "mail from a person" {
  fields = each(
    "To: dev-request@x.org",
    "Auto-Submitted: no",
    "Auto-Submitted: (really) No; a=b",
    "Precedence: first-class (not bulk)",
    "X-Auto-Response-Suppress: DR, RN",
    "Return-Path: <ann@x.org>",
    "Sender: landowner@x.org",
    "Sender: Ann Lee",
    `Sender: "ann lee"@x.org`,
    "Content-Type: multipart/mixed; name=multipart/report",
    "X-Note: List-Id: <dev.x.org>",
    "\nList-Id: <in.the.body>",
  )
  expect kind_with(fields) is none
}

test "a whole header may end in CR LF, or have no body after it" {
  text = each("From: ann@x.org\r\n\r\nHello.\r\n", "From: ann@x.org\n")
  expect messages.read(1, mbox.Message { bytes: copy text.bytes }).flag is none
}

test "the evidence is the field" {
  expect message_with("Precedence:\n Bulk").flag
    == Flag { kind: :bulk, evidence: "Precedence: Bulk" }
}

const japanese = "Content-Type: text/plain; charset=iso-2022-jp"

// The name is 社員, whose first byte in this charset is a <.
test "a robot is known behind a name that's written in the message's own charset" {
  expect message_with("From: \u{1b}$B<R0w\u{1b}(B <noreply@x.jp>\n{japanese}").flag?.kind
    == :automatic
}

// A kanji is two bytes in ISO-2022-JP, and either may look like ASCII punctuation.
type Row = u8 where '0' <= it <= 'N'
type Cell = u8 where '!' <= it <= '~'

table Correspondent | address: Str            | kind: Kind? {
  person            | "ann@x.jp"              | none
  robot             | "noreply@x.jp"          | :automatic
  list_owner        | "owner-dev@x.jp"        | :list
  list_bounces      | "dev-bounces+me=y@x.jp" | :list
}

test "a sender's address says what kind of mail it is, whatever the name before it" (
  kanji: List<(Row, Cell)>,
) {
  name = kanji.map(((row, cell)) => "{Char(row)}{Char(cell)}").join("")
  for field in ["From", "Sender", "Return-Path"] {
    for sender in Correspondent.all {
      fields = "{field}: \u{1b}$B{name}0!\u{1b}(B <{sender.address}>\n{japanese}"
      expect message_with(fields).flag?.kind == sender.kind
    }
  }
}

test "a file that ends in the middle of a field may have lost a mark" {
  [cut] = mbox.parse("From -\nFrom: shop@x.org\nPrecedence: bu") else panic("it's one message")
  expect messages.read(1, cut).flag?.kind == :damaged
}

// A header that ends with a whole line can't be told from a message that has no body.
test "a message that's cut off is damaged exactly if that was inside a line of its header" {
  line_end = each("\n", "\r\n")
  header = "From: ann@x.org\nSubject: Lunch\n today?\nTo: me@x.org\n".replace("\n", line_end)
  whole = "{header}{line_end}Hello.{line_end}"
  for size in 1..=whole.size {
    bytes = copy whole.bytes[..size]
    is_damaged = messages.read(1, mbox.Message { bytes }).flag?.kind == :damaged
    expect is_damaged == (size < header.size + line_end.size and whole[size - 1] != '\n')
  }
}

test "the log says why each kind of forbidden mail was skipped" with scenarios {
  ann = "From: ann@x.example"
  person = "Auto-Submitted: No (a person)\nPrecedence: first-class (not bulk)"
  check_run(
    "",
    [
      ("MAILER-DAEMON", 8, "List-Unsubscribe: <mailto:leave@x.example>", "A list"),
      ("MAILER-DAEMON", 9, "Precedence: (sale) Bulk", "Bulk"),
      ("MAILER-DAEMON", 10, "Auto-Submitted: auto-generated", "Automatic"),
      ("MAILER-DAEMON", 11, "Return-Path: <>", "A bounce"),
      ("MAILER-DAEMON", 12, "Sender: Me <ME@shop.example>", "Sent by me"),
      ("me@shop.example", 13, "To: me@shop.example", "Mine by its envelope"),
      ("MAILER-DAEMON", 14, person[..], "A person"),
    ].map(((sender, hour, fields, subject)) => {
      mail("{sender} Tue Jan  5 {hour.zero_pad(2)}:00:00 2027", "{ann}\n{fields}", subject)
    }) + ["List-Id: <in.the.body>\n\n"],
    printed: [
      "7\t2027-01-05T14:00:00Z\tann@x.example\tA person",
      "7 messages: 1 answered, 6 skipped",
    ],
    logged: [
      "1 ann@x.example mailing list (List-Unsubscribe: <mailto:leave@x.example>)",
      "2 ann@x.example bulk mail (Precedence: (sale) Bulk)",
      "3 ann@x.example automatic mail (Auto-Submitted: auto-generated)",
      "4 ann@x.example automatic mail (Return-Path: <>)",
      "5 ann@x.example sent from your own address",
      "6 ann@x.example sent from your own address",
    ],
    me: "me@shop.example",
  )
}
