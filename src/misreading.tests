import extra/mbox
import server/scenarios { read_file, run_command, write_file }
import ./addresses
import ./flags
import ./helpers { HighByte, Litter, message_with, reply_to_of }
import ./main { with_tool }
import ./messages
import ./runs { check_run, jan, mail, recipient_of, saved_replies, usual }

test "an address that runs into another isn't lost" {
  expect message_with("From: <me@example.org> <ann@x.org>").flag?.kind == :damaged
}

test "an odd name doesn't make an address damaged" {
  value = each(
    "me@example.org <ann@x.org>",
    `"Bob <bob@x.org> via Ann" <ann@x.org>`,
    `"a \" <bob@x.org>" <ann@x.org> (not <bob@x.org> (really))`,
    "<Ann> <ann@x.org>",
    "Ann -> Sales <ann@x.org>",
    "Ann :-( <ann@x.org>",
    `Ann 6" <ann@x.org>`,
    "Team: Ann <ann@x.org> , Bob <bob@x.org>;",
    "<@relay.org:ann@x.org>",
    "<ann@[IPv6:::1]>",
  )
  expect message_with("From: {value}").flag is none
}

test "whatever is around an address in angle brackets, it's an origin or the message is flagged" (
  before: List<Litter>,
  after: List<Litter>,
) {
  value = "{before.map(litter => litter.text).join("")}<me@example.org>"
    + after.map(litter => litter.text).join("")
  for field in ["From", "Sender", "Return-Path"] {
    message = message_with("{field}: {value}\nFrom: ann@x.org")
    expect message.origins.has(addresses.key("me@example.org")) or message.flag is not none
  }
}

// Before a <, it would be a display name.
test "whatever follows a bare address, it's an origin or the message is flagged" (
  after: List<Litter>,
) {
  rest = after.filter(litter => litter is not :opening | :bracketed).map(litter => litter.text)
  message = message_with("From: ann@x.org\nSender: me@example.org{rest.join("")}")
  expect message.origins.has(addresses.key("me@example.org")) or message.flag is not none
}

// The parts of a display name, or of a group's.
table NamePart   | text: Str                | is_word: Bool | is_address: Bool {
  word           | "Ann"                    | true          | false
  sign           | "@"                      | true          | false
  handle         | "@acme"                  | true          | false
  unfinished     | "Ann@"                   | true          | false
  escaped        | `Lee\,`                  | true          | false
  quoted         | `"me@x.org via: a, <b>"` | true          | false
  comment        | "(me@x.org via: a, <b>)" | false         | false
  address        | "me@x.org"               | true          | true
  quoted_address | `"m e"@x.org`            | true          | true
  literal        | "me@[IPv6:::1]"          | true          | true
}

// Checks that Bob's entry is damaged, or else read as his, wherever it stands.
fn check_entry(entry: Str, runs_together: Bool) {
  kind: flags.Kind? = if runs_together { :damaged } else { none }
  for start in ["", "Nobody:;, ", "Team: ", "Ann @ Acme <nobody>, "] {
    for field in ["From", "Sender", "Return-Path"] {
      expect message_with("{field}: {start}{entry}").flag?.kind == kind
      expect message_with("{field}: cho@y.org, {start}{entry}, dan@y.org").flag?.kind == kind
    }

    expect reply_to_of("Reply-To: {start}{entry}, dan@y.org")?.address.as_str()
      == if runs_together { none } else { "bob@y.org" }
    expect reply_to_of("Reply-To: cho@y.org, {start}{entry}")?.address.as_str() == "cho@y.org"
  }
}

test "an address runs into the next exactly if words follow it before a <, or it names a group" (
  parts: List<NamePart>,
) {
  // Most long names have an address among their words, so each beginning is tried too.
  for size in 0..=min(parts.size, 6) {
    words = parts[..size].filter(part => part.is_word)
    last_left_out = words.first_items(max(words.size - 1, 0))
    for gap in [" ", "\n\t", " (a) "] {
      name = parts[..size].map(part => part.text).join(gap)
      check_entry("{name}{gap}<bob@y.org>", last_left_out.any(part => part.is_address))
      check_entry("{name}: bob@y.org;", words.any(part => part.is_address))
    }
  }
}

test "an address runs into the next whatever divides it from the words after it" {
  entry = each(
    "me@x.org(a)Bob <bob@y.org>",
    `me@x.org"Bob"<bob@y.org>`,
    `me@x.org "Bob <bob@y.org>`,
    "me@x.org <Lee, Bob> <bob@y.org>",
    "<Me> me@x.org Bob <bob@y.org>",
    "<Me> me@x.org: bob@y.org",
  )
  check_entry(entry, runs_together: true)
}

test "the colons of a route or a domain literal don't make a group" {
  check_entry("<@a.org,@b.org:bob@y.org>", runs_together: false)
  expect message_with("From: bob@[IPv6:::1]").flag is none
}

type Insert = byte(HighByte) | letter | accent | replacement | escape(HighByte) | comment

fn Insert.bytes(self) -> List<u8> {
  match self {
    :byte(byte) => [byte]
    :letter => ['a']
    :accent => copy "ü".bytes
    :replacement => copy "\u{fffd}".bytes
    :escape(byte) => copy "{Char.of(0x10fe00 + u32(byte)) else panic("it's a character")}".bytes
    :comment => copy "(c)".bytes
  }
}

fn read_header(header: [u8]) -> messages.Message {
  messages.read(
    1,
    mbox.Message { bytes: concat([header, "\n\n"]) },
    messages.Lookups { reads_reply_to: true },
  )
}

test "an address is taken as it's written or not at all, and its name makes no difference" (
  inserts: List<Insert>,
) {
  for size in 0..=inserts.size {
    middle = inserts[..size].flat_map(insert => insert.bytes())
    is_damaged = middle.utf8() is none
      or inserts[..size].any(insert => insert is :replacement | :escape(_) | :comment)
    for address in [concat(["a", middle, "z@x.org"]), concat(["ann@a", middle, "z.org"])] {
      for field in ["From", "Sender", "Return-Path"] {
        message = read_header(concat([field, ": <", address, ">"]))
        if is_damaged { expect message.flag?.kind == :damaged }
        if message.flag is none and message.author?.contact() is some(author) {
          expect author.address.as_str().bytes == address
        }
      }

      if read_header(concat(["Reply-To: ", address])).reply_to is some(asked) {
        expect not is_damaged and asked.address.as_str().bytes == address
      }
    }

    named =
      read_header(concat(["From: ", middle, " <zoë@x.org>\nReply-To: ", middle, " <b@x.org>"]))
    expect named.flag is none and named.author?.contact()?.address.as_str() == "zoë@x.org"
    expect named.reply_to?.address.as_str() == "b@x.org"
  }
}

test "a comment beside an address, its @ or a dot changes nothing" {
  value = each("(a)ann.lee@y.org(b)", "<(a)ann.lee@y.org(b)>", "ann(a).(b)lee(c)@(d)y.org")
  expect message_with("From: {value}").flag is none
  expect reply_to_of("Reply-To: {value}")?.address.as_str() == "ann.lee@y.org"
}

// ## Whole runs
test "the second of two addresses with no comma between them isn't answered" with scenarios {
  check_run(
    "--use-reply-to",
    [
      mail(jan(5, 9), "From: a@x.example\nReply-To: ann@home.example Bob <bob@y.example>", "Name"),
      mail(jan(5, 10), "From: b@x.example\nReply-To: a@z.example Bcc: evil@e.example", "Group"),
      mail(jan(5, 11), "From: me@example.org Ann <ann@x.example>", "Mine first"),
      mail(jan(5, 12), "From: cho@z.example Dan <dan@w.example>\nReply-To: eva@y.example", "Two"),
      mail(
        jan(5, 13),
        "From: c@x.example\nReply-To: ann@home.example, Bob <bob@y.example>",
        "Comma",
      ),
    ],
    printed: [
      "1\t2027-01-05T09:00:00Z\ta@x.example\tName",
      "2\t2027-01-05T10:00:00Z\tb@x.example\tGroup",
      "5\t2027-01-05T13:00:00Z\tann@home.example\tComma",
      "5 messages: 3 answered, 2 skipped",
    ],
    logged: [
      "3 ann@x.example damaged header (From: me@example.org Ann <ann@x.example>)",
      "4 dan@w.example damaged header (From: cho@z.example Dan <dan@w.example>)",
    ],
    to: ["a@x.example", "b@x.example", "ann@home.example"],
  )
}

test "a display name may have an @, or end with an address" with scenarios {
  check_run(
    "--use-reply-to",
    [
      mail(jan(5, 9), "From: me@example.org <ann@x.example>", "An address"),
      mail(jan(5, 10), "From: Ann @ Acme <ann@acme.example>", "A sign"),
      mail(jan(5, 11), `From: "bob@y.example via Forms" <forms@y.example>`, "Quoted"),
      mail(
        jan(5, 12),
        "From: a@x.example\nReply-To: cho@z.example (Cho) <cho@z.example>",
        "Comment",
      ),
      mail(jan(5, 13), "From: Dan dan@w.example <dan@w.example>", "Last"),
    ],
    printed: [
      "1\t2027-01-05T09:00:00Z\tann@x.example\tAn address",
      "2\t2027-01-05T10:00:00Z\tann@acme.example\tA sign",
      "3\t2027-01-05T11:00:00Z\tforms@y.example\tQuoted",
      "4\t2027-01-05T12:00:00Z\tcho@z.example\tComment",
      "5\t2027-01-05T13:00:00Z\tdan@w.example\tLast",
      "5 messages: 5 answered, 0 skipped",
    ],
    logged: [],
    to: [
      `"me@example.org" <ann@x.example>`,
      `"Ann @ Acme" <ann@acme.example>`,
      `"bob@y.example via Forms" <forms@y.example>`,
      `"cho@z.example" <cho@z.example>`,
      `"Dan dan@w.example" <dan@w.example>`,
    ],
  )
}

test "an address with U+FFFD, or that can't be printed, isn't answered" with scenarios {
  garbled = "info@m\u{fffd}ller.example"
  check_run(
    "--use-reply-to",
    [
      mail(jan(5, 9), "From: {garbled}", "Garbled From"),
      mail(jan(5, 10), "From: {garbled}\nReply-To: ann@home.example", "With Reply-To"),
      mail(jan(5, 11), "From: a\u{10fe80}@x.example", "Unprintable From"),
      mail(jan(5, 12), "From: forms@shop.example\nReply-To: {garbled}", "Garbled Reply-To"),
      mail(jan(5, 13), "From: M\u{fffd}ller <info@x.example>", "Garbled name"),
      mail(jan(5, 14), "From: info@müller.example", "Well written"),
    ],
    printed: [
      "4\t2027-01-05T12:00:00Z\tforms@shop.example\tGarbled Reply-To",
      "5\t2027-01-05T13:00:00Z\tinfo@x.example\tGarbled name",
      "6\t2027-01-05T14:00:00Z\tinfo@müller.example\tWell written",
      "6 messages: 3 answered, 3 skipped",
    ],
    logged: [
      "1 - damaged header (From: {garbled})",
      "2 - damaged header (From: {garbled})",
      "3 - damaged header (From: a\u{fffd}@x.example)",
    ],
    to: ["forms@shop.example", "M\u{fffd}ller <info@x.example>", "info@müller.example"],
  )
}

test "two Latin-1 addresses are answered only if their charset is declared" with scenarios {
  (content_type, recipients) = each(
    ("text/plain; charset=iso-8859-1", "info@müller.example info@möller.example"),
    ("text/plain", ""),
    ("text/plain; charset=utf-8", ""),
  )
  start = "From {jan(4, 10)}\nContent-Type: {content_type}\nFrom: info@m"
  end = "ller.example\n\n"
  with_tool(() => {
    write_file("in", concat([start, [0xfc], end, start, [0xf6], end]))
    expect run_command(usual).exit_code == 0
    expect saved_replies().map(reply => recipient_of(reply)).join(" ") == recipients
    expect read_file("log")?.count("damaged header") == 2 - saved_replies().size
  })
}

test "a comment inside an address doesn't join two words into a new one" with scenarios {
  check_run(
    "--use-reply-to",
    [
      mail(jan(5, 9), "From: me@example.org(Me)Ann", "From"),
      mail(jan(5, 10), "From: bob@x.example\nReply-To: Cho(at home)cho@z.example", "Reply-To"),
    ],
    printed: [
      "2\t2027-01-05T10:00:00Z\tbob@x.example\tReply-To",
      "2 messages: 1 answered, 1 skipped",
    ],
    logged: ["1 me@example.orgAnn damaged header (From: me@example.org(Me)Ann)"],
    to: ["bob@x.example"],
  )
}
