import ./helpers { HighByte, at, message_with, stored }

test "the sender is the first author" {
  message = message_with("From: =?utf-8?Q?Zo=C3=AB?= <Zoe@x.org>, b@x.org\nReply-To: c@x.org")
  expect message.sender is some(zoe)
    and zoe.name == "Zoë"
    and zoe.address.as_str() == "Zoe@x.org"
    and zoe.key == addresses.key("zoe@x.org")
}

test "a message may have no sender" {
  fields = each("Subject: Hi", "From:", "From: <>", "From: root", "From: a@x.org, <b@x.org")
  expect message_with(fields).sender is none
}

test "every address that it was sent from is an origin" {
  fields =
    "From: a@x.org, B@x.org\nFrom: c@x.org\nSender: d@x.org\nReturn-Path: <e@x.org>\nTo: f@x.org"
  message = read(1, mbox.Message { ..stored(fields), sender: "<g@x.org>" })
  expect message.origins
    == ["g", "a", "b", "c", "d", "e"].map(name => addresses.key("{name}@x.org"))
}

test "the subject is decoded to one line" {
  expect message_with("Subject: =?utf-8?Q?caf=C3=A9=0ABcc:_x?=\n today").subject
    == "café Bcc: x today"
}

// What a careless program may leave on either side of an address.
table Litter | text: Str {
  space      | " "
  tab        | "\t"
  fold       | "\n\t"
  comma      | ","
  semicolon  | ";"
  opening    | "<"
  closing    | ">"
  word       | " word "
  comment    | "(a, <b@x.org>)"
  quoted     | `"c, <d@x.org>"`
  bare       | " bob@x.org "
  bracketed  | "<bob@x.org>"
}

test "whatever is around an address in angle brackets, it's an origin or the message is flagged" (
  before: List<Litter>,
  after: List<Litter>,
) {
  value = "{before.map(litter => litter.text).join("")}<me@example.org>"
    + after.map(litter => litter.text).join("")
  for field in ["From", "Sender", "Return-Path"] {
    message = message_with("{field}: {value}\nFrom: ann@x.org")
    expect message.origins.has(addresses.key("me@example.org")) or message.flag is not none
  }
}

// Before a <, it would be a display name.
test "whatever follows a bare address, it's an origin or the message is flagged" (
  after: List<Litter>,
) {
  rest = after.filter(litter => litter is not :opening | :bracketed).map(litter => litter.text)
  message = message_with("From: ann@x.org\nSender: me@example.org{rest.join("")}")
  expect message.origins.has(addresses.key("me@example.org")) or message.flag is not none
}

// Whatever Reply-To says, it mustn't flag the message or count as an origin.
fn reply_to_of(fields: Str) -> Contact? {
  message = read(1, stored("From: Form <form@x.org>\n{fields}"), Filters { uses_reply_to: true })
  expect message.flag is none and message.origins == message_with("From: form@x.org").origins
  message.reply_to
}

test "Reply-To is only read on request" {
  expect message_with("From: form@x.org\nReply-To: ann@y.org").reply_to is none
}

test "Reply-To gives its first address, with that address's own name" {
  (value, name) = each(
    ("ann@y.org", ""),
    ("Lee, Ann <ann@y.org>, Bob <bob@y.org>", "Lee, Ann"),
    ("\n \"bob@y.org, <cho@y.org>\" <ann@y.org> (at home)", "bob@y.org, <cho@y.org>"),
    ("=?utf-8?Q?Ann=0ABcc:_Zo=C3=AB?= <ann@y.org>", "Ann Bcc: Zoë"),
    ("Team: ann@y.org, Bob <bob@y.org>;", ""),
    ("Nobody:;, Team: Ann <ann@y.org>;", "Ann"),
    ("nobody, <>, ann@y.org", ""),
    ("ann@y.org\nReply-To: Bob <bob@y.org>", ""),
  )
  expect reply_to_of("reply-TO: {value}") is some(ann)
    and ann.name == name
    and ann.address.as_str() == "ann@y.org"
}

test "a later address or field doesn't stand in for one that's unusable" {
  value = each(
    "Ann <ann@y.org",
    "ann@y.org>",
    "Ann Lee ann@y.org",
    "<ann@y.org> <bob@y.org>",
    "nobody, <ann@y.org> bob@y.org",
    "ann@",
    "ann\u{10fe80}@y.org",
    "No-Reply+7@y.org",
    "MAILER-DAEMON@y.org",
    "Dev <dev-request@y.org>",
  )
  expect reply_to_of("Reply-To: {value}{each("", ", cho@y.org", "\nReply-To: cho@y.org")}") is none
  expect reply_to_of("Reply-To: {each("", "nobody", "<>", "Team:;")}\nReply-To: cho@y.org") is none
}

test "an address in Reply-To is usable up to SMTP's 254 bytes" {
  expect reply_to_of("Reply-To: {"a".repeat(248)}@y.org") is not none
  expect reply_to_of("Reply-To: {"a".repeat(249)}@y.org") is none
}

test "nothing after the first address's comma changes what Reply-To gives" (after: List<Litter>) {
  rest = after.map(litter => litter.text).join("")
  for first in ["ann@y.org", "Ann <ann@y.org>", "Team: ann@y.org"] {
    expect reply_to_of("Reply-To: {first},{rest}") is some(ann)
      and ann.address.as_str() == "ann@y.org"
      and reply_to_of("Reply-To: {first}")?.name == ann.name
  }
}

// The parts of a display name, or of a group's.
table NamePart   | text: Str                | is_word: Bool | is_address: Bool {
  word           | "Ann"                    | true          | false
  sign           | "@"                      | true          | false
  handle         | "@acme"                  | true          | false
  unfinished     | "Ann@"                   | true          | false
  escaped        | `Lee\,`                  | true          | false
  quoted         | `"me@x.org via: a, <b>"` | true          | false
  comment        | "(me@x.org via: a, <b>)" | false         | false
  address        | "me@x.org"               | true          | true
  quoted_address | `"m e"@x.org`            | true          | true
  literal        | "me@[IPv6:::1]"          | true          | true
}

// Checks that Bob's entry is damaged, or else read as his, wherever it stands.
fn check_entry(entry: Str, runs_together: Bool) {
  kind: flags.Kind? = if runs_together { :damaged } else { none }
  for start in ["", "Nobody:;, ", "Team: ", "Ann @ Acme <nobody>, "] {
    for field in ["From", "Sender", "Return-Path"] {
      expect message_with("{field}: {start}{entry}").flag?.kind == kind
      expect message_with("{field}: cho@y.org, {start}{entry}, dan@y.org").flag?.kind == kind
    }

    expect reply_to_of("Reply-To: {start}{entry}, dan@y.org")?.address.as_str()
      == if runs_together { none } else { "bob@y.org" }
    expect reply_to_of("Reply-To: cho@y.org, {start}{entry}")?.address.as_str() == "cho@y.org"
  }
}

test "an address runs into the next exactly if words follow it before a <, or it names a group" (
  parts: List<NamePart>,
) {
  // Most long names have an address among their words, so each beginning is tried too.
  for size in 0..=min(parts.size, 6) {
    words = parts[..size].filter(part => part.is_word)
    last_left_out = words.first_items(max(words.size - 1, 0))
    for gap in [" ", "\n\t", " (a) "] {
      name = parts[..size].map(part => part.text).join(gap)
      check_entry("{name}{gap}<bob@y.org>", last_left_out.any(part => part.is_address))
      check_entry("{name}: bob@y.org;", words.any(part => part.is_address))
    }
  }
}

test "an address runs into the next whatever divides it from the words after it" {
  entry = each(
    "me@x.org(a)Bob <bob@y.org>",
    `me@x.org"Bob"<bob@y.org>`,
    `me@x.org "Bob <bob@y.org>`,
    "me@x.org <Lee, Bob> <bob@y.org>",
    "<Me> me@x.org Bob <bob@y.org>",
    "<Me> me@x.org: bob@y.org",
  )
  check_entry(entry, runs_together: true)
}

test "the colons of a route or a domain literal don't make a group" {
  check_entry("<@a.org,@b.org:bob@y.org>", runs_together: false)
  expect message_with("From: bob@[IPv6:::1]").flag is none
}

type Insert = byte(HighByte) | letter | accent | replacement | escape(HighByte) | comment

fn Insert.bytes(self) -> List<u8> {
  match self {
    :byte(byte) => [byte]
    :letter => ['a']
    :accent => copy "ü".bytes
    :replacement => copy "\u{fffd}".bytes
    :escape(byte) => copy "{Char.of(0x10fe00 + u32(byte)) else panic("it's a character")}".bytes
    :comment => copy "(c)".bytes
  }
}

fn read_header(header: [u8]) -> Message {
  read(1, mbox.Message { bytes: concat([header, "\n\n"]) }, Filters { uses_reply_to: true })
}

test "an address is taken as it's written or not at all, and its name makes no difference" (
  inserts: List<Insert>,
) {
  for size in 0..=inserts.size {
    middle = inserts[..size].flat_map(insert => insert.bytes())
    is_damaged = middle.utf8() is none
      or inserts[..size].any(insert => insert is :replacement | :escape(_) | :comment)
    for address in [concat(["a", middle, "z@x.org"]), concat(["ann@a", middle, "z.org"])] {
      for field in ["From", "Sender", "Return-Path"] {
        message = read_header(concat([field, ": <", address, ">"]))
        if is_damaged { expect message.flag?.kind == :damaged }
        if message.flag is none and message.sender is some(author) {
          expect author.address.as_str().bytes == address
        }
      }

      if read_header(concat(["Reply-To: ", address])).reply_to is some(asked) {
        expect not is_damaged and asked.address.as_str().bytes == address
      }
    }

    named =
      read_header(concat(["From: ", middle, " <zoë@x.org>\nReply-To: ", middle, " <b@x.org>"]))
    expect named.flag is none and named.sender?.address.as_str() == "zoë@x.org"
    expect named.reply_to?.address.as_str() == "b@x.org"
  }
}

test "a comment beside an address, its @ or a dot changes nothing" {
  value = each("(a)ann.lee@y.org(b)", "<(a)ann.lee@y.org(b)>", "ann(a).(b)lee(c)@(d)y.org")
  expect message_with("From: {value}").flag is none
  expect reply_to_of("Reply-To: {value}")?.address.as_str() == "ann.lee@y.org"
}

test "a stray line gives IDs only if it's a wrapped value" {
  stray = "X Copy: <bob@y.org>"
  expect message_with("Message-ID: 1@x\n{stray}\nSubject: Hi").id == "1@x"
  expect message_with("Message-ID:\n<1@x>\nSubject: Hi").id == "1@x"
  expect message_with("References: <1@x>\n<2@x> (10:00)\n{stray}\nSubject: Hi").earlier_ids
    == ["1@x", "2@x"]
}
