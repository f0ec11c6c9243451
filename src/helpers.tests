import time
import extra/mbox
import ./flags
import ./messages

pub type HighByte = u8 where it >= 128

pub fn at(text: Str) -> Moment { time.parse(text) else panic("not a time") }

// Returns a message as the mbox reader would, with these fields as its header.
pub fn stored(fields: Str, received_at: Moment? = at("2027-01-04T10:00:00Z")) -> mbox.Message {
  mbox.Message { bytes: copy "{fields}\n\nHello.\n".bytes, sender: "MAILER-DAEMON", received_at }
}

pub fn message_with(fields: Str) -> messages.Message { messages.read(1, stored(fields)) }

// Returns how Ann's message is flagged if it has these fields too.
pub fn kind_with(fields: Str) -> flags.Kind? {
  message_with("From: ann@x.org\n{fields}\nSubject: Hi").flag?.kind
}

// Whatever Reply-To says, it mustn't flag the message or count as an origin.
pub fn reply_to_of(fields: Str) -> messages.Contact? {
  message = messages.read(1, stored("From: Form <form@x.org>\n{fields}"), messages.Lookups {
    reads_reply_to: true,
  })

  expect message.flag is none and message.origins == message_with("From: form@x.org").origins
  message.reply_to
}

// What a careless program may leave on either side of an address.
pub table Litter | text: Str {
  space          | " "
  tab            | "\t"
  fold           | "\n\t"
  comma          | ","
  semicolon      | ";"
  opening        | "<"
  closing        | ">"
  word           | " word "
  comment        | "(a, <b@x.org>)"
  quoted         | `"c, <d@x.org>"`
  bare           | " bob@x.org "
  bracketed      | "<bob@x.org>"
}
