import ./helpers { message_with, stored }

test "the sender is the first author" {
  message = message_with("From: =?utf-8?Q?Zo=C3=AB?= <Zoe@x.org>, b@x.org\nReply-To: c@x.org")
  expect message.author?.contact() is some(zoe)
    and zoe.name == "Zoë"
    and zoe.address.as_str() == "Zoe@x.org"
    and zoe.key == addresses.key("zoe@x.org")
}

test "a message may have no sender" {
  fields = each("Subject: Hi", "From:", "From: <>", "From: root", "From: a@x.org, <b@x.org")
  expect message_with(fields).author?.contact() is none
}

test "the author is the first address in From, even if no reply can go there" {
  (value, address) = each(
    ("j%dept@x.org", "j%dept@x.org"),
    ("Lee, ann@x.org", "ann@x.org"),
    ("ann@x.org, <bob@x.org", "ann@x.org"),
    ("\nFrom: ann@x.org", "ann@x.org"),
  )
  expect message_with("From: {value}").author is some(:unreachable(found)) and found == address
}

test "every address that it was sent from is an origin" {
  fields =
    "From: a@x.org, B@x.org\nFrom: c@x.org\nSender: d@x.org\nReturn-Path: <e@x.org>\nTo: f@x.org"
  message = read(1, mbox.Message { ..stored(fields), sender: "<g@x.org>" })
  expect message.origins
    == ["g", "a", "b", "c", "d", "e"].map(name => addresses.key("{name}@x.org"))
}

test "the subject is decoded to one line" {
  expect message_with("Subject: =?utf-8?Q?caf=C3=A9=0ABcc:_x?=\n today").subject
    == "café Bcc: x today"
}
