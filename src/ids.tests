import server/scenarios { run_command, write_file }
import ./helpers { message_with }
import ./main { with_tool }
import ./runs { jan, mail, saved_replies, usual }

test "IDs are kept if a reply can cite them" {
  expect message_with("Message-ID: (new) <1@x.org>").id == "1@x.org"
  expect message_with("Message-ID: <1@x.org> <2@x.org>").id == "1@x.org"
  expect message_with("Message-ID: 1@x.org").id == "1@x.org"
  expect message_with("Message-ID: {each("", "<>", "<é@x>", "<=?@x>", "<{"a".repeat(899)}>")}").id
    is none
  expect message_with("References: <1@x> <é@x>\n <2@x>\nIn-Reply-To: <3@x>").earlier_ids
    == ["1@x", "2@x"]
  expect message_with("In-Reply-To: <3@x>").earlier_ids == ["3@x"]
  expect message_with("In-Reply-To: <3@x> <4@x>").earlier_ids == []
}

// What an ID may have in it, and whether a reply has to cite one that does.
table IdPart      | text: Str  | is_citable: Bool {
  letter          | "a"        | true
  quoted          | `"b"`      | true
  quoted_comment  | `"(b)"`    | true
  literal         | "@[1.2]"   | true
  blank           | " c"       | false
  fold            | "\n\tc"    | false
  comment         | "(c)d"     | false
  commented_id    | "(<c@x>)d" | false
  quoted_blank    | `"c d"`    | false
  quoted_opening  | `" <c"`    | false
  quoted_closing  | `"c> d"`   | false
  escaped_quote   | `"\"> <c"` | false
  literal_comment | "@[(c)]"   | false
  literal_closing | "@[c> d]"  | false
}

test "an ID is cited as it's written or left out, and those around it are kept" (
  parts: List<IdPart>,
) {
  // Few long IDs are citable, so each beginning is tried too.
  for size in 0..=min(parts.size, 6) {
    id = "1{parts[..size].map(part => part.text).join("")}@x"
    is_citable = parts[..size].all(part => part.is_citable)
    cited: List<Text> = if is_citable { [id] } else { [] }
    for written in ["<{id}>", "< {id}\t>", "(<0@x>) <{id}> (<2@x>)"] {
      expect message_with("Message-ID: {written}").id == cited.first()
      expect message_with("In-Reply-To: {written}").earlier_ids == cited
      expect message_with("References: <0@x>{written}<2@x>").earlier_ids
        == ["0@x"].map(one => Text(one)) + cited + ["2@x"]
    }

    if not id.has('<') {
      for written in [id, "(a) {id} (b)"] {
        expect message_with("Message-ID: {written}").id == cited.first()
      }
    }
  }
}

test "no part of an ID with a bracket in it is cited" {
  id = each("a<b@x", "a>b@x", "a>b c@x", `"a>b@x`)
  expect message_with("References: <0@x> <{id}> <1@x>").earlier_ids == ["0@x", "1@x"]
}

test "a blank in a quote that's never closed is part of an ID that has no brackets" {
  expect message_with("Message-ID: \"a>\u{c}").id is none
}

test "a lone quote or bracket doesn't keep an ID from being cited" {
  id = each(`a"b@x`, "a[b@x", "a@[b", "a)b@x")
  expect message_with("References: <{id}> <1@[2]>").earlier_ids == [id, "1@[2]"]
  expect message_with("References: <0@x <<1@x>> 6\" <2@x>,<3@x").earlier_ids == ["1@x", "2@x"]
}

test "a reply cites an ID as it's written, or not at all" with scenarios {
  fields = [
    `Message-ID: <"order 17"@x.example>`,
    `Message-ID: <"a>b"@x.example>`,
    "Message-ID: <a@[b(c)]>",
    "Message-ID: <a b@x.org>",
    "Message-ID: 5@x.example",
    "Message-ID: <6@x.example> (added by mx)\nReferences: <b c@x.example> <0@x.example>",
  ]
  with_tool(() => {
    var mailbox = ""
    for index, field in fields {
      mailbox.add(mail(jan(5, 10 + index), "From: {index}@x.org\n{field}", "Hi"))
    }

    write_file("in", mailbox)
    expect run_command(usual).stdout.ends_with("6 messages: 6 answered, 0 skipped\n")

    headers = saved_replies().map(reply => mime.Headers.parse(reply.bytes))
    expect headers.map(header => header.get_text("in-reply-to") else "-")
      == ["-", "-", "-", "-", "<5@x.example>", "<6@x.example>"]
    expect headers.map(header => header.get_text("references") else "-")
      == ["-", "-", "-", "-", "<5@x.example>", "<0@x.example> <6@x.example>"]
  })
}
