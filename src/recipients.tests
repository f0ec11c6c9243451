import server/scenarios
import ./helpers { stored }
import ./messages
import ./runs { check_run, jan, mail }

// Whatever the recipients are, they mustn't make the header damaged.
fn is_to_me(fields: Str) -> Bool {
  lookups = messages.Lookups {
    only_to: ["alias@x.org", "me@müller.de"].map(own => addresses.key(own)),
  }

  message = messages.read(1, stored("From: ann@x.org\n{fields}"), lookups)
  expect message.flag is none
  not message.is_for_others
}

test "my address counts in any field that names recipients, and in no other" {
  name = each("To", "CC", "bcc", "Resent-To", "Resent-Cc", "Resent-Bcc")
  expect is_to_me("{name}: bob@x.org\n{name}: alias@x.org\n{name}: cho@x.org")
  expect not is_to_me("{each("Delivered-To", "X-Original-To", "Reply-To", "\nTo")}: alias@x.org")
}

table Recipient | text: Str                         | is_me: Bool {
  bare          | "ALIAS@x.org"                     | true
  named         | `"Me, I" <me@xn--mller-kva.de>`   | true
  commented     | `"alias"@x.org (me; really, me)`  | true
  encoded       | "=?utf-8?Q?Me,_I?= <alias@x.org>" | true
  routed        | "<@a.org, @b.org:alias@x.org>"    | true
  member        | "Team: alias@x.org, bob@x.org;"   | true
  other         | "Bob <bob@x.org>"                 | false
  tagged        | "alias+shop@x.org"                | false
  name          | "alias@x.org <bob@x.org>"         | false
  quoted_name   | `"a, alias@x.org, b" <bob@x.org>` | false
  comment       | "bob@x.org (a, <alias@x.org>, b)" | false
  group_name    | "alias@x.org: bob@x.org;"         | false
  empty_group   | "undisclosed-recipients:;"        | false
  unclosed      | "Bob <bob@x.org"                  | false
  unopened      | "bob@x.org>"                      | false
  no_local_part | "@x.org"                          | false
  words         | "all staff"                       | false
}

test "mail is to me exactly if one of its recipients is, whatever the others are" (
  recipients: List<Recipient>,
) {
  // Most long lists have me in them, so each beginning is tried too.
  for size in 0..=recipients.size {
    listed = recipients[..size]
    for ending in ["", `, "Unclosed`, ", (unclosed"] {
      expect is_to_me("To: {listed.map(one => one.text).join(",\n ")}{ending}")
        == listed.any(one => one.is_me)
    }
  }
}

test "a stray quote or parenthesis doesn't hide my address after it" {
  me = each("alias@x.org", `"Me" <alias@x.org>`)
  expect is_to_me("To: Bob {each("6\"", ":-(")} <bob@x.org>, {me}")
}

test "mail to others is skipped on request, and doesn't use up its sender's interval"
    with scenarios {
  circular = "To: all-staff@corp.example\nDelivered-To: me@example.org"
  check_run(
    "--address alias@corp.example --only-to-me",
    [
      mail(jan(5, 9), "From: hr@corp.example\n{circular}", "Car park closed"),
      mail(jan(6, 9), "From: hr@corp.example\nTo: Me <ME@example.org>", "Your contract"),
      mail(
        jan(6, 10),
        "From: ann@x.org\nTo: bob@x.org\nCc: cho@x.org,\n alias@corp.example",
        "Copy",
      ),
      mail(jan(6, 11), "From: bob@x.org\nTo: Team: ann@x.org, me@example.org;", "Group"),
      mail(jan(6, 12), "From: cho@x.org\nTo: \"me@example.org\" <other@x.org>", "Name only"),
      mail(jan(6, 13), "From: dev@x.org\nTo: me+shop@example.org", "Tagged"),
      mail(jan(6, 14), "From: eli@x.org\nTo: other@x.org\nResent-To: me@example.org", "Passed on"),
      mail(jan(6, 15), "From: fay@x.org\nTo: undisclosed-recipients:;", "Hidden"),
    ],
    printed: [
      "2\t2027-01-06T09:00:00Z\thr@corp.example\tYour contract",
      "3\t2027-01-06T10:00:00Z\tann@x.org\tCopy",
      "4\t2027-01-06T11:00:00Z\tbob@x.org\tGroup",
      "7\t2027-01-06T14:00:00Z\teli@x.org\tPassed on",
      "8 messages: 4 answered, 4 skipped",
    ],
    logged: [
      "1 hr@corp.example not addressed to you",
      "5 cho@x.org not addressed to you",
      "6 dev@x.org not addressed to you",
      "8 fay@x.org not addressed to you",
    ],
  )
}

test "my address is found in a malformed To, but not in a name or a comment" with scenarios {
  check_run(
    "--only-to-me",
    [
      (9, "a", "Bob <bob@y.example, me@shop.example", "After an unclosed bracket"),
      (10, "b", "<@a.example,@b.example:me@shop.example>", "Behind a route"),
      (11, "c", `"a, me@shop.example, b" <bob@y.example>`, "In a name"),
      (12, "d", "bob@y.example (a, <me@shop.example>, b)", "In a comment"),
      (13, "e", `Bob 6" <bob@y.example>, me@shop.example`, "After a lone quote"),
    ].map(((hour, name, to, subject)) => {
      mail(jan(5, hour), "From: {name}@x.example\nTo: {to}", subject)
    }),
    printed: [
      "1\t2027-01-05T09:00:00Z\ta@x.example\tAfter an unclosed bracket",
      "2\t2027-01-05T10:00:00Z\tb@x.example\tBehind a route",
      "5\t2027-01-05T13:00:00Z\te@x.example\tAfter a lone quote",
      "5 messages: 3 answered, 2 skipped",
    ],
    logged: ["3 c@x.example not addressed to you", "4 d@x.example not addressed to you"],
    me: "me@shop.example",
  )
}
