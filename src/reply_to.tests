// Tests of Reply-To, from reading the field to whole runs.
import server/scenarios
import ./helpers { Litter, message_with, reply_to_of }
import ./runs { check_run, jan, mail, outside_text }

test "Reply-To is only read on request" {
  expect message_with("From: form@x.org\nReply-To: ann@y.org").reply_to is none
}

test "Reply-To gives its first address, with that address's own name" {
  (value, name) = each(
    ("ann@y.org", ""),
    ("Lee, Ann <ann@y.org>, Bob <bob@y.org>", "Lee, Ann"),
    ("\n \"bob@y.org, <cho@y.org>\" <ann@y.org> (at home)", "bob@y.org, <cho@y.org>"),
    ("=?utf-8?Q?Ann=0ABcc:_Zo=C3=AB?= <ann@y.org>", "Ann Bcc: Zoë"),
    ("Team: ann@y.org, Bob <bob@y.org>;", ""),
    ("Nobody:;, Team: Ann <ann@y.org>;", "Ann"),
    ("nobody, <>, ann@y.org", ""),
    ("ann@y.org\nReply-To: Bob <bob@y.org>", ""),
  )
  expect reply_to_of("reply-TO: {value}") is some(ann)
    and ann.name == name
    and ann.address.as_str() == "ann@y.org"
}

test "a later address or field doesn't stand in for one that's unusable" {
  value = each(
    "Ann <ann@y.org",
    "ann@y.org>",
    "Ann Lee ann@y.org",
    "<ann@y.org> <bob@y.org>",
    "nobody, <ann@y.org> bob@y.org",
    "ann@",
    "ann\u{10fe80}@y.org",
    "No-Reply+7@y.org",
    "MAILER-DAEMON@y.org",
    "Dev <dev-request@y.org>",
  )
  expect reply_to_of("Reply-To: {value}{each("", ", cho@y.org", "\nReply-To: cho@y.org")}") is none
  expect reply_to_of("Reply-To: {each("", "nobody", "<>", "Team:;")}\nReply-To: cho@y.org") is none
}

test "an address in Reply-To is usable up to SMTP's 254 bytes" {
  expect reply_to_of("Reply-To: {"a".repeat(248)}@y.org") is not none
  expect reply_to_of("Reply-To: {"a".repeat(249)}@y.org") is none
}

test "nothing after the first address's comma changes what Reply-To gives" (after: List<Litter>) {
  rest = after.map(litter => litter.text).join("")
  for first in ["ann@y.org", "Ann <ann@y.org>", "Team: ann@y.org"] {
    expect reply_to_of("Reply-To: {first},{rest}") is some(ann)
      and ann.address.as_str() == "ann@y.org"
      and reply_to_of("Reply-To: {first}")?.name == ann.name
  }
}

// ## Whole runs
test "a reply goes to the address in Reply-To, with its own name" with scenarios {
  check_run(
    "--use-reply-to",
    [
      mail(
        jan(5, 9),
        "From: Ann Lee <ann@work.example>\nReply-To: Ann at home <ann@home.example>",
        "Dinner",
      ),
      mail(jan(5, 10), "From: Bob <bob@y.example>", "Order"),
      mail(jan(5, 11), "From: cho@z.example\nReply-To: cho@z.example", "Invoice"),
    ],
    printed: [
      "1\t2027-01-05T09:00:00Z\tann@home.example\tDinner",
      "2\t2027-01-05T10:00:00Z\tbob@y.example\tOrder",
      "3\t2027-01-05T11:00:00Z\tcho@z.example\tInvoice",
      "3 messages: 3 answered, 0 skipped",
    ],
    logged: [],
    to: ["Ann at home <ann@home.example>", "Bob <bob@y.example>", "cho@z.example"],
  )
}

const form = "From: Web form <forms@shop.example>"

fn form_enquiries() -> List<Text> {
  [
    mail(jan(5, 9), "{form}\nReply-To: Cho <cho@z.example>", "Enquiry 1"),
    mail(jan(5, 10), "{form}\nReply-To: dan@w.example", "Enquiry 2"),
    mail(jan(6, 9), "{form}\nReply-To: CHO@Z.example", "Enquiry 3"),
    mail(jan(12, 9), "{form}\nReply-To: cho@z.example", "Enquiry 4"),
    mail(jan(16, 9), "{form}\nReply-To: eva@v.example", "Enquiry 5"),
  ]
}

test "without the option, a form is answered and its customers aren't" with scenarios {
  check_run(
    "",
    form_enquiries(),
    printed: [
      "1\t2027-01-05T09:00:00Z\tforms@shop.example\tEnquiry 1",
      "4\t2027-01-12T09:00:00Z\tforms@shop.example\tEnquiry 4",
      "5 messages: 2 answered, 3 skipped",
    ],
    logged: [
      "2 forms@shop.example already answered at 2027-01-05T09:00:00Z",
      "3 forms@shop.example already answered at 2027-01-05T09:00:00Z",
      "5 forms@shop.example after the date range",
    ],
    to: ["Web form <forms@shop.example>", "Web form <forms@shop.example>"],
  )
}

test "each customer of a form has their own interval, and the log shows the form" with scenarios {
  check_run(
    "--use-reply-to",
    form_enquiries(),
    printed: [
      "1\t2027-01-05T09:00:00Z\tcho@z.example\tEnquiry 1",
      "2\t2027-01-05T10:00:00Z\tdan@w.example\tEnquiry 2",
      "4\t2027-01-12T09:00:00Z\tcho@z.example\tEnquiry 4",
      "5 messages: 3 answered, 2 skipped",
    ],
    logged: [
      "3 forms@shop.example already answered at 2027-01-05T09:00:00Z",
      "5 forms@shop.example after the date range",
    ],
    to: ["Cho <cho@z.example>", "dan@w.example", "cho@z.example"],
  )
}

const shop_inbox: Str = embed "../examples/shop.mbox"

test "the example with a web form" with scenarios {
  check_run(
    "--use-reply-to",
    [Text(shop_inbox)],
    printed: [
      "1\t2027-01-05T09:00:00Z\tcho@z.example\tOpening hours",
      "2\t2027-01-05T10:00:00Z\tdan@w.example\tDelivery",
      "3 messages: 2 answered, 1 skipped",
    ],
    logged: ["3 forms@shop.example already answered at 2027-01-05T09:00:00Z"],
    to: ["Cho <cho@z.example>", "dan@w.example"],
    me: "me@shop.example",
  )
}

test "only the first address in the first Reply-To field is answered" with scenarios {
  lookalikes = "In-Reply-To: <earlier@y.example>\nX-Reply-To: not@y.example"
  check_run(
    "--use-reply-to",
    [
      (9, "a", "Reply-To: first@y.example, second@y.example", "Two addresses"),
      (10, "b", "Reply-To: Team: member@y.example, other@y.example;", "A group"),
      (11, "c", "reply-to:\n \"Lee, Eva\" <eva@y.example> (at home)", "Folded"),
      (12, "d", "Reply-To: upper@y.example\nReply-To: lower@y.example", "Two fields"),
      (13, "e", lookalikes, "Other fields"),
    ].map(((hour, name, fields, subject)) => {
      mail(jan(5, hour), "From: {name}@x.example\n{fields}", subject)
    }),
    printed: [
      "1\t2027-01-05T09:00:00Z\tfirst@y.example\tTwo addresses",
      "2\t2027-01-05T10:00:00Z\tmember@y.example\tA group",
      "3\t2027-01-05T11:00:00Z\teva@y.example\tFolded",
      "4\t2027-01-05T12:00:00Z\tupper@y.example\tTwo fields",
      "5\t2027-01-05T13:00:00Z\te@x.example\tOther fields",
      "5 messages: 5 answered, 0 skipped",
    ],
    logged: [],
    to: [
      "first@y.example",
      "member@y.example",
      `"Lee, Eva" <eva@y.example>`,
      "upper@y.example",
      "e@x.example",
    ],
  )
}

test "From stands in for an unusable Reply-To, and Reply-To for a missing From" with scenarios {
  check_run(
    "--use-reply-to",
    [
      mail(jan(5, 9), "From: a@x.example\nReply-To:", "Empty"),
      mail(jan(5, 10), "From: b@x.example\nReply-To: nobody", "No domain"),
      mail(jan(5, 11), "From: c@x.example\nReply-To: Broken <broken@y.example", "Unreadable"),
      mail(jan(5, 12), "From: d@x.example\nReply-To: undisclosed-recipients:;", "Empty group"),
      mail(jan(5, 13), "Reply-To: eva@y.example", "No From"),
      mail(jan(5, 14), "Reply-To: nobody", "Neither"),
    ],
    printed: [
      "1\t2027-01-05T09:00:00Z\ta@x.example\tEmpty",
      "2\t2027-01-05T10:00:00Z\tb@x.example\tNo domain",
      "3\t2027-01-05T11:00:00Z\tc@x.example\tUnreadable",
      "4\t2027-01-05T12:00:00Z\td@x.example\tEmpty group",
      "5\t2027-01-05T13:00:00Z\teva@y.example\tNo From",
      "6 messages: 5 answered, 1 skipped",
    ],
    logged: ["6 - no address to reply to"],
    to: ["a@x.example", "b@x.example", "c@x.example", "d@x.example", "eva@y.example"],
  )
}

test "a reply's text is the one for the address that it goes to" with scenarios {
  check_run(
    "--use-reply-to --inside @shop.example --outside-text \"{outside_text}\"",
    [
      mail(jan(5, 9), "From: boss@shop.example\nReply-To: assistant@shop.example", "Budget"),
      mail(jan(5, 10), "From: pat@big.example\nReply-To: buying@big.example", "Order"),
      mail(jan(5, 11), "{form}\nReply-To: cho@z.example", "Enquiry"),
      mail(jan(5, 12), "From: boss@home.example\nReply-To: boss@shop.example", "From home"),
    ],
    printed: [
      "1\t2027-01-05T09:00:00Z\tassistant@shop.example\tBudget\tinside",
      "2\t2027-01-05T10:00:00Z\tbuying@big.example\tOrder\toutside",
      "3\t2027-01-05T11:00:00Z\tcho@z.example\tEnquiry\toutside",
      "4\t2027-01-05T12:00:00Z\tboss@shop.example\tFrom home\tinside",
      "4 messages: 4 answered (2 inside, 2 outside), 0 skipped",
    ],
    logged: [],
    to: ["assistant@shop.example", "buying@big.example", "cho@z.example", "boss@shop.example"],
  )
}

test "Reply-To can't send a reply to me, a robot, a list or an excluded address" with scenarios {
  check_run(
    "--use-reply-to --address alias@shop.example --exclude @vendor.example",
    [
      mail(jan(5, 9), "From: Ann <ann@x.example>\nReply-To: Me <ALIAS@shop.example>", "Me"),
      mail(jan(5, 10), "From: bob@x.example\nReply-To: no-reply@y.example", "Robot"),
      mail(jan(5, 11), "From: cho@x.example\nReply-To: dev-request@y.example", "List"),
      mail(jan(5, 12), "{form}\nReply-To: sales@vendor.example", "Excluded"),
      mail(jan(5, 13), "Reply-To: me@example.org", "Only me"),
    ],
    printed: [
      "1\t2027-01-05T09:00:00Z\tann@x.example\tMe",
      "2\t2027-01-05T10:00:00Z\tbob@x.example\tRobot",
      "3\t2027-01-05T11:00:00Z\tcho@x.example\tList",
      "5 messages: 3 answered, 2 skipped",
    ],
    logged: [
      "4 forms@shop.example excluded sender (@vendor.example)",
      "5 - no address to reply to",
    ],
    to: ["Ann <ann@x.example>", "bob@x.example", "cho@x.example"],
  )
}

test "Reply-To doesn't make forbidden mail answerable, or use up an interval for it"
    with scenarios {
  check_run(
    "--use-reply-to",
    [
      mail(jan(5, 9), "From: me@example.org\nReply-To: cho@z.example", "Mine"),
      mail(jan(5, 10), "From: noreply@shop.example\nReply-To: cho@z.example", "Robot"),
      mail(jan(5, 11), "From: <me@example.org\nReply-To: cho@z.example", "Damaged"),
      mail(jan(5, 12), "{form}\nReply-To: cho@z.example", "Enquiry"),
      mail(jan(5, 13), "From: cho@z.example", "Direct"),
    ],
    printed: [
      "4\t2027-01-05T12:00:00Z\tcho@z.example\tEnquiry",
      "5 messages: 1 answered, 4 skipped",
    ],
    logged: [
      "1 me@example.org sent from your own address",
      "2 noreply@shop.example automatic mail (From: noreply@shop.example)",
      "3 - damaged header (From: <me@example.org)",
      "5 cho@z.example already answered at 2027-01-05T12:00:00Z",
    ],
    to: ["cho@z.example"],
  )
}

test "an excluded sender isn't answered at another address, or made to use up its interval"
    with scenarios {
  check_run(
    "--use-reply-to --exclude @vendor.example --exclude pest@y.example",
    [
      mail(jan(5, 9), "From: v@vendor.example\nReply-To: v@other.example", "Excluded From"),
      mail(jan(5, 10), "From: pest@y.example\nReply-To: sales@vendor.example", "Both"),
      mail(jan(5, 11), "From: forms@shop.example\nReply-To: pest@y.example", "Excluded Reply-To"),
      mail(jan(5, 12), "From: v@other.example", "Direct"),
    ],
    printed: [
      "4\t2027-01-05T12:00:00Z\tv@other.example\tDirect",
      "4 messages: 1 answered, 3 skipped",
    ],
    logged: [
      "1 v@vendor.example excluded sender (@vendor.example)",
      "2 pest@y.example excluded sender (@vendor.example)",
      "3 forms@shop.example excluded sender (pest@y.example)",
    ],
    to: ["v@other.example"],
  )
}

test "excluding a form excludes its enquiries, but From doesn't make anyone an insider"
    with scenarios {
  check_run(
    "--use-reply-to --inside @shop.example --outside-text \"{outside_text}\""
      + " --exclude forms@shop.example",
    [
      mail(jan(5, 9), "From: forms@shop.example\nReply-To: cho@z.example", "Excluded form"),
      mail(jan(5, 10), "From: boss@shop.example\nReply-To: boss@home.example", "From inside"),
      mail(jan(5, 11), "From: pat@big.example\nReply-To: hr@shop.example", "To inside"),
    ],
    printed: [
      "2\t2027-01-05T10:00:00Z\tboss@home.example\tFrom inside\toutside",
      "3\t2027-01-05T11:00:00Z\thr@shop.example\tTo inside\tinside",
      "3 messages: 2 answered (1 inside, 1 outside), 1 skipped",
    ],
    logged: ["1 forms@shop.example excluded sender (forms@shop.example)"],
    to: ["boss@home.example", "hr@shop.example"],
  )
}

test "only the first addresses in From and Reply-To decide, however odd they are" with scenarios {
  check_run(
    "--use-reply-to --exclude @vendor.example",
    [
      (8, "v%dept@vendor.example", "a@x.example", "Excluded, and can't be written to"),
      (9, "Lee, v@vendor.example", "b@x.example", "Excluded, after a word"),
      (10, "ann@y.example, v@vendor.example", "c@x.example", "Second author"),
      (11, "j%dept@y.example", "d@x.example", "Can't be written to"),
      (12, "me@shop.example(Me)Ann", "e@x.example", "Comment in From"),
      (13, "bob@y.example", "Cho(at home)cho@z.example", "Comment in Reply-To"),
      (14, "dan@y.example", "f@x.example\n<g@x.example>", "Stray line after Reply-To"),
      (15, "eva@y.example", "h@x.example, i@x.example Jo <j@x.example>", "Later ones run together"),
    ].map(((hour, from, reply_to, subject)) => {
      mail(jan(5, hour), "From: {from}\nReply-To: {reply_to}", subject)
    }),
    printed: [
      "3\t2027-01-05T10:00:00Z\tc@x.example\tSecond author",
      "4\t2027-01-05T11:00:00Z\td@x.example\tCan't be written to",
      "6\t2027-01-05T13:00:00Z\tbob@y.example\tComment in Reply-To",
      "7\t2027-01-05T14:00:00Z\tdan@y.example\tStray line after Reply-To",
      "8\t2027-01-05T15:00:00Z\th@x.example\tLater ones run together",
      "8 messages: 5 answered, 3 skipped",
    ],
    logged: [
      "1 - excluded sender (@vendor.example)",
      "2 - excluded sender (@vendor.example)",
      "5 me@shop.exampleAnn damaged header (From: me@shop.example(Me)Ann)",
    ],
    me: "me@shop.example",
  )
}
