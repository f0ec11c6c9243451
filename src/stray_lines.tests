import server/scenarios
import ./helpers { kind_with, message_with }
import ./replay { excluding, recipient_for }
import ./runs { check_run, jan, mail }

// What a line that isn't a field may be made of.
table Scrap | text: Str {
  word      | "X"
  words     | "X Mailer"
  colon     | ": "
  comma     | ", "
  semicolon | ";"
  suffix    | ".net"
  bare      | "bob@x.org "
  bracketed | "<bob@x.org>"
  opening   | "<"
  comment   | "(a) "
  left      | "("
  right     | ")"
  quote     | "\""
  next_line | "\nY"
}

// Returns each beginning of the line, since a long one seldom has any address left to answer.
fn stray_lines_of(first: Scrap, rest: [Scrap]) -> List<Text> {
  var lines: List<Text> = [first.text]
  for scrap in rest { lines.push(lines[lines.size - 1] + scrap.text) }
  lines
}

fn ways_to_write(address: Str) -> List<Text> {
  [Text(address), "{address} (Name)", "Name <{address}>", "Name\n <{address}>", "Team: {address}"]
}

test "no stray line gets my mail, a robot's or a list's answered" (
  first: Scrap,
  rest: List<Scrap>,
) {
  senders = ["me@home.org", "noreply@x.org", "dev-request@x.org", "MAILER-DAEMON"]
  for line in stray_lines_of(first, rest.first_items(6)) {
    for written in senders.flat_map(sender => ways_to_write(sender)) {
      for field in ["From", "Sender", "Return-Path"] {
        expect recipient_for("{field}: {written}\n{line}\nFrom: ann@x.org\nReply-To: cho@x.org")
          is none
      }
    }
  }
}

test "no stray line sends a reply to anyone else" (first: Scrap, rest: List<Scrap>) {
  for line in stray_lines_of(first, rest.first_items(6)) {
    for written in ways_to_write("dan@x.org") {
      expect recipient_for("From: {written}\n{line}") is none | some("dan@x.org")
      expect recipient_for("From: ann@x.org\nReply-To: {written}\n{line}") is none
        | some("dan@x.org" | "ann@x.org")
    }
  }
}

test "no stray line gets an excluded sender answered" (first: Scrap, rest: List<Scrap>) {
  for line in stray_lines_of(first, rest.first_items(6)) {
    for written in ways_to_write("pest@y.org") + ways_to_write("pest%dept@y.org") {
      fields = "From: {written}\n{line}\nReply-To: cho@x.org"
      expect recipient_for(fields, excluding("@y.org")) is none
    }
  }
}

test "mail is still answered if its stray line hides nothing" {
  from = each(
    "Dan <dan@x.org>\nX Mailer: Foo",
    "dan@x.org <dan@x.org>\nX Mailer: Foo",
    "Dan\n<dan@x.org>",
    "dan@x.org\n<dan@x.org>",
    "dan@x.org,\nbob@x.org",
    "\"bob@x.org via\nForms\" <dan@x.org>",
  )
  expect recipient_for("From: {from}") == "dan@x.org"
  expect recipient_for("From: ann@x.org\nReply-To: {from}") == "dan@x.org"
}

test "a stray line in Content-Type doesn't keep another from being noticed" {
  expect kind_with("Content-Type: text/plain\nstray\nSender: me@x.org\n<bob@x.org>") == :damaged
}

test "the lines before a stray one are read in the message's own charset" {
  content_type = "Content-Type: text/plain;\ncharset=iso-2022-jp"
  sender = "Sender: \u{1b}$B<R0w\u{1b}(B"
  expect kind_with("{content_type}\n{sender} <bob@x.jp>\nX Mailer: Foo") is none
  expect kind_with("{content_type}\n{sender} <MAILER-DAEMON>\n<bob@x.jp>") == :automatic
}

test "a stray line gives IDs only if it's a wrapped value" {
  stray = "X Copy: <bob@y.org>"
  expect message_with("Message-ID: 1@x\n{stray}\nSubject: Hi").id == "1@x"
  expect message_with("Message-ID:\n<1@x>\nSubject: Hi").id == "1@x"
  expect message_with("References: <1@x>\n<2@x> (10:00)\n{stray}\nSubject: Hi").earlier_ids
    == ["1@x", "2@x"]
}

// ## Whole runs
test "a stray line doesn't get my mail, a robot's or a list's answered at its Reply-To"
    with scenarios {
  stray = "X Mailer: Foo"
  check_run(
    "--use-reply-to",
    [
      mail(jan(5, 9), "From: me@example.org\n{stray}\nReply-To: ann@home.example", "Mine"),
      mail(jan(5, 10), "From: noreply@x.example\n{stray}\nReply-To: bob@y.example", "A robot's"),
      mail(jan(5, 11), "From: dev-request@x.example\n{stray}\nReply-To: cho@z.example", "A list's"),
      mail(
        jan(5, 12),
        "From: Web form <forms@shop.example>\nX-Mailer: Foo\nReply-To: ann@home.example",
        "A real enquiry",
      ),
    ],
    printed: [
      "4\t2027-01-05T12:00:00Z\tann@home.example\tA real enquiry",
      "4 messages: 1 answered, 3 skipped",
    ],
    logged: [
      "1 - damaged header (From: me@example.org X Mailer: Foo)",
      "2 - automatic mail (From: noreply@x.example X Mailer: Foo)",
      "3 - mailing list (From: dev-request@x.example X Mailer: Foo)",
    ],
    to: ["ann@home.example"],
  )
}

test "a stray line doesn't hide a From, a Sender or a Return-Path" with scenarios {
  stray = "X Mailer: Foo"
  check_run(
    "",
    [
      mail(jan(5, 9), "From: me@example.org\nX Copy: bob@y.example", "Mine"),
      mail(jan(5, 10), "From: ann@x.example\nSender: me@example.org\n{stray}", "Sent by me"),
      mail(jan(5, 11), "From: cho@z.example\nReturn-Path: noreply@z.example\n{stray}", "A robot"),
      mail(jan(5, 12), "From: Dan <dan@w.example>\n{stray}", "Nothing is hidden"),
      mail(jan(5, 13), "From: bob@y.example", "Bob himself"),
    ],
    printed: [
      "4\t2027-01-05T12:00:00Z\tdan@w.example\tNothing is hidden",
      "5\t2027-01-05T13:00:00Z\tbob@y.example\tBob himself",
      "5 messages: 2 answered, 3 skipped",
    ],
    logged: [
      "1 bob@y.example damaged header (From: me@example.org X Copy: bob@y.example)",
      "2 ann@x.example damaged header (Sender: me@example.org X Mailer: Foo)",
      "3 cho@z.example automatic mail (Return-Path: noreply@z.example X Mailer: Foo)",
    ],
    to: ["Dan  X Mailer <dan@w.example>", "bob@y.example"],
  )
}
