import sim
import extra/mbox
import server/scenarios
import ./helpers { kind_with, stored }
import ./messages
import ./runs { check_run, mail }

test "every robot's name is known in each field that names a sender" {
  name = each("mailer-daemon", "noreply", "no-reply", "donotreply", "do-not-reply")
  expect kind_with("{each("From", "Sender", "Return-Path")}: <{name}@x.org>") == :automatic
}

fn kind_with_envelope(sender: Str) -> Kind? {
  messages.read(1, mbox.Message { ..stored("From: bob@x.org"), sender }).flag?.kind
}

test "a list may only be named on the separator line" {
  expect kind_with_envelope("dev-bounces@x.org") == :list
}

test "an envelope sender says the same on the separator line as in Return-Path" {
  name =
    each("ann", "noreply", "Do-Not-Reply", "owner-dev", "dev-request", "dev-owner", "landowner")
  address = each("{name}{each("", "+tag")}{each("", "@x.org")}", "")
  kind = kind_with("Return-Path: <{address}>")
  expect kind_with_envelope("<{address}>") == kind
  if address != "" { expect kind_with_envelope(address) == kind }
}

// Reads a message whose separator line ends with this text.
fn message_after(separator: Str) -> messages.Message {
  text = "From {separator}\nReceived: by mx; 5 Jan 2027 09:30 +0100\nFrom: bob@x.org\n\n"
  found = mbox.parse(text) catch e { panic("{e}") }
  [only] = found else panic("it's one message")
  messages.read(1, only)
}

test "a robot on the separator line is known behind a route, or before a tab" {
  start = each("<@relay.org:postmaster@x.org> ", "postmaster\t")
  expect message_after("{start}Mon Jan  4 10:00:00 2027").flag?.kind == :automatic
}

test "however a separator is written, its sender counts as in Return-Path, whatever its time" {
  address = each("", "ann@x.org", "postmaster", "no_reply+7@x.org", "listserv@x.org")
  path = if address == "" {
    "<>"
  } else {
    each("{address}", "<{address}>", "<@a.org:{address}>", "<@a.org,@b.org:{address}>")
  }

  start = "{each("", " ", "\t")}{path}{each(" ", "  ", "\t", "\t ", " \t")}"
  message = message_after("{start}Mon Jan  4 10:00:00 2027")
  expect message.flag?.kind == kind_with("Return-Path: <{address}>")
  expect message.origins.has(addresses.key(address))
  for time in ["Thu Jan  1 00:00:00 1970", "Tue Jan 19 09:00 PST 2027"] {
    other = message_after("{start}{time}")
    expect other.flag == message.flag and other.origins == message.origins
  }
}

// Some programs write these for every message.
test "a placeholder on the separator line says nothing" {
  expect kind_with_envelope(each("", "-", "MAILER-DAEMON", "mailer-daemon@x.org", "123@xxx"))
    is none
}

// The words of robots' names, and some that only resemble them.
type Word =
  | no
  | do
  | reply
  | noreply
  | donotreply
  | postmaster
  | listserv
  | majordomo
  | bruno
  | noreplyfan

type Phrase = word(Word) | no_reply | do_not_reply | do_not | not_reply

fn Phrase.words(self) -> List<Text> {
  match self {
    :word(word) => [word.name]
    :no_reply => ["no", "reply"]
    :do_not_reply => ["do", "not", "reply"]
    :do_not => ["do", "not"]
    :not_reply => ["not", "reply"]
  }
}

// What a name that's made of these words says about its mail.
fn kind_of_words(words: [Text]) -> Kind? {
  spaced = " {words.join(" ")} "
  if spaced is " listserv " | " majordomo " { return :list }
  signs = [" noreply ", " donotreply ", " no reply ", " do not reply "]
  if spaced == " postmaster " or signs.any(sign => spaced.contains(sign)) { return :automatic }
  none
}

table Joint  | text: Str {
  dash       | "-"
  underscore | "_"
  dot        | "."
  double     | "_-"
}

// Returns an address with these words before its @, and a robot's names where they don't count.
fn drawn_address(words: [Text]) -> Text {
  var name = ""
  for index, word in words {
    if index > 0 { name.add(sim.one_of(Joint.all).text) }
    name.add(if Sim.below(2) == 0 { word } else { word.upper_ascii() })
  }

  "{name}{sim.one_of(["", "+7", "+noreply", "+a.no-reply+b"])}@noreply.example"
}

test "a name's words say what kind of mail it is, wherever a sender is named" (
  first: Phrase,
  rest: List<Phrase>,
) {
  words = first.words() + rest.flat_map(phrase => phrase.words())

  // Few long names are a person's, so each beginning is tried too.
  for size in 1..=words.size {
    address = drawn_address(words[..size])
    kind = kind_of_words(words[..size])
    expect kind_with_envelope(address) == kind
    for field in ["From", "Sender", "Return-Path"] {
      expect kind_with("{field}: <{address}>") == kind
    }

    expect kind_with("To: {address}\nReply-To: {address}") is none

    redirected = stored("From: ann@x.org\nReply-To: {address}")
    message = messages.read(1, redirected, messages.Lookups { reads_reply_to: true })
    is_too_long = address.size > 254  // No reply can go to such an address.
    expect message.flag is none and (message.reply_to is none) == (kind is not none or is_too_long)
  }
}

test "a list's name outweighs a robot's word in it" {
  expect kind_with("Sender: {each("noreply-bounces", "owner-no_reply")}@x.org") == :list
}

// ## Whole runs
fn hello(from: Str) -> Text {
  mail("MAILER-DAEMON Tue Jan  5 10:00:00 2027", "From: {from}", "Hello")
}

test "unmarked mail from a robot or a list server isn't answered" with scenarios {
  authors = [
    "no_reply@shop.example",
    "messages-noreply@net.example",
    "NoReply-dmarc+7@x.org",
    "Shop <do_not_reply@shop.example>",
    "billing.no.reply@shop.example",
    "Postmaster@x.org",
    "listserv@x.org",
    "majordomo@x.org",
    "ann@x.org",
  ]
  check_run(
    "",
    authors.map(author => hello(author)),
    printed: ["9\t2027-01-05T10:00:00Z\tann@x.org\tHello", "9 messages: 1 answered, 8 skipped"],
    logged: [
      "1 no_reply@shop.example automatic mail (From: no_reply@shop.example)",
      "2 messages-noreply@net.example automatic mail (From: messages-noreply@net.example)",
      "3 NoReply-dmarc+7@x.org automatic mail (From: NoReply-dmarc+7@x.org)",
      "4 do_not_reply@shop.example automatic mail (From: Shop <do_not_reply@shop.example>)",
      "5 billing.no.reply@shop.example automatic mail (From: billing.no.reply@shop.example)",
      "6 Postmaster@x.org automatic mail (From: Postmaster@x.org)",
      "7 listserv@x.org mailing list (From: listserv@x.org)",
      "8 majordomo@x.org mailing list (From: majordomo@x.org)",
    ],
  )
}

test "people whose addresses resemble a robot's, or mine, are answered" with scenarios {
  authors = [
    "bruno.reply@x.org", "noreplyfan@x.org", "postmaster.general@x.org", "ann+noreply@x.org",
    "bob@noreply.example", "me+tag@example.org",
  ]
  check_run(
    "",
    authors.map(author => hello(author)),
    printed: [
      "1\t2027-01-05T10:00:00Z\tbruno.reply@x.org\tHello",
      "2\t2027-01-05T10:00:00Z\tnoreplyfan@x.org\tHello",
      "3\t2027-01-05T10:00:00Z\tpostmaster.general@x.org\tHello",
      "4\t2027-01-05T10:00:00Z\tann+noreply@x.org\tHello",
      "5\t2027-01-05T10:00:00Z\tbob@noreply.example\tHello",
      "6\t2027-01-05T10:00:00Z\tme+tag@example.org\tHello",
      "6 messages: 6 answered, 0 skipped",
    ],
    logged: [],
  )
}

test "a robot that writes in someone's name doesn't use up their interval" with scenarios {
  ann = "ann@x.org"
  check_run(
    "",
    [
      mail(
        "{ann} Tue Jan  5 10:00:00 2027",
        "Sender: calendar-noreply@x.org\nFrom: {ann}",
        "Invitation",
      ),
      mail("no_reply@x.org Tue Jan  5 11:00:00 2027", "From: {ann}", "Shared file"),
      mail(
        "{ann} Tue Jan  5 12:00:00 2027",
        "Precedence: auto-reply\nFrom: {ann}",
        "Out of office",
      ),
      mail("{ann} Wed Jan  6 10:00:00 2027", "From: {ann}", "Lunch?"),
    ],
    printed: ["4\t2027-01-06T10:00:00Z\tann@x.org\tLunch?", "4 messages: 1 answered, 3 skipped"],
    logged: [
      "1 ann@x.org automatic mail (Sender: calendar-noreply@x.org)",
      "2 ann@x.org automatic mail (envelope sender no_reply@x.org)",
      "3 ann@x.org automatic mail (Precedence: auto-reply)",
    ],
  )
}
