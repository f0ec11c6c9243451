import server/scenarios
import ./helpers { at, stored }
import ./messages { read }
import ./runs { check_run, mail, received }

const trace = """
  Received: from relay (a; b) by mx.example.org;
   Tue, 5 Jan 2027 09:30:00 +0100 (CET)
  Received: from laptop by relay; Sun, 3 Jan 2027 08:00:00 +0000
  Date: Fri, 1 Jan 2027 00:00:00 +0000
  """

test "the receipt time is the topmost Received field's" {
  expect read(1, stored(trace)).received_at == at("2027-01-05T08:30:00Z")
  expect read(1, stored(trace, none)).received_at == at("2027-01-05T08:30:00Z")
  expect read(1, stored(trace, at("0999-01-04T10:00:00Z"))).received_at
    == at("2027-01-05T08:30:00Z")
  expect read(1, stored("Received: by mx; 5 Jan 2027 09:30", none)).received_at
    == at("2027-01-05T09:30:00Z")
}

test "a comment after a Received field's date may have a semicolon" {
  fields = "Received: from a (b; c) by mx; 5 Jan 2027 09:30 +0100 (CET; queued)"
  expect read(1, stored(fields, none)).received_at == at("2027-01-05T08:30:00Z")
}

test "a Received field's date may be followed by several comments" {
  fields = "Received: by mx; 5 Jan 2027 09:30 +0100 (queued; late) (CET)"
  expect read(1, stored(fields, none)).received_at == at("2027-01-05T08:30:00Z")
}

table Comment | text: Str {
  plain       | " (TLS)"
  semicolon   | " (a; b)"
  nested      | " (a (b; c); d)"
  escaped     | ` (a \); b)`
  quote       | ` (a "b; c)`
  dated       | "\n\t(queued; 9 Jan 2027 10:00 +0000)"
}

fn comments(drawn: [Comment]) -> Text { drawn.map(comment => comment.text).join("") }

test "no comment in a Received field hides its date, changes it or stands in for it" (
  before: List<Comment>,
  after: List<Comment>,
) {
  route = "Received: from a{comments(before)} by mx"
  date = "5 Jan 2027 09:30 +0100{comments(after)}"
  expect read(1, stored("{route}; {date}", none)).received_at == at("2027-01-05T08:30:00Z")
  expect read(1, stored(route, none)).received_at is none
}

test "a stray parenthesis or quote doesn't hide a Received field's date" {
  fields = "Received: from a{each("(", ")", "\"")}b by mx; 5 Jan 2027 09:30 {each("EST", "(EST)")}"
  expect read(1, stored(fields, none)).received_at == at("2027-01-05T14:30:00Z")
  expect read(1, stored("{fields} (a; b)", none)).received_at is not none
}

// The ways to write one time, as the text on either side of where a fraction would go.
table Spelling | start: Str                           | end: Str {
  standard     | "Tue, 5 Jan 2027 09:30:07"           | " +0100"
  folded       | "\n\t5 Jan 2027\n\t09:30:07"         | "\n\t+01:00"
  no_zone      | "5 Jan 2027 8:30:07"                 | ""
  zone_name    | "5 Jan 2027 03:30:07"                | "(local) EST"
  asctime      | "Tue Jan  5 08:30:07"                | " 2027"
  other_dots   | "Jan. 5 2027 (1:2:3.4; v.5) 8:30:07" | " a.m."
}

type Digit = Int where 0 <= it <= 9

test "however a Received time is written, it's read to the second" (
  digits: List<Digit>,
  before: List<Comment>,
  after: List<Comment>,
) {
  fraction = if digits.is_empty() { "" } else { ".{digits.map(digit => "{digit}").join("")}" }
  for spelling in Spelling.all {
    for ending in ["", ";", " ;\n\t", ";{comments(after)}"] {
      date = "{spelling.start}{fraction}{spelling.end}{comments(before)}{ending}"
      expect read(1, stored("Received: from [10.0.0.1] by mx; {date}")).received_at
        == at("2027-01-05T08:30:07Z")
    }
  }
}

test "a stray parenthesis or quote doesn't hide a date with a fraction and a final semicolon" {
  date = "5 Jan 2027 09:30:07.5 +0100{each(";", " (CET);", " (a; b);", "; (a; b)")}"
  expect read(1, stored("Received: from a{each("(", ")", "\"")}b by mx; {date}")).received_at
    == at("2027-01-05T08:30:07Z")
}

test "a comment before the final semicolon still names the zone" {
  expect read(1, stored("Received: by mx; 5 Jan 2027 03:30:07.5 (EST);")).received_at
    == at("2027-01-05T08:30:07Z")
}

test "an underscore or a quoted string may follow the final semicolon" {
  fields = "Received: by mx; 5 Jan 2027 09:30 +0100;{each("_", ` "a; b"`)}"
  expect read(1, stored(fields)).received_at == at("2027-01-05T08:30:00Z")
}

test "a fraction never takes a time into the next year" {
  expect read(1, stored("Received: by mx; 31 Dec 9999 23:59:59.9999999 +0000")).received_at
    == at("9999-12-31T23:59:59Z")
}

test "without a Received time from 1900 to 9999, it's the separator's, or there's none" {
  fields = each(
    "Date: Fri, 1 Jan 2027 00:00:00 +0000",
    "Received: by mx",
    "Received: by mx; yesterday",
    "Received: by mx; 31 Dec 9999 23:59:59 -1200",
    "Received: by mx; 1 Jan 1900 00:30:00 +0100",
    "Received: by mx; 31 Dec 1899 23:59:59.9 +0000",
    "Received: by mx; 5 Jan 2027 09:30.5 +0100",
    "Received: by mx; 5 Jan 2027 09:30:07 +01:00.5",
    "Received: by mx;",
    "Received: by mx (queued; 5 Jan 2027 09:30 +0100);",
    "Received: from a; 5 Jan 2027 09:30 +0100; by mx",
    "Received: from a; 5 Jan 2027 09:30 ;by",
    "Received: by mx\nReceived: by relay; 3 Jan 2027 08:00:00 +0000",
  )
  expect read(1, stored(fields)).received_at == at("2027-01-04T10:00:00Z")
  expect read(1, stored(fields, at("0999-01-04T10:00:00Z"))).received_at is none
  expect read(1, stored(fields, none)).received_at is none
}

// ## Whole runs
const downloaded = "- Mon Jan 18 09:00:00 2027"

test "mail that's fetched late is answered as of when the server received it" with scenarios {
  check_run(
    "",
    [
      mail(downloaded, received("Tue, 12 Jan 2027 11:00:00 +0000") + "From: ann@x.org", "Third"),
      mail(downloaded, received("Wed, 6 Jan 2027 08:00:00 +0000") + "From: ann@x.org", "Second"),
      mail(downloaded, received("Tue, 5 Jan 2027 11:00:00 +0000") + "From: ann@x.org", "First"),
      mail(downloaded, received("Sat, 16 Jan 2027 00:00:00 +0000") + "From: bob@y.net", "Too late"),
    ],
    printed: [
      "3\t2027-01-05T11:00:00Z\tann@x.org\tFirst",
      "1\t2027-01-12T11:00:00Z\tann@x.org\tThird",
      "4 messages: 2 answered, 2 skipped",
    ],
    logged: [
      "2 ann@x.org already answered at 2027-01-05T11:00:00Z",
      "4 bob@y.net after the date range",
    ],
  )
}

test "a separator's time neither brings mail into the range nor keeps it out" with scenarios {
  early = received("Mon, 4 Jan 2027 00:30:00 +0100")
  relayed = received("Thu, 7 Jan 2027 09:00:00 -0500") + received("Tue, 5 Jan 2027 09:00:00 +0000")
  check_run(
    "",
    [
      mail("- Mon Jan  4 09:00:00 2027", "{early}From: ann@x.org", "Came before"),
      mail("bob@y.net Thu Jan  1 00:00:00 1970", "{relayed}From: bob@y.net", "Placeholder"),
    ],
    printed: [
      "2\t2027-01-07T14:00:00Z\tbob@y.net\tPlaceholder",
      "2 messages: 1 answered, 1 skipped",
    ],
    logged: ["1 ann@x.org before the date range"],
  )
}

test "only the separator stands in for the topmost Received field" with scenarios {
  dated = "Date: Mon, 4 Jan 2027 10:00:00 +0000\n"
  unreadable = received("some time today") + received("Fri, 8 Jan 2027 09:00:00 +0000")
  check_run(
    "",
    [
      mail("ann@x.org Wed Jan  6 10:00:00 2027", "{dated}From: ann@x.org", "No field"),
      mail("bob@y.net Tue Jan  5 10:00:00 2027", "{unreadable}From: bob@y.net", "Unreadable"),
      mail("- ", "{unreadable}From: cho@z.com", "Neither"),
    ],
    printed: [
      "2\t2027-01-05T10:00:00Z\tbob@y.net\tUnreadable",
      "1\t2027-01-06T10:00:00Z\tann@x.org\tNo field",
      "3 messages: 2 answered, 1 skipped",
    ],
    logged: ["3 cho@z.com no receipt time"],
  )
}

test "a Received time may have a fraction of a second, or a final semicolon" with scenarios {
  check_run(
    "",
    [
      mail(
        downloaded,
        received("Fri, 15 Jan 2027 23:59:59.900 +0000") + "From: ann@x.org",
        "Fraction",
      ),
      mail(
        downloaded,
        received("Tue, 5 Jan 2027 11:00:00 +0100;") + "From: bob@y.net",
        "Semicolon",
      ),
    ],
    printed: [
      "2\t2027-01-05T10:00:00Z\tbob@y.net\tSemicolon",
      "1\t2027-01-15T23:59:59Z\tann@x.org\tFraction",
      "2 messages: 2 answered, 0 skipped",
    ],
    logged: [],
  )
}
