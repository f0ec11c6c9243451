// Helpers for the tests that run the whole command.
import zone
import extra/mbox
import extra/mime
import server/scenarios { CommandResult, read_file, read_file_bytes, run_command, write_file }
import ./helpers
import ./main { with_tool }

pub const away = "--address me@example.org --text Away."
pub const january = "--from 2027-01-04 --until 2027-01-15"
pub const outputs = "--out out --log log"
pub const usual = "in {away} {january} {outputs}"

// Returns an mbox's entry. `start` is what follows "From " on its separator line.
pub fn mail(start: Str, fields: Str, subject: Str) -> Text {
  "From {start}\n{fields}\nSubject: {subject}\n\nHello.\n\n"
}

// Returns the `start` of an entry that names no sender.
pub fn start_at(moment: Moment) -> Text { "- {zone.format("%a %b %e %H:%M:%S %Y", moment)}" }

// The same, for an hour in January 2027.
pub fn jan(day: Int, hour: Int) -> Text {
  start_at(helpers.at("2027-01-{day.zero_pad(2)}T{hour.zero_pad(2)}:00:00Z"))
}

pub fn received(date: Str) -> Text { "Received: from a.example by mx.example.org; {date}\n" }

const inside_text = "Back on the 18th. My mobile is 555-0100."
pub const outside_text = "I'm away."

// Runs the command on these entries, with these further options, and checks what it prints. Each
// reply has to have the time, the address and the side's text that its printed row gives.
//
// `logged` has the number, the sender and the reason of each row of the log. `to` has each reply's
// whole To field, for a test that cares about names.
pub fn check_run(
  options: Str,
  entries: [Text],
  printed: [Str],
  logged: [Text],
  to: List<Text>? = none,
  me: Str = "me@example.org",
  range: Str = january,
) {
  with_tool(() => {
    write_file("in", entries.join(""))
    write_file("outside.txt", "\u{feff}{outside_text}\n")
    command = "in --address {me} --text \"{inside_text}\" {range} {outputs} {options}"
    expect run_command(command) == CommandResult { stdout: "{printed.join("\n")}\n" }

    saved = saved_replies()
    expect saved.size == printed.size - 1
    for index, reply in saved {
      row = printed[index]
      moment = helpers.at(column(row, 1))
      expect reply.received_at == moment and date_of(reply) == moment
      expect recipient_of(reply) == column(row, 2)
      expect body_of(reply) == if row.ends_with("\toutside") { outside_text } else { inside_text }
    }

    if to is some(fields) {
      expect saved.map(reply => mime.Headers.parse(reply.bytes).get_text("to") else "") == fields
    }

    log = read_file("log") else panic("no log was saved")
    expect log.lines()[1..].map(row => "{column(row, 0)} {column(row, 2)} {column(row, 3)}")
      == logged
  })
}

pub fn saved_replies() -> List<mbox.Message> {
  mbox.parse(read_file_bytes("out") else panic("no mbox was saved")) catch e { panic("{e}") }
}

pub fn column(row: Str, index: Int) -> Str {
  row.split('\t').get(index) else panic("too few columns")
}

pub fn date_of(reply: mbox.Message) -> Moment? {
  zone.parse_email_date(try mime.Headers.parse(reply.bytes).get_text("date"))?.moment()
}

pub fn recipient_of(reply: mbox.Message) -> Text {
  field = mime.Headers.parse(reply.bytes).get("to") else []
  mime.parse_mailboxes_lossy(field).map(mailbox => mailbox.address).join(", ")
}

pub fn body_of(reply: mbox.Message) -> Text {
  mime.parse(reply.bytes, mime.Limits {}).0.text_lossy().trim()
}
