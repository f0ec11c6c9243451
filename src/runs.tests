// Helpers for the tests that run the whole command.
import zone
import extra/mbox
import extra/mime
import server/scenarios { read_file_bytes }

pub const away = "--address me@example.org --text Away."
pub const january = "--from 2027-01-04 --until 2027-01-15"
pub const outputs = "--out out --log log"
pub const usual = "in {away} {january} {outputs}"

pub fn saved_replies() -> List<mbox.Message> {
  mbox.parse(read_file_bytes("out") else panic("no mbox was saved")) catch e { panic("{e}") }
}

pub fn received(date: Str) -> Text { "Received: from a.example by mx.example.org; {date}\n" }

pub fn column(row: Str, index: Int) -> Str {
  row.split('\t').get(index) else panic("too few columns")
}

pub fn date_of(reply: mbox.Message) -> Moment? {
  zone.parse_email_date(try mime.Headers.parse(reply.bytes).get_text("date"))?.moment()
}

pub fn recipient_of(reply: mbox.Message) -> Text {
  field = mime.Headers.parse(reply.bytes).get("to") else []
  mime.parse_mailboxes_lossy(field).map(mailbox => mailbox.address).join(", ")
}

pub fn body_of(reply: mbox.Message) -> Text {
  mime.parse(reply.bytes, mime.Limits {}).0.text_lossy().trim()
}

pub fn separator_at(moment: Moment) -> Text {
  "From - {zone.format("%a %b %e %H:%M:%S %Y", moment)}\n"
}
