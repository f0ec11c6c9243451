// Finds when a message was received.
import time
import zone
import extra/mbox
import extra/mime
import ./syntax

// Returns the time in the topmost Received field, or else the one on the separator line.
pub fn time_of(stored: mbox.Message, headers: mime.Headers) -> Moment? {
  as_mail_time(delivery_time(headers)) else as_mail_time(stored.received_at)
}

// The topmost Received field was added by the server that delivered the message.
pub fn delivery_time(headers: mime.Headers) -> Moment? {
  trace = try headers.get_text("received")
  scan = syntax.scan(trace, if_unclosed: :all_plain)
  semicolons = scan.find_all_plain(";")
  if scan.is_closed { return last_date(trace, semicolons) }

  // With a stray ( or quote, there's no telling where the comments are, so try without the last.
  end = trace.find_last('(') else trace.size
  last_date(trace, semicolons) else last_date(trace, semicolons.filter(at => at < end))
}

// The date follows the last semicolon, or the one before if the last just ends the field.
fn last_date(trace: Str, semicolons: [Size]) -> Moment? {
  date_after(trace, try semicolons.last())
    else date_after(trace, try semicolons.get(semicolons.size - 2))
}

fn date_after(trace: Str, semicolon: Size) -> Moment? {
  date = without_fraction(try without_final_semicolon(trace[semicolon + 1..]))
  parsed = try zone.parse_email_date(date.trim())
  if parsed.offset is not none { return parsed.moment() }
  written = parsed.local_time()
  written.date.at(written.time)
}

// Returns none if there's more after a semicolon, which then isn't final. Spaces, underscores,
// comments and quoted strings don't count.
fn without_final_semicolon(date: Str) -> Str? {
  scan = syntax.scan(date, if_unclosed: :all_plain)
  if not scan.is_closed { return date }
  semicolon = scan.find_plain(";") else return date
  for at in semicolon + 1..date.size {
    if scan.parts[at] == :plain and not date[at].is_space() and date[at] != '_' { return none }
  }

  date[..semicolon]
}

// Turns 09:30:07.25 into 09:30:07. The seconds are what follows two colons with a number between.
fn without_fraction(date: Str) -> Text {
  var parts = date.split(':').map(part => Text(part))
  for index in 2..parts.size {
    if parts[index - 1].parse_digits(10) is not none { parts[index] = whole_seconds(parts[index]) }
  }

  parts.join(":")
}

const digits = ascii_set("0123456789")

// Turns "07.25 +0100" into "07 +0100".
fn whole_seconds(text: Str) -> Text {
  dot = text.skip(0, digits)
  if text.get(dot) != '.' { return text }
  end = text.skip(dot + 1, digits)
  if end == dot + 1 { text } else { text[..dot] + text[end..] }
}

// A reply's Date field has whole seconds, and a year from 1900 to 9999 (RFC 5322). Returns none for
// a time outside those years, since no reply could be dated at it.
fn as_mail_time(recorded: Moment?) -> Moment? {
  claim if result is some(moment) { is_mail_time(moment) }
  claim result == if is_in_mail_years(recorded) { recorded?.round_down(1s) } else { none }

  moment = try recorded
  if moment.ms() > time.max_millis or time.date(moment).year < 1900 { return none }
  moment.round_down(1s)
}

// ## The terms that the claims use
// Whether it's a whole second from 1900-01-01T00:00:00Z to 9999-12-31T23:59:59Z.
pub spec fn is_mail_time(moment: Moment) -> Bool {
  moment.micros() % 1_000_000 == 0
    and -2_208_988_800 <= moment.micros() / 1_000_000 <= 253_402_300_799
}

// Whether there's a time, and it's in the years 1900 to 9999.
pub spec fn is_in_mail_years(recorded: Moment?) -> Bool {
  recorded is some(moment) and -2_208_988_800_000_000 <= moment.micros() < 253_402_300_800_000_000
}

pub spec fn is_dated_by_server(stored: mbox.Message) -> Bool {
  is_in_mail_years(delivery_time(mime.Headers.parse(stored.bytes)))
}
