// Recognizes the mail that no away message may answer, whoever it's from and whenever it came.
import extra/mbox
import extra/mime
import ./addresses
import ./flags { Flag, Kind, automatic_if, first_kind }
import ./keywords
import ./misreading
import ./robots
import ./stray_lines

// Returns none for a message that a person seems to have written. Every field is looked at, since
// one that appears twice may say two things.
pub fn screen(stored: mbox.Message, headers: mime.Headers) -> Flag? {
  // Each mark gets a flag of its own kind, or of a kind that the log gives first.
  claim every field in headers.fields() {
    every kind: Kind {
      if is_mark(field.name.lower_ascii(), field.unfolded_value(), kind) {
        result is some(flag) and Int(flag.kind) <= Int(kind)
      }
    }
  }

  claim every name in ["Return-Path", "From", "Sender"] {
    every value in headers.get_all(name) {
      if sender_field_kind(name, value) is some(kind) {
        result is some(flag) and Int(flag.kind) <= Int(kind)
      }
    }
  }

  claim if stored.sender == "<>" or is_cut_short(stored, headers) { result is not none }
  claim if robots.envelope_kind(stored.sender) is some(kind) {
    result is some(flag) and Int(flag.kind) <= Int(kind)
  }

  claim every hidden in hidden_sender_flags(headers) {
    result is some(flag) and Int(flag.kind) <= Int(hidden.kind)
  }

  // The marks that most such mail has, worded without any of this module's code.
  claim every field in headers.fields() {
    if forbids_reply(field.name, field.unfolded_value()) { result is not none }
  }

  // No message is flagged without a mark of that kind.
  claim if result is some(flag) {
    robots.envelope_kind(stored.sender) == flag.kind
      or (flag.kind == :damaged and is_cut_short(stored, headers))
      or has_field_mark(headers, flag.kind)
      or has_sender_mark(headers, flag.kind)
      or hidden_sender_flags(headers).has(flag)
  }

  var found = field_flags(headers) + sender_flags(headers)
  if robots.envelope_kind(stored.sender) is some(kind) {
    found.push(Flag { kind, evidence: "envelope sender {addresses.envelope_path(stored.sender)}" })
  }

  if is_cut_short(stored, headers) {
    found.push(Flag { kind: :damaged, evidence: "it has a line that isn't a whole field" })
  }

  found += hidden_sender_flags(headers)

  // A list's mail is often marked as bulk too, and the kind that's declared first says the most.
  found.min_by(flag => Int(flag.kind))
}

// Whether the header ended before its blank line, so that a list's fields may have gone unread. A
// message with no body needs no blank line, but its last field still needs a line ending.
fn is_cut_short(stored: mbox.Message, headers: mime.Headers) -> Bool {
  raw = headers.raw
  has_blank_line = raw.ends_with("\n\n") or raw.ends_with("\n\r\n")
  is_mid_line = not raw.is_empty() and not raw.ends_with("\n")
  is_mid_line or (not has_blank_line and raw.size < stored.bytes.size)
}

fn field_flags(headers: mime.Headers) -> List<Flag> {
  claim every field in headers.fields() {
    every kind: Kind {
      if is_mark(field.name.lower_ascii(), field.unfolded_value(), kind) {
        any flag in result { Int(flag.kind) <= Int(kind) }
      }
    }
  }

  claim every field in headers.fields() {
    if forbids_reply(field.name, field.unfolded_value()) { not result.is_empty() }
  }

  claim every flag in result { has_field_mark(headers, flag.kind) }

  headers.fields().filter_map(field => field_flag(field))
}

fn field_flag(field: mime.Field) -> Flag? {
  value = field.unfolded_value()
  kind = try field_kind(field.name.lower_ascii(), value)
  Flag { kind, evidence: "{field.name}: {value.utf8_lossy()}" }
}

fn field_kind(name: Str, value: [u8]) -> Kind? {
  claim if result is some(kind) { is_mark(name, value, kind) }
  claim every kind: Kind {
    if is_mark(name, value, kind) { result is some(found) and Int(found) <= Int(kind) }
  }

  if name.starts_with("list-") { return :list }
  match name {
    "mailing-list" | "x-mailing-list" | "x-beenthere" => :list
    "precedence" | "x-precedence" =>
      first_kind(keywords.of(value).filter_map(word => precedence_kind(word)))
    "auto-submitted" => automatic_if(keywords.of(value) != ["no"])
    "x-autoreply" | "x-autorespond" => :automatic
    "x-auto-response-suppress" =>
      automatic_if(keywords.of(value).any(word => word is "all" | "oof" | "autoreply"))
    "content-type" => automatic_if(media_type(value) == "multipart/report")
    else => none
  }
}

// The message's own `content_type()` only reads the first of its Content-Type fields.
fn media_type(value: [u8]) -> Text {
  mime.Headers.parse(concat(["Content-Type: ", value])).content_type()
}

table precedence_kind(keyword: Str) -> Kind? {
  "list"                       => :list
  "bulk" or "junk"             => :bulk
  "auto_reply" or "auto-reply" => :automatic
  else                         => none
}

const sender_fields: List<Text> = ["Return-Path", "From", "Sender"]

// These are read as the reply's address is, after `get_all` has converted them to UTF-8. In the
// charset that it was sent in, a name may have bytes that look like a < or a quote.
fn sender_flags(headers: mime.Headers) -> List<Flag> {
  claim every name in ["Return-Path", "From", "Sender"] {
    every value in headers.get_all(name) {
      if sender_field_kind(name, value) is some(kind) {
        any flag in result { flag.kind == kind }
      }
    }
  }

  claim every flag in result { has_sender_mark(headers, flag.kind) }

  sender_fields.flat_map(
    name => headers.get_all(name).filter_map(value => sender_flag(name, value))
  )
}

fn sender_flag(name: Str, value: [u8]) -> Flag? {
  Flag { kind: try sender_field_kind(name, value), evidence: "{name}: {value.utf8_lossy()}" }
}

// A sender that a stray line hides may be the person's own address, so any such sender is damage.
fn hidden_sender_flags(headers: mime.Headers) -> List<Flag> {
  trimmed = stray_lines.cut_off(headers) else return []
  var found = List<Flag>()
  for name in sender_fields {
    values = headers.get_all(name)
    for index, own_value in trimmed.get_all(name) {
      hidden = misreading.hidden_senders(values[index], own_value, :every_address) else continue
      kind = first_kind(hidden.filter_map(address => robots.kind_of(address))) else :damaged
      found.push(Flag { kind, evidence: "{name}: {values[index].utf8_lossy()}" })
    }
  }

  found
}

// What an address gives away is only tested.
fn sender_field_kind(name: Str, value: [u8]) -> Kind? {
  claim if name == "Return-Path" and is_empty_path(value) { result == :automatic }

  if name == "Return-Path" and is_empty_path(value) { :automatic } else { senders_kind(value) }
}

fn is_empty_path(value: [u8]) -> Bool { keywords.of(value).join("").starts_with("<>") }

// An address that can't be read counts as damage, since it may be a list's or the person's own.
fn senders_kind(value: [u8]) -> Kind? {
  mailboxes = mime.parse_mailboxes_strict(value) catch _ {
    return robot_kind(mime.parse_mailboxes_lossy(value)) else :damaged
  }

  is_damaged = mailboxes.any(mailbox => misreading.is_garbled(mailbox.address))
    or misreading.is_misread(value, :every_address)
  robot_kind(mailboxes) else if is_damaged { :damaged } else { none }
}

fn robot_kind(mailboxes: [mime.Mailbox]) -> Kind? {
  first_kind(mailboxes.filter_map(mailbox => robots.kind_of(mailbox.address)))
}

// ## The terms that the claims use
// Whether the field is a List-Id, says that the mail is bulk, or is an Auto-Submitted that's empty
// or begins with a word other than `no`.
pub spec fn forbids_reply(name: Str, value: [u8]) -> Bool {
  word = keywords.leading_word(value).lower_ascii()
  match name.lower_ascii() {
    "list-id" => true
    "precedence" => word == "bulk" or word == "junk" or word == "list"
    "auto-submitted" => value.is_empty() or (not word.is_empty() and word != "no")
    else => false
  }
}

// Whether NOTES.md counts this field, whose name is in lower case, as a mark of this kind of mail,
// apart from the fields that name a sender.
spec fn is_mark(name: Str, value: [u8], kind: Kind) -> Bool {
  words = keywords.of(value)
  is_precedence = name is "precedence" | "x-precedence"
  match kind {
    :list => name.starts_with("list-")
      or name is "mailing-list" | "x-mailing-list" | "x-beenthere"
      or (is_precedence and any word in words { word == "list" })
    :bulk => is_precedence and any word in words { word == "bulk" or word == "junk" }
    :automatic => (name == "auto-submitted" and not (words.size == 1 and words[0] == "no"))
      or name is "x-autoreply" | "x-autorespond"
      or (is_precedence and any word in words { word is "auto_reply" | "auto-reply" })
      or (name == "x-auto-response-suppress"
        and any word in words { word is "all" | "oof" | "autoreply" })
      or (name == "content-type" and media_type(value) == "multipart/report")
    :damaged => false
  }
}

spec fn has_field_mark(headers: mime.Headers, kind: Kind) -> Bool {
  any field in headers.fields() {
    is_mark(field.name.lower_ascii(), field.unfolded_value(), kind)
  }
}

spec fn has_sender_mark(headers: mime.Headers, kind: Kind) -> Bool {
  any name in ["Return-Path", "From", "Sender"] {
    any value in headers.get_all(name) { sender_field_kind(name, value) == kind }
  }
}
