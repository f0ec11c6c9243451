// Recognizes the mail that no away message may answer, whoever it's from and whenever it came.
import extra/mbox
import extra/mime
import ./addresses

pub table Kind | description: Str {
  list         | "mailing list"
  bulk         | "bulk mail"
  automatic    | "automatic mail"
  damaged      | "damaged header"
}

// `evidence` is what gave the message away, for the log.
pub data Flag { kind: Kind, evidence: Text }

// Returns none for a message that a person seems to have written. Every field is looked at, since
// one that appears twice may say two things.
pub fn screen(stored: mbox.Message, headers: mime.Headers) -> Flag? {
  var flags = headers.fields().filter_map(field => field_flag(field))
  if stored.sender == "<>" {
    flags.push(Flag { kind: :automatic, evidence: "envelope sender <>" })
  }

  if is_cut_short(stored, headers) {
    flags.push(Flag { kind: :damaged, evidence: "it has a line that isn't a field" })
  }

  // A list's mail is often marked as bulk too, and the kind that's declared first says the most.
  flags.min_by(flag => Int(flag.kind))
}

// Whether the header ended before its blank line, so that a list's fields may have gone unread.
fn is_cut_short(stored: mbox.Message, headers: mime.Headers) -> Bool {
  raw = headers.raw
  has_blank_line = raw.ends_with("\n\n") or raw.ends_with("\n\r\n")
  not has_blank_line and raw.size < stored.bytes.size
}

fn field_flag(field: mime.Field) -> Flag? {
  value = field.unfolded_value()
  kind = try field_kind(field.name.lower_ascii(), value)
  Flag { kind, evidence: "{field.name}: {value.utf8_lossy()}" }
}

fn field_kind(name: Str, value: [u8]) -> Kind? {
  if name.starts_with("list-") { return :list }
  match name {
    "mailing-list" | "x-mailing-list" | "x-beenthere" => :list
    "precedence" | "x-precedence" =>
      first_kind(keywords(value).filter_map(word => precedence_kind(word)))
    "auto-submitted" => automatic_if(keywords(value) != ["no"])
    "x-autoreply" | "x-autorespond" => :automatic
    "x-auto-response-suppress" =>
      automatic_if(keywords(value).any(word => word is "all" | "oof" | "autoreply"))
    "content-type" => automatic_if(keywords(value).join("") == "multipart/report")
    "return-path" => if is_empty_path(value) { :automatic } else { senders_kind(value) }
    "from" | "sender" => senders_kind(value)
    else => none
  }
}

fn first_kind(kinds: [Kind]) -> Kind? { kinds.min_by(kind => Int(kind)) }

fn automatic_if(condition: Bool) -> Kind? {
  if condition { :automatic } else { none }
}

table precedence_kind(keyword: Str) -> Kind? {
  "list"           => :list
  "bulk" or "junk" => :bulk
  "auto_reply"     => :automatic
  else             => none
}

fn is_empty_path(value: [u8]) -> Bool { keywords(value).join("").starts_with("<>") }

// An address that can't be read counts as damage, since it may be a list's or the person's own.
fn senders_kind(value: [u8]) -> Kind? {
  mailboxes = mime.parse_mailboxes_strict(value) catch _ {
    return mailboxes_kind(mime.parse_mailboxes_lossy(value)) else :damaged
  }

  mailboxes_kind(mailboxes)
}

fn mailboxes_kind(mailboxes: [mime.Mailbox]) -> Kind? {
  first_kind(mailboxes.filter_map(mailbox => address_kind(mailbox.address)))
}

const list_suffixes: List<Text> = ["-request", "-owner", "-bounces"]

const robot_names: List<Text> = [
  "mailer-daemon", "noreply", "no-reply", "donotreply", "do-not-reply",
]

// Lists and robots that set no field can still be known by their names (RFC 3834, section 2).
fn address_kind(address: Str) -> Kind? {
  (local_part, domain) = address.cut_last('@')
  name = addresses.unquoted(local_part.cut('+').0).lower_ascii()
  if name.starts_with("owner-") or list_suffixes.any(suffix => name.ends_with(suffix)) {
    return :list
  }

  if robot_names.has(name) { return :automatic }

  // A stray line that follows an address is read as more of its domain.
  if domain is some(text) and text.has(' ') { :damaged } else { none }
}

const keyword_separators = ascii_set(" \t,\"")

// Returns a value's words in lower case, without its comments or the parameters after a semicolon.
fn keywords(value: [u8]) -> List<Text> {
  var kept = List<u8>(), comment_depth = 0, is_escaped = false
  for byte in value {
    if is_escaped {
      is_escaped = false
    } else if byte == '(' {
      comment_depth += 1
      kept.push(' ')
    } else if comment_depth > 0 {
      if byte == ')' { comment_depth -= 1 }
      is_escaped = byte == '\\'
    } else if byte == ';' {
      break
    } else {
      kept.push(if keyword_separators.has(byte) { ' ' } else { byte.lower_ascii() })
    }
  }

  kept.words().map(word => word.utf8_lossy())
}
