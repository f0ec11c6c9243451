// Finds the IDs that a reply can cite. The mail library drops an ID's blanks and comments and ends
// it at a quoted >, so what it finds may be an ID that the message doesn't have.
import extra/mime
import ./stray_lines
import ./syntax

// A message's own ID, and those of the messages before it in its thread, without angle brackets.
pub data Ids { own: Text?, earlier: List<Text> }

pub fn read(headers: mime.Headers) -> Ids {
  // An address in a stray line would pass for an ID.
  trimmed = stray_lines.cut_off_bad_fields(headers)
  Ids { own: own_id(trimmed else headers), earlier: earlier_ids(trimmed else headers) }
}

fn own_id(headers: mime.Headers) -> Text? {
  value = try headers.get("message-id")
  if value.has('<') { return citable(value).first() }

  // Some programs leave out the angle brackets.
  citable(concat(["<", without_outer_comments(value), ">"])).first()
}

fn without_outer_comments(value: [u8]) -> [u8] {
  parts = syntax.scan(value, if_unclosed: :runs_to_end).parts
  var start = 0, end = value.size
  while start < end and is_padding(parts[start], value[start]) { start += 1 }
  while start < end and is_padding(parts[end - 1], value[end - 1]) { end -= 1 }
  value[start..end]
}

fn is_padding(part: syntax.Part, byte: u8) -> Bool {
  part == :comment or (part == :plain and byte.is_space())
}

// RFC 5322, section 3.6.4: without References, an In-Reply-To that names one message stands in.
fn earlier_ids(headers: mime.Headers) -> List<Text> {
  if headers.get("references") is some(value) { return citable(value) }
  parents = citable(headers.get("in-reply-to") else [])
  if parents.size == 1 { parents } else { [] }
}

// Returns the IDs in a field's value, without their angle brackets, and leaves out those that a
// reply couldn't cite as they're written.
fn citable(value: [u8]) -> List<Text> {
  bracketed(value).filter_map(id => id.utf8()).filter(id => is_citable(id)).map(id => Text(id))
}

// The most that smtp writes on a header's line, less the angle brackets.
const max_id_bytes = 898

// Whether a header can hold it, and a mail reader would get the same ID back.
fn is_citable(id: Str) -> Bool {
  1 <= id.size <= max_id_bytes
    and id.bytes.all(byte => byte is '!'..='~')
    and not id.contains("=?")
    and mime.parse_message_ids("<{id}>") == [id]
}

// Returns each ID as it's written, apart from blanks at its ends.
fn bracketed(value: [u8]) -> List<[u8]> {
  scan = syntax.scan(value, if_unclosed: :runs_to_end)
  var found = List<[u8]>(), start: Size? = none, is_quote_in_id = false, is_in_literal = false
  for at, byte in value {
    // Quotes hide the brackets in <"a>b"@x.org>. One that opens between IDs or is never closed may
    // be a lone one, as in 6" <a@x.org>, so it mustn't hide the IDs after it.
    if scan.opens_quote(at) { is_quote_in_id = start is not none and scan.is_closed }
    if scan.parts[at] == :comment or (scan.parts[at] == :quoted and is_quote_in_id) { continue }
    match byte {
      // A domain literal hides brackets too, as in <a@[b>c]>.
      '[' => is_in_literal = opens_literal(value, scan, at)
      ']' => is_in_literal = false
      _ if is_in_literal => {}

      // After a blank, the ID before this one was cut off.
      '<' if start is none or value[at - 1] is ' ' | '\t' | '<' => start = at + 1
      '>' if start is some(first) and not goes_on(value[at + 1..]) => {
        found.push(value[first..at].trim())
        start = none
      }
      else => {}
    }
  }

  found
}

const square_brackets = ascii_set("[]")

// Whether this [ follows an @ and is closed. A lone one would hide the end of its ID.
fn opens_literal(value: [u8], scan: syntax.Scan, at: Size) -> Bool {
  scan.parts[at] == :plain
    and value.get(at - 1) == '@'
    and scan.find_plain(square_brackets, from: at + 1) is some(next)
    and value[next] == ']'
}

const angle_brackets = ascii_set("<>")

// Whether what follows a > is more of the same ID, as in <a>b@x.org>.
fn goes_on(rest: [u8]) -> Bool {
  rest.first() is not some(' ' | '\t' | '(' | '>')
    and rest.find_in(angle_brackets) is some(next)
    and rest[next] == '>'
}
