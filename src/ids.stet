// Finds the IDs that a reply can cite. The mail library drops an ID's blanks and comments and ends
// it at a quoted >, so what it finds may be an ID that the message doesn't have.
import extra/mime
import ./stray_lines
import ./syntax

// A message's own ID, and those of the messages before it in its thread, without angle brackets.
pub data Ids { own: Text?, earlier: List<Text> }

pub fn read(headers: mime.Headers) -> Ids {
  // An address in a stray line would pass for an ID.
  trimmed = stray_lines.cut_off_bad_fields(headers)
  Ids { own: own_id(trimmed else headers), earlier: earlier_ids(trimmed else headers) }
}

fn own_id(headers: mime.Headers) -> Text? {
  value = try headers.get("message-id")
  if value.has('<') { return citable(value).first() }

  // Some programs leave out the angle brackets.
  citable(concat(["<", without_outer_comments(value), ">"])).first()
}

fn without_outer_comments(value: [u8]) -> [u8] {
  (blanked, _) = syntax.mask(value, in_comment: ' ')
  end = blanked.trim_end().size
  value[end - blanked.trim().size..end]
}

// RFC 5322, section 3.6.4: without References, an In-Reply-To that names one message stands in.
fn earlier_ids(headers: mime.Headers) -> List<Text> {
  if headers.get("references") is some(value) { return citable(value) }
  parents = citable(headers.get("in-reply-to") else [])
  if parents.size == 1 { parents } else { [] }
}

// Returns the IDs in a field's value, without their angle brackets, and leaves out those that a
// reply couldn't cite as they're written.
fn citable(value: [u8]) -> List<Text> {
  bracketed(value).filter_map(id => id.utf8()).filter(id => is_citable(id)).map(id => Text(id))
}

// The most that smtp writes on a header's line, less the angle brackets.
const max_id_bytes = 898

// Whether a header can hold it, and a mail reader would get the same ID back.
fn is_citable(id: Str) -> Bool {
  1 <= id.size <= max_id_bytes
    and id.bytes.all(byte => byte is '!'..='~')
    and not id.contains("=?")
    and mime.parse_message_ids("<{id}>") == [id]
}

// Returns each ID as it's written, apart from blanks at its ends.
fn bracketed(value: [u8]) -> List<[u8]> {
  (marked, is_closed) = syntax.mask(value, in_comment: ' ', in_quotes: '"')
  var found = List<[u8]>(), start: Size? = none, is_quoted_in_id = false, is_in_literal = false
  for at, mark in marked {
    previous = marked.get(at - 1) else ' '

    // Quotes only hide the brackets inside an ID, and not those around one.
    if mark == '"' and previous != '"' { is_quoted_in_id = start is not none and is_closed }
    byte = if mark == '"' and not is_quoted_in_id { value[at] } else { mark }
    match byte {
      '[' => is_in_literal = previous == '@' and next_in(marked[at + 1..], square_brackets) == ']'
      ']' => is_in_literal = false
      _ if is_in_literal => {}

      // After a blank, the ID before this one was cut off.
      '<' if start is none or value[at - 1] is ' ' | '\t' | '<' => start = at + 1
      '>' if start is some(first) and not goes_on(value[at + 1..]) => {
        found.push(value[first..at].trim())
        start = none
      }
      else => {}
    }
  }

  found
}

const square_brackets = ascii_set("[]")
const angle_brackets = ascii_set("<>")

// Whether what follows a > is more of the same ID, as in <a>b@x.org>.
fn goes_on(rest: [u8]) -> Bool {
  rest.first() is not some(' ' | '\t' | '(' | '>') and next_in(rest, angle_brackets) == '>'
}

fn next_in(bytes: [u8], set: AsciiSet) -> u8? { bytes[try bytes.find_in(set)] }
