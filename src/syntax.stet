// The comments and quoted strings of a header field's value (RFC 5322, section 3.2).

// Returns the value with a _ for each byte of its comments and quoted strings, so that any
// punctuation that's left is the field's own. Returns none if one of them isn't closed.
pub fn masked(value: [u8]) -> List<u8>? {
  claim if result is some(bytes) { bytes.size == value.size }

  (bytes, is_closed) = mask(value)
  if is_closed { bytes } else { none }
}

// Returns the value with a blank for each byte of its comments, or as it is if a comment or a
// quoted string isn't closed.
pub fn without_comments(value: [u8]) -> List<u8> {
  var (bytes, is_closed) = mask(value, in_comment: ' ')
  if not is_closed { return value }
  for at, byte in value {
    if bytes[at] != ' ' { bytes[at] = byte }
  }

  bytes
}

// Cuts a list of addresses where the mail library's parser does, and keeps just each entry's shape.
// A comment becomes blanks and a quoted string one word, and any colon that's left ends a group's
// name.
pub fn outlines(value: [u8]) -> List<List<u8>> {
  (marked, is_closed) = mask(value, in_comment: ' ', in_quotes: '"')
  bytes = if is_closed { marked } else { value.replace("\"", "'") }
  var entries = List<List<u8>>(), entry = List<u8>()
  var is_escaped = false, is_in_angles = false, is_in_literal = false
  for at, byte in bytes {
    match byte {
      ',' | ';' | ':' if is_escaped or is_in_angles => entry.push('_')
      ':' if is_in_literal => entry.push('_')
      ',' | ';' => entries.push(replace(edit entry, []))
      '"' => entry.push(if bytes.get(at - 1) == '"' { '_' } else { ' ' })
      else => entry.push(byte)
    }

    is_escaped = byte == '\\' and not is_escaped
    is_in_angles = byte == '<' or (is_in_angles and byte != '>')
    is_in_literal = byte == '[' or (is_in_literal and byte is not ']' | ',' | ';')
  }

  entries + [entry]
}

// Returns the value with each byte of its comments and quoted strings replaced, and whether the
// last of them is closed. If not, it runs to the end.
pub fn mask(value: [u8], in_comment: u8 = '_', in_quotes: u8 = '_') -> (List<u8>, Bool) {
  claim result.0.size == value.size

  var bytes = List<u8>(), comment_depth = 0, is_quoted = false, is_escaped = false
  for byte in value {
    was_quoted = is_quoted
    was_inside = is_quoted or comment_depth > 0
    if is_escaped {
      is_escaped = false
    } else if byte == '\\' {
      is_escaped = was_inside
    } else if byte == '"' and comment_depth == 0 {
      is_quoted = not is_quoted
    } else if byte == '(' and not is_quoted {
      comment_depth += 1
    } else if byte == ')' and comment_depth > 0 {
      comment_depth -= 1
    }

    if was_quoted or is_quoted {
      bytes.push(in_quotes)
    } else {
      bytes.push(if was_inside or comment_depth > 0 { in_comment } else { byte })
    }
  }

  (bytes, not is_quoted and comment_depth == 0)
}
