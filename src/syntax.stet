// The comments and quoted strings of a header field's value (RFC 5322, section 3.2).

// Returns the value with a _ for each byte of its comments and quoted strings, so that any
// punctuation that's left is the field's own. Returns none if one of them isn't closed.
pub fn masked(value: [u8]) -> List<u8>? {
  claim if result is some(bytes) { bytes.size == value.size }

  var bytes = List<u8>(), comment_depth = 0, is_quoted = false, is_escaped = false
  for byte in value {
    was_inside = is_quoted or comment_depth > 0
    if is_escaped {
      is_escaped = false
    } else if byte == '\\' {
      is_escaped = was_inside
    } else if byte == '"' and comment_depth == 0 {
      is_quoted = not is_quoted
    } else if byte == '(' and not is_quoted {
      comment_depth += 1
    } else if byte == ')' and comment_depth > 0 {
      comment_depth -= 1
    }

    bytes.push(if was_inside or is_quoted or comment_depth > 0 { '_' } else { byte })
  }

  if is_quoted or comment_depth > 0 { none } else { bytes }
}
