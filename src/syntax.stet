// The comments and quoted strings of a header field's value (RFC 5322, section 3.2). Punctuation in
// them isn't the field's own.

// What a byte belongs to. A comment includes its parentheses, and a quoted string its quotes.
pub type Part = plain | comment | quoted

// The ways to read a value in which a comment or a quoted string is never closed.
pub type Unclosed =
  | runs_to_end  // it takes the rest of the value
  | all_plain    // the whole value has neither, which is how the mail library reads addresses

pub type Scan {
  value: [u8],
  pub readonly parts: List<Part>,
  pub readonly is_closed: Bool,  // whether every comment and quoted string is
}
  claim @parts.size == @value.size

pub fn scan(value: [u8], if_unclosed: Unclosed) -> Scan {
  claim result.parts.size == value.size

  var parts = List.filled(value.size, Part.plain)
  var comment_depth = 0, is_quoted = false, is_escaped = false
  for at, byte in value {
    if is_escaped {
      parts[at] = parts[at - 1]
      is_escaped = false
    } else if is_quoted {
      parts[at] = :quoted
      is_escaped = byte == '\\'
      is_quoted = byte != '"'
    } else if comment_depth > 0 or byte == '(' {
      parts[at] = :comment
      is_escaped = byte == '\\'
      if byte == '(' { comment_depth += 1 }
      if byte == ')' { comment_depth -= 1 }
    } else if byte == '"' {
      parts[at] = :quoted
      is_quoted = true
    }
  }

  is_closed = not is_quoted and comment_depth == 0
  if not is_closed and if_unclosed == :all_plain { parts = List.filled(value.size, Part.plain) }
  Scan { value, parts, is_closed }
}

// Returns the position of the first of these bytes that's outside comments and quoted strings.
pub fn Scan.find_plain(self, set: AsciiSet, from: Size = 0) -> Size? {
  for at in from..@value.size {
    if set.has(@value[at]) and @parts[at] == :plain { return at }
  }

  none
}

pub fn Scan.find_all_plain(self, set: AsciiSet) -> List<Size> {
  var positions = List<Size>(), from: Size = 0
  while @find_plain(set, from) is some(at) {
    positions.push(at)
    from = at + 1
  }

  positions
}

// Whether a quoted string starts here. Two with nothing between them count as one.
pub fn Scan.opens_quote(self, at: Size) -> Bool {
  @parts[at] == :quoted and @parts.get(at - 1) != :quoted
}

// Returns the value with a blank for each byte of its comments.
pub fn Scan.without_comments(self) -> List<u8> {
  claim result.size == @parts.size

  List.filled_by(@value.size, at => if @parts[at] == :comment { ' ' } else { @value[at] })
}
