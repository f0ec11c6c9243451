// The words of a field such as Precedence or X-Spam-Status.

const separators = ascii_set(" \t,\"")

// Returns a value's words in lower case, without its comments or the parameters after a semicolon.
pub fn of(value: [u8]) -> List<Text> {
  claim if not leading_word(value).is_empty() {
    result.size > 0 and result[0] == leading_word(value).lower_ascii().utf8_lossy()
  }

  claim if value.is_empty() { result.is_empty() }

  var kept = List<u8>(), comment_depth = 0, is_escaped = false
  spec word = leading_word(value).lower_ascii()
  for at, byte in value {
    invariant if at <= word.size {
      kept == word[..at] and comment_depth == 0 and not is_escaped
    } else {
      kept.size > word.size and kept[..word.size] == word and kept[word.size].is_space()
    }

    if is_escaped {
      is_escaped = false
    } else if byte == '(' {
      comment_depth += 1
      kept.push(' ')
    } else if comment_depth > 0 {
      if byte == ')' { comment_depth -= 1 }
      is_escaped = byte == '\\'
    } else if byte == ';' {
      break
    } else {
      kept.push(if separators.has(byte) { ' ' } else { byte.lower_ascii() })
    }
  }

  proof first_word(kept, word)
  kept.words().map(word => word.utf8_lossy())
}

// ## The terms that the claims use
spec fn is_word_end(byte: u8) -> Bool {
  byte is ' ' | '\t' | '\n' | '\r' | 12 | ',' | '"' | '(' | ';'
}

// Returns what comes before the first space, comma, quote, comment or parameter.
pub spec fn leading_word(value: [u8]) -> [u8] {
  value[..value.find_where(byte => is_word_end(byte)) else value.size]
}

// A text that starts with a word, and then ends or has a space, splits into that word first.
proof fn first_word(text: [u8], word: [u8]) {
  require text.size >= word.size and text[..word.size] == word
  require text.size == word.size or text[word.size].is_space()
  require every byte in word { not byte.is_space() }
  claim if word.size > 0 { text.word_list().size > 0 and text.word_list()[0] == word }
}
