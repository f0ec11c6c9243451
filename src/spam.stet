// Recognizes mail that a filter has marked as spam, for --skip-spam.
import extra/mime
import ./keywords

const spam_fields: List<Text> = ["x-spam-flag", "x-spam-status", "x-spam"]

// One yes is enough, since a sender can write a no of their own.
pub fn is_marked(headers: mime.Headers) -> Bool {
  claim every name in ["x-spam-flag", "x-spam-status", "x-spam"] {
    every value in headers.get_all(name) {
      if keywords.leading_word(value).lower_ascii() == "yes" { result }
    }
  }

  spam_fields.any(name => headers.get_all(name).any(value => says_yes(value)))
}

// Punctuation may follow the word, as in "Yes: 9.1", unless it joins it to another.
fn says_yes(value: [u8]) -> Bool {
  [first, ..] = keywords.of(value) else return false
  rest = first.strip_prefix("yes") else return false
  next = rest.get(0) else return true
  not (next >= 128 or next.is_letter() or next.is_digit() or next is '-' | '_')
}
