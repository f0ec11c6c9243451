import smtp

// The last three are from RFC 3492, section 7.1.
test decode {
  "xn--n3h"                            => "☃"
  "XN--Mller-KVA"                      => "müller"
  "xn--ihqwcrb4cv8a8dqg056pqjye"       => "他们为什么不说中文"
  "xn--3b-ww4c5e180e575a65lsy2b"       => "3年b組金八先生"
  "xn--proprostnemluvesky-uyb24dma41a" => "pročprostěnemluvíčesky"
}

test "any other label is refused" {
  label = each(
    "n3h",
    "xn--",
    "xn--abc-",
    "xn--n3",
    "xn--n_h",
    "xn--é-kva",
    "xn--ib9b",
    "xn--{"9".repeat(59)}",
    "xn--{"a".repeat(60)}",
  )
  expect decode(label) is none
}

type Letter = Int where 0 <= it < 8
type Letters = List<Letter> where it.size <= 12

test "it undoes smtp's conversion" (letters: Letters) {
  label = "ü{letters.map(letter => "{"az9éßя例𠀀".char_list()[letter]}").join("")}"
  address = smtp.Address.parse_international("x@{label}") else panic("it's an address")
  expect decode(address.with_ascii_domain().as_str().trim_prefix("x@")) == label
}

test "any digits are refused, or add a character beyond ASCII" (digits: List<u8>) {
  label = "xn--{digits.map(digit => Int(digit % 36).to_radix(36, 1)).join("")}"
  if decode(label) is some(text) { expect not text.is_ascii() }
}
