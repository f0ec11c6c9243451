// Reads the ASCII form of an international domain's labels, such as xn--n3h for ☃ (RFC 3492).

const prefix = "xn--"
const max_label_bytes = 63  // RFC 1035

// These are the RFC's parameters.
const base = 36
const min_threshold = 1
const max_threshold = 26
const skew = 38
const damp = 700
const initial_bias = 72
const initial_code = 128

// Any larger number would step past the last character, even in the longest label.
const max_delta = 0x110000 * max_label_bytes

// Returns none unless the label is the ASCII form of an international one.
pub fn decode(label: Str) -> Text? {
  if label.size > max_label_bytes or not label.is_ascii() { return none }
  lower_case = label.lower_ascii()
  encoded = try lower_case.strip_prefix(prefix)

  // The ASCII characters come first. Each number after them says what to insert next, and where.
  (plain, numbers) = if encoded.cut_last('-') is (start, some(rest)) {
    (start, rest)
  } else {
    ("", encoded)
  }

  if numbers.is_empty() { return none }
  var chars = plain.char_list(), code = initial_code, position = 0, bias = initial_bias, at = 0
  while at < numbers.size {
    is_first = at == 0
    delta = try read_number(numbers, edit at, bias)
    places = chars.size + 1
    bias = adapted_bias(delta, places, is_first)
    code += (position + delta) / places
    position = (position + delta) % places
    chars.insert(position, try Char.of(try u32.of(code)))
    position += 1
  }

  var text = ""
  for char in chars { text.push_char(char) }
  text
}

// Reads a number, whose last digit is the first that's below its threshold.
fn read_number(digits: Str, edit at: Int, bias: Int) -> Int? {
  var number = 0, weight = 1, level = base
  loop {
    digit = try digit_value(try digits.get(at))
    at += 1
    number += digit * weight
    if number > max_delta { return none }
    threshold = (level - bias).clamp(min_threshold, max_threshold)
    if digit < threshold { return number }
    weight *= base - threshold
    level += base
  }
}

fn digit_value(byte: u8) -> Int? {
  match byte {
    'a'..='z' => Int(byte - 'a')
    '0'..='9' => Int(byte - '0') + 26
    else => none
  }
}

fn adapted_bias(delta: Int, places: Int, is_first: Bool) -> Int {
  var scaled = delta / if is_first { damp } else { 2 }, bias = 0
  scaled += scaled / places
  while scaled > (base - min_threshold) * max_threshold / 2 {
    scaled /= base - min_threshold
    bias += base
  }

  bias + (base - min_threshold + 1) * scaled / (scaled + skew)
}
