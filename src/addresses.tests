test "spellings of one address have the same key" {
  spelling = each("ANN@Example.ORG", `"ann"@example.org`, `"a\nn"@example.org`, "ann@example.org.")
  expect key(spelling) == key("ann@example.org")
}

test "an international domain has the same key as its ASCII form" {
  expect key("ann@MÜLLER.de") == key("ann@xn--mller-kva.de")
  expect key("ZOË@müller.de") == key("zoë@xn--mller-kva.de")
}

test "different addresses have different keys" {
  other = each("anne@example.org", "ann@example.com", "ann+news@example.org", "a.nn@example.org")
  expect key(other) != key("ann@example.org")
}

test "unusual addresses can be written to" {
  text = each("o'neil@x.org", `"a b"@x.org`, "zoë@müller.de", "{"a".repeat(70)}@x.org")
  expect parse(text) is some(address) and address.as_str() == text
}

test "an address needs a domain, and can't add a recipient or a header" {
  expect parse(each("", "root", "@", "a@x.org, b@x.org", "a@x.org\nBcc: b@x.org")) is none
}
