test "spellings of one address have the same key" {
  spelling = each("ANN@Example.ORG", `"ann"@example.org`, `"a\nn"@example.org`, "ann@example.org.")
  expect key(spelling) == key("ann@example.org")
}

test "an international domain has the same key as its ASCII form" {
  expect key("ann@MÜLLER.de") == key("ann@xn--mller-kva.de")
  expect key(`"a@b"@müller.de`) == key(`"a@b"@xn--mller-kva.de`)
  expect key("ZOË@müller.de") == key("zoë@xn--mller-kva.de")
}

test "a domain with a symbol or a joiner has the same key as its ASCII form" {
  expect key("me@☃.net") == key("me@xn--n3h.net")
  expect key("me@نامه\u{200c}ای.com") == key("me@xn--mgba3gch31f060k.com")
}

test "a domain's full-width and invisible characters don't make another address" {
  (domain, plain) = each(
    ("ｅxample.org", "example.org"),
    ("exam\u{ad}ple.org", "example.org"),
    ("example\u{2024}org", "example.org"),
    ("example.org.\u{200b}", "example.org"),
    ("ｍü\u{ad}ller.de", "xn--mller-kva.de"),
  )
  expect key("me@{domain}") == key("me@{plain}")
}

test "different addresses have different keys" {
  other = each("anne@example.org", "ann@example.com", "ann+news@example.org", "a.nn@example.org")
  expect key(other) != key("ann@example.org")
}

table Local | text: Str {
  ann       | "ann"
  anne      | "anne"
  dotted    | "a.nn"
  tagged    | "ann+news"
  accented  | "ánn"
}

table Domain | text: Str            | ascii: Str {
  org        | "x.org"              | "x.org"
  below      | "mail.x.org"         | "mail.x.org"
  plain      | "muller.de"          | "muller.de"
  accented   | "müller.de"          | "xn--mller-kva.de"
  sharp      | "faß.de"             | "xn--fa-hia.de"
  doubled    | "fass.de"            | "fass.de"
  snowman    | "☃.net"              | "xn--n3h.net"
  umbrella   | "☂.net"              | "xn--m3h.net"
  emoji      | "i❤😀.ws"            | "xn--i-7iqs158q.ws"
  persian    | "نامه\u{200c}ای.com" | "xn--mgba3gch31f060k.com"
  sinhala    | "ශ්\u{200d}රී.lk"      | "xn--10cl1a0b660p.lk"
  japanese   | "例え.テスト"        | "xn--r8jz45g.xn--zckzah"
  mixed      | "müller.☃.net"       | "xn--mller-kva.xn--n3h.net"
}

fn spellings(local: Local, domain: Domain) -> List<Text> {
  [
    "{local.text}@{domain.text}",
    "{unicode.upper(local.text)}@{domain.text.upper_ascii()}",
    "\"{local.text}\"@{domain.ascii}",
    "{local.text}@{domain.ascii.upper_ascii()}",
    "{local.text}@{domain.text.replace(".", "。")}",
    unicode.nfd("{local.text}@{domain.text}."),
  ]
}

test "two spellings have one key exactly if they're of one address" {
  addresses = Local.all.flat_map(local => Domain.all.map(domain => spellings(local, domain)))
  for index, own in addresses {
    for other_index, others in addresses {
      for spelling in own {
        for other in others {
          expect (key(spelling) == key(other)) == (index == other_index)
        }
      }
    }
  }
}

test "unusual addresses can be written to" {
  text = each("o'neil@x.org", `"a b"@x.org`, "zoë@müller.de", "{"a".repeat(70)}@x.org")
  expect parse(text) is some(address) and address.as_str() == text
}

test "an address needs a domain, and can't add a recipient or a header" {
  expect parse(each("", "root", "@", "a@x.org, b@x.org", "a@x.org\nBcc: b@x.org")) is none
}
