fn pattern(text: Str) -> Pattern { parse(text) else panic("not a pattern") }

fn matches(text: Str, address: Str) -> Bool { first_match([pattern(text)], [address]) is not none }

test matches {
  "ann@x.org", "ANN@X.org"                          => true
  `"Ann"@x.org.`, "ann@x.org"                       => true
  "ann@x.org", "ann+news@x.org"                     => false
  "ann@x.org", "joann@x.org"                        => false
  "ann@x.org", "ann@mail.x.org"                     => false
  `" "@x.org`, "ann@x.org"                          => false
  "@corp.example", "ann@corp.example"               => true
  "@Corp.example", "ann@a.eu.CORP.example"          => true
  "@example", "ann@corp.example"                    => true
  "@corp.example", "ann@example"                    => false
  "@corp.example", "ann@notcorp.example"            => false
  "@corp.example", "ann@not-corp.example"           => false
  "@corp.example", "ann@corp.example.evil.org"      => false
  "@corp.example", "ann.corp.example@evil.org"      => false
  "@corp.example", "ann.corp@example"               => false
  "@corp.example", "a@evil.org\u{fe6b}corp.example" => false
  "@[192.0.2.1]", "ann@[192.0.2.1]"                 => true
  "@2.1", "ann@[192.0.2.1]"                         => false
}

test "anything but an address, or @ and a domain, is refused" {
  text = each(
    "",
    "@",
    "corp.example",
    "ann",
    "ann@",
    "@@corp.example",
    "ann@x@corp.example",
    "@.",
    "@.corp.example",
    "@corp..example",
    "@corp.example..",
    "@\u{ad}",
    " @corp.example",
    "@corp.example ",
    "@a.example,@b.example",
    "Ann <ann@x.org>",
    "<ann@x.org>",
    "*",
    "*@corp.example",
    "a*n@x.org",
    "@*.corp.example",
    "@\u{ff0a}.corp.example",
  )
  expect parse(text) is none
}

test "the first pattern that matches is given, as it was typed" {
  given = ["bob@x.org", "@X.org.", "ann@x.org"].map(text => pattern(text))
  expect first_match(given, ["ann@x.org"])?.typed == "@X.org."
  expect first_match(given, ["ann@y.org"]) is none and first_match([], ["ann@x.org"]) is none
}

test "of two addresses, it's the first pattern that covers either" {
  given = ["bob@x.org", "@y.org", "@x.org"].map(text => pattern(text))
  (address, other) = each(("ann@x.org", "cho@y.org"), ("cho@y.org", "ann@x.org"))
  expect first_match(given, [address, other])?.typed == "@y.org"
}

// smtp won't convert a domain that has an underscore or a symbol anywhere in it.
table Label  | text: Str        | ascii: Str {
  plain      | "corp"           | "corp"
  longer     | "notcorp"        | "notcorp"
  underscore | "a_b"            | "a_b"
  accented   | "müller"         | "xn--mller-kva"
  sharp      | "faß"            | "xn--fa-hia"
  doubled    | "fass"           | "fass"
  snowman    | "☃"              | "xn--n3h"
  persian    | "نامه\u{200c}ای" | "xn--mgba3gch31f060k"
}

fn spellings(labels: [Label]) -> List<Text> {
  domain = "{labels.map(label => label.text).join(".")}.example"
  ascii = "{labels.map(label => label.ascii).join(".")}.example"
  [domain, ascii, ascii.upper_ascii(), "{domain}.", domain.replace(".", "。")]
}

test "however they're spelled, a domain covers just itself and those under it" {
  var domains = List<List<Label>>()
  for last in Label.all {
    domains.push([last])
    for first in Label.all { domains.push([first, last]) }
  }

  for named in domains {
    given = spellings(named).map(domain => pattern("@{domain}"))
    for other in domains {
      is_covered = other == named or other[1..] == named
      for domain in spellings(other) {
        expect given.all(one => (first_match([one], ["ann@{domain}"]) is not none) == is_covered)
      }
    }
  }
}
