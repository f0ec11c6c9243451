// E-mail addresses, and how two spellings of the same one are recognized.
import smtp
import unicode
import ./punycode

// An address in its one standard spelling. The rules compare these, and never a header's text.
pub type Key = distinct Text

// Accepts any text, since even an address that can't be written to may be the person's own.
pub fn key(address: Str) -> Key {
  (local_part, some(domain)) = address.cut_last('@') else return Key(unicode.name_key(address))
  Key(unicode.name_key("{unquoted(local_part)}@{ascii_domain(domain).trim_suffix(".")}"))
}

// Returns a key for each label of an address's domain. Whether one domain is under another can't be
// told from `key`, which has müller.de in its ASCII form, but a_b.müller.de in Unicode.
pub fn domain_labels(address: Str) -> List<Key> {
  domain = plain_domain(address.cut_last('@').1 else "")
  domain.split('.').map(label => Key(unicode.name_key(ascii_domain(label))))
}

// Returns the domain with plain letters and dots, and without a final dot.
pub fn plain_domain(domain: Str) -> Text { plain_letters(domain).trim_suffix(".") }

pub fn unquoted(local_part: Str) -> Text { local_part.replace("\"", "").replace("\\", "") }

// Returns a separator line's sender. If a tab follows it, the mbox reader runs on into the time.
pub fn envelope_path(sender: Str) -> Str { sender.trim().cut('\t').0 }

// Returns just that sender's address: ann@x.org for <ann@x.org>, or for <@relay.org:ann@x.org>.
pub fn envelope_address(sender: Str) -> Str {
  path = envelope_path(sender).trim_prefix("<").trim_suffix(">")
  if path.starts_with("@") { path.cut(':').1 else path } else { path }
}

// Returns xn--mller-kva.de for müller.de. The placeholder x is there because smtp only converts the
// domain of an address whose local part is ASCII.
//
// smtp leaves some domains in Unicode, such as ☃.net, so one that's already in its ASCII form is
// decoded first, and takes the same path.
fn ascii_domain(domain: Str) -> Text {
  if domain.is_ascii() and not domain.contains("--") { return domain }
  plain = plain_letters(domain).split('.').map(label => unicode_label(label)).join(".")
  address = smtp.Address.parse_international("x@{plain.trim_suffix(".")}") else return plain
  address.with_ascii_domain().as_str().trim_prefix("x@")
}

fn unicode_label(label: Str) -> Text { plain_letters(punycode.decode(label) else return label) }

// Mail for ｅxample.org, with a full-width e or an invisible hyphen, goes to example.org (UTS 46).
// smtp leaves such a domain as it is.
fn plain_letters(domain: Str) -> Text {
  var visible = ""
  for char in domain.chars {
    if not unicode.is_default_ignorable(char) { visible.push_char(char) }
  }

  unicode.nfkc(visible).replace("。", ".")
}

// Returns none unless the text is an address, with a domain, that's safe to write in a header.
pub fn parse(text: Str) -> smtp.Address? {
  if not text.has('@') { return none }

  // Only the second accepts a quoted or very long local part, and only the first a non-ASCII one.
  smtp.Address.parse_international(text) else smtp.Address.parse_envelope(text)
}

// Whether a character stands in for bytes that were lost. The mail library puts U+FFFD for those
// that it can't decode, and Stet keeps the others for bytes of a file's name that aren't UTF-8.
pub fn has_stand_in(address: Str) -> Bool {
  if address.is_ascii() { return false }  // This spares most addresses the work below.
  address.contains("\u{fffd}") or address.chars.any(char => char is '\u{10fe80}'..='\u{10feff}')
}
