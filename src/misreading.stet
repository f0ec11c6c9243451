// The mail library finds addresses in almost any value. This module notices when they aren't the
// ones that were written, since a reply could then go astray, or a mark of a robot go unseen.
import extra/mime
import ./robots
import ./syntax

// Which of a field's addresses matter. Any sender can forbid a reply, but only the first address in
// Reply-To can get one.
pub type Extent = first_address | every_address

fn Extent.of(self, listed: [Text]) -> [Text] {
  match self {
    :first_address => listed.first_items(1)
    :every_address => listed
  }
}

// Whether the parser passes over or changes an address, for a missing comma or a comment.
pub fn is_misread(value: [u8], extent: Extent) -> Bool {
  has_joined_addresses(value, extent) or has_dividing_comment(value, extent)
}

// A stray line can turn the address before it into a name, or into the start of another address.
// If it does, this returns the senders in `own_value`, which is the value without that line.
pub fn hidden_senders(value: [u8], own_value: [u8], extent: Extent) -> List<Text>? {
  named = named_senders(own_value)
  if named_senders(value).starts_with(extent.of(named)) { none } else { named }
}

// Returns the addresses that can be read, and any robot's or list's name that has no domain.
fn named_senders(value: [u8]) -> List<Text> {
  mime.parse_mailboxes_lossy(value).map(mailbox => mailbox.address).filter(address => {
    robots.kind_of(address) is not none or (address.has('@') and not is_garbled(address))
  })
}

// A word with no @ isn't an address.
pub fn addresses_in(value: [u8]) -> List<Text> {
  mime.parse_mailboxes_lossy(value).map(mailbox => mailbox.address).filter(one => one.has('@'))
}

const domain_punctuation = ascii_set("-._[]:")
const never_in_local_part = ascii_set(" \t<>@")

// The parser reads stray words, lines and brackets as more of the address that they're beside.
pub fn is_garbled(address: Str) -> Bool {
  (local_part, some(domain)) = address.cut_last('@') else return false
  if address.chars.any(char => is_stand_in(char)) { return true }
  as_parsed(local_part).any(byte => never_in_local_part.has(byte)) or not domain.bytes.all(byte => {
    byte >= 128 or byte.is_letter() or byte.is_digit() or domain_punctuation.has(byte)
  })
}

// The mail library puts U+FFFD for bytes that it can't decode, and Stet keeps the others for bytes
// of a file's name that aren't UTF-8.
fn is_stand_in(char: Char) -> Bool { char is '\u{fffd}' | '\u{10fe80}'..='\u{10feff}' }

// If a comment or a quoted string isn't closed, the parser takes it that the value has neither.
fn as_parsed(value: [u8]) -> List<u8> { syntax.masked(value) else copy value }

// The parser drops a comment inside an address, and so reads ann(at home)lee@x.org as annlee@x.org.
fn has_dividing_comment(value: [u8], extent: Extent) -> Bool {
  value.has('(')
    and extent.of(addresses_in(syntax.without_comments(value))) != extent.of(addresses_in(value))
}

const signs_of_more = ascii_set("<:@")

fn has_joined_addresses(value: [u8], extent: Extent) -> Bool {
  // This spares most values the work below, since nothing follows their one address.
  if value.cut('@').1?.find_in(signs_of_more) is none { return false }
  entries = syntax.outlines(value)
  joined_at = entries.find_where(entry => is_joined(entry)) else return false
  match extent {
    :first_address => entries[..joined_at].all(entry => addresses_in(entry).is_empty())
    :every_address => true
  }
}

// Whether an address is followed by another with no comma between them. The parser keeps only one
// of the two, or takes the first for a name.
fn is_joined(entry: [u8]) -> Bool {
  runs_on_after_brackets(entry) or runs_into_name(entry) or runs_into_group(entry)
}

fn runs_on_after_brackets(entry: [u8]) -> Bool {
  (_, some(address)) = entry.cut('<') else return false
  (_, some(domain)) = address.cut('@') else return false
  (_, some(rest)) = domain.cut('>') else return false
  rest.has('<') or rest.has('@')
}

// A name's last word may be an address, since some programs repeat the address there.
fn runs_into_name(entry: [u8]) -> Bool {
  entry.split(':').any(part => {
    (name, some(_)) = part.cut_last('<') else return false
    words = name.words().list()
    words.find_where(word => has_inner_at(word)) is some(at) and at < words.size - 1
  })
}

// What comes before a >, as in "ann@x.org <ann@x.org> Team:", is a mailbox and not the group's
// name.
fn runs_into_group(entry: [u8]) -> Bool {
  (names, some(_)) = entry.cut_last(':') else return false
  names.split(':').any(part => {
    name = if part.has('<') { part.cut_last('>').1 else part } else { part }
    name.words().any(word => has_inner_at(word))
  })
}

fn has_inner_at(word: [u8]) -> Bool { word.size > 2 and word[1..word.size - 1].has('@') }
