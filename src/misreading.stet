// The mail library finds addresses in almost any value. This module notices when they aren't the
// ones that were written, since a reply could then go astray, or a mark of a robot go unseen.
import extra/mime
import ./addresses
import ./robots
import ./syntax

// Which of a field's addresses matter. Any sender can forbid a reply, but only the first address in
// Reply-To can get one.
pub type Extent = first_address | every_address

fn Extent.of(self, listed: [Text]) -> [Text] {
  match self {
    :first_address => listed.first_items(1)
    :every_address => listed
  }
}

// Whether the parser passes over or changes an address, for a missing comma or a comment.
pub fn is_misread(value: [u8], extent: Extent) -> Bool {
  has_joined_addresses(value, extent) or has_dividing_comment(value, extent)
}

// A stray line can turn the address before it into a name, or into the start of another address.
// If it does, this returns the senders in `own_value`, which is the value without that line.
pub fn hidden_senders(value: [u8], own_value: [u8], extent: Extent) -> List<Text>? {
  named = named_senders(own_value)
  if named_senders(value).starts_with(extent.of(named)) { none } else { named }
}

// Returns the addresses that can be read, and any robot's or list's name that has no domain.
fn named_senders(value: [u8]) -> List<Text> {
  mime.parse_mailboxes_lossy(value).map(mailbox => mailbox.address).filter(address => {
    robots.kind_of(address) is not none or (address.has('@') and not is_garbled(address))
  })
}

// A word with no @ isn't an address.
fn addresses_in(value: [u8]) -> List<Text> {
  mime.parse_mailboxes_lossy(value).map(mailbox => mailbox.address).filter(one => one.has('@'))
}

const domain_punctuation = ascii_set("-._[]:")
const never_in_local_part = ascii_set(" \t<>@")

// The parser reads stray words, lines and brackets as more of the address that they're beside.
pub fn is_garbled(address: Str) -> Bool {
  (local_part, some(domain)) = address.cut_last('@') else return false
  if addresses.has_stand_in(address) { return true }
  scan = syntax.scan(local_part, if_unclosed: :all_plain)
  scan.find_plain(never_in_local_part) is not none or not domain.bytes.all(byte => {
    byte >= 128 or byte.is_letter() or byte.is_digit() or domain_punctuation.has(byte)
  })
}

// The parser drops a comment inside an address, and so reads ann(at home)lee@x.org as annlee@x.org.
fn has_dividing_comment(value: [u8], extent: Extent) -> Bool {
  if not value.has('(') { return false }
  divided = syntax.scan(value, if_unclosed: :all_plain).without_comments()
  extent.of(addresses_in(divided)) != extent.of(addresses_in(value))
}

const signs_of_more = ascii_set("<:@")

fn has_joined_addresses(value: [u8], extent: Extent) -> Bool {
  // This spares most values the work below, since nothing follows their one address.
  if value.cut('@').1?.find_in(signs_of_more) is none { return false }
  entries = outlines(value)
  joined_at = entries.find_where(entry => is_joined(entry)) else return false
  match extent {
    :first_address => entries[..joined_at].all(entry => addresses_in(entry).is_empty())
    :every_address => true
  }
}

// Takes the place of a byte that's only more of its word, whatever punctuation it looks like.
const filler: u8 = '_'

// Cuts a list of addresses where the mail library's parser does, and keeps just each entry's shape,
// so that `is_joined` can take any colon that's left for the end of a group's name.
fn outlines(value: [u8]) -> List<List<u8>> {
  var entries = List<List<u8>>(), entry = List<u8>()
  var is_escaped = false, is_in_angles = false, is_in_literal = false
  for byte in plain_words(value) {
    match byte {
      // These divide nothing in the name Lee\, Ann or the route <@a.org,@b.org:ann@x.org>.
      ',' | ';' | ':' if is_escaped or is_in_angles => entry.push(filler)

      // Nor do the colons of ann@[IPv6:::1]. A comma there still ends the entry, and the literal.
      ':' if is_in_literal => entry.push(filler)
      ',' | ';' => entries.push(replace(edit entry, []))
      else => entry.push(byte)
    }

    is_escaped = byte == '\\' and not is_escaped
    is_in_angles = byte == '<' or (is_in_angles and byte != '>')
    is_in_literal = byte == '[' or (is_in_literal and byte is not ']' | ',' | ';')
  }

  entries + [entry]
}

// Returns the value with blanks for each comment, and one word for each quoted string.
fn plain_words(value: [u8]) -> List<u8> {
  scan = syntax.scan(value, if_unclosed: :all_plain)
  List.filled_by(value.size, at => match scan.parts[at] {
    :comment => ' '

    // It starts a new word, as in me@x.org"Bob", but doesn't end one, as in "m e"@x.org.
    :quoted => if scan.opens_quote(at) { ' ' } else { filler }

    // A quote is only plain if one isn't closed, and the parser then reads it as an apostrophe.
    :plain => if value[at] == '"' { '\'' } else { value[at] }
  })
}

// Whether an address is followed by another with no comma between them. The parser keeps only one
// of the two, or takes the first for a name.
fn is_joined(entry: [u8]) -> Bool {
  runs_on_after_brackets(entry) or runs_into_name(entry) or runs_into_group(entry)
}

fn runs_on_after_brackets(entry: [u8]) -> Bool {
  (_, some(address)) = entry.cut('<') else return false
  (_, some(domain)) = address.cut('@') else return false
  (_, some(rest)) = domain.cut('>') else return false
  rest.has('<') or rest.has('@')
}

// A name's last word may be an address, since some programs repeat the address there.
fn runs_into_name(entry: [u8]) -> Bool {
  entry.split(':').any(part => {
    (name, some(_)) = part.cut_last('<') else return false
    words = name.words().list()
    words.find_where(word => has_inner_at(word)) is some(at) and at < words.size - 1
  })
}

// What comes before a >, as in "ann@x.org <ann@x.org> Team:", is a mailbox and not the group's
// name.
fn runs_into_group(entry: [u8]) -> Bool {
  (names, some(_)) = entry.cut_last(':') else return false
  names.split(':').any(part => {
    name = if part.has('<') { part.cut_last('>').1 else part } else { part }
    name.words().any(word => has_inner_at(word))
  })
}

fn has_inner_at(word: [u8]) -> Bool { word.size > 2 and word[1..word.size - 1].has('@') }
