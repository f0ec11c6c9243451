// Finds out whether a message is addressed to the person, for --only-to-me.
import extra/mime
import ./addresses
import ./syntax

const recipient_fields: List<Text> = ["to", "cc", "bcc", "resent-to", "resent-cc", "resent-bcc"]

pub fn include_any(headers: mime.Headers, keys: [addresses.Key]) -> Bool {
  recipient_fields.any(name => headers.get_all(name).any(value => names_any(keys, value)))
}

// Each entry is parsed by itself, so that one that's unreadable can't hide the others.
fn names_any(keys: [addresses.Key], value: [u8]) -> Bool {
  entries(value).any(entry => {
    mime.parse_mailboxes_lossy(entry).any(mailbox => keys.has(addresses.key(mailbox.address)))
  })
}

const separators = ascii_set(",;")
const blanks = ascii_set(" \t")

// Cuts a list of addresses at the commas and semicolons between them. Unlike in the mail library's
// parser, a < that's never closed doesn't take the rest of the list with it.
fn entries(value: [u8]) -> List<[u8]> {
  var found = List<[u8]>(), start = 0
  for at in syntax.scan(value, if_unclosed: :runs_to_end).find_all_plain(separators) {
    // The comma in a route, as in <@a.org,@b.org:ann@x.org>, is part of its address.
    if value[at] == ',' and value.get(value.skip(at + 1, blanks)) == '@' { continue }
    found.push(value[start..at])
    start = at + 1
  }

  found.push(value[start..])
  found
}
