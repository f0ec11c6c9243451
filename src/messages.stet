// Reads what the simulation needs from one message of the mbox. The body is never kept.
import printf
import smtp
import extra/mbox
import extra/mime
import ./addresses
import ./flags
import ./ids
import ./misreading
import ./receipt
import ./recipients
import ./robots
import ./screening
import ./spam
import ./stray_lines

// What `read` only looks for if an option needs it, since that takes time.
pub data Lookups {
  looks_for_spam: Bool = false,
  only_to: List<addresses.Key>? = none,  // mail that names none of these is for others
  reads_reply_to: Bool = false,
}

pub type Message {
  pub readonly number: Size,  // its position in the mbox, counting from 1
  pub readonly received_at: Moment?,
  pub readonly author: Author?,               // the first address in From
  pub readonly origins: List<addresses.Key>,  // every address that it says it was sent from
  pub readonly reply_to: Contact?,            // none unless the lookups ask
  pub readonly flag: flags.Flag?,
  pub readonly is_spam: Bool,        // false unless the lookups ask
  pub readonly is_for_others: Bool,  // false unless the lookups ask
  pub readonly subject: Text,
  pub readonly id: Text?,                // without its angle brackets
  pub readonly earlier_ids: List<Text>,  // of the messages before it in its thread
}
  // A reply can't go to an author that the test for the person's own mail didn't see.
  claim if @author is some(:reachable(found)) { @origins.has(found.key) }

  // Reply-To can't send a reply to a robot or a list, or where its printed row couldn't show.
  claim if @reply_to is some(asked) { is_safe_target(asked.address.as_str()) }

// An author that no reply can go to still counts for --exclude.
pub type Author = reachable(Contact) | unreachable(address: Text)

pub fn Author.address(self) -> Str {
  match self {
    :reachable(found) => found.address.as_str()
    :unreachable(address) => address
  }
}

pub fn Author.contact(self) -> read Contact? {
  claim (result is not none) == (self is :reachable(_))
  claim if result is some(found) { found.address.as_str() == @address() }

  if self is :reachable(found) { found } else { none }
}

// Someone whom a reply can go to.
pub type Contact {
  pub readonly name: Text,
  pub readonly address: smtp.Address,
  pub readonly key: addresses.Key,
}
  // The rules go by the key, and the reply goes to the address.
  claim @key == addresses.key(@address.as_str())

  // No part of it stands in for bytes that couldn't be decoded, and it's printed as it is.
  claim is_intact(@address.as_str())

pub fn read(number: Size, stored: mbox.Message, lookups: Lookups = Lookups {}) -> Message {
  // List, bulk and auto-submitted mail gets a flag, wherever in its header the field is.
  claim every field in mime.Headers.parse(stored.bytes).fields() {
    if screening.forbids_reply(field.name, field.unfolded_value()) { result.flag is not none }
  }

  claim result.flag == screening.screen(stored, mime.Headers.parse(stored.bytes))
  claim result.is_spam
    == (lookups.looks_for_spam and spam.is_marked(mime.Headers.parse(stored.bytes)))
  claim result.is_for_others
    == (lookups.only_to is some(keys)
      and not recipients.include_any(mime.Headers.parse(stored.bytes), keys))

  claim if lookups.reads_reply_to {
    result.reply_to == reply_to(mime.Headers.parse(stored.bytes))
  } else {
    result.reply_to is none
  }

  claim result.author?.address() == first_in_from(mime.Headers.parse(stored.bytes))?.address

  // The separator line's address is an origin, and so is each in From, Sender and Return-Path.
  claim result.origins.has(addresses.key(addresses.envelope_address(stored.sender)))
  claim every name in ["from", "sender", "return-path"] {
    every value in mime.Headers.parse(stored.bytes).get_all(name) {
      every mailbox in mime.parse_mailboxes_lossy(value) {
        result.origins.has(addresses.key(mailbox.address))
      }
    }
  }

  // The receipt time is one that a reply's Date can hold exactly. It's the topmost Received
  // field's, or else the separator's, and never any other.
  claim if result.received_at is some(moment) { receipt.is_mail_time(moment) }
  claim if receipt.is_dated_by_server(stored) {
    result.received_at == receipt.delivery_time(mime.Headers.parse(stored.bytes))?.round_down(1s)
  } else if receipt.is_in_mail_years(stored.received_at) {
    result.received_at == stored.received_at?.round_down(1s)
  } else {
    result.received_at is none
  }

  claim result.number == number

  headers = mime.Headers.parse(stored.bytes)
  in_from = mailboxes_in(headers, "from")
  cited = ids.read(headers)
  Message {
    number,
    received_at: receipt.time_of(stored, headers),
    author: author(headers, in_from),
    origins: origins(stored, headers, in_from),
    reply_to: if lookups.reads_reply_to { reply_to(headers) } else { none },
    flag: screening.screen(stored, headers),
    is_spam: lookups.looks_for_spam and spam.is_marked(headers),
    is_for_others: lookups.only_to is some(keys) and not recipients.include_any(headers, keys),
    subject: one_line(headers.get_text("subject") else ""),
    id: cited.own,
    earlier_ids: cited.earlier,
  }
}

// A separator's time may be a download's or a placeholder, so it mustn't outweigh the server's.
pub proof fn separator_time_changes_nothing(
  number: Size,
  stored: mbox.Message,
  lookups: Lookups,
  other: Moment?,
) {
  require receipt.is_dated_by_server(stored)
  claim if read(number, stored, lookups) returns message
      and read(number, mbox.Message { ..stored, received_at: other }, lookups) returns redated {
    redated == message
  }
}

fn mailboxes_in(headers: mime.Headers, field_name: Str) -> List<mime.Mailbox> {
  claim every value in headers.get_all(field_name) {
    every mailbox in mime.parse_mailboxes_lossy(value) { result.has(mailbox) }
  }

  headers.get_all(field_name).flat_map(value => mime.parse_mailboxes_lossy(value))
}

// A reply only goes to an author who comes first in the first From field, if all of that is
// readable.
fn author(headers: mime.Headers, in_from: [mime.Mailbox]) -> Author? {
  claim result?.address() == in_from.first_where(mailbox => mailbox.address.has('@'))?.address

  first = try in_from.first_where(mailbox => mailbox.address.has('@'))
  listed = mime.parse_mailboxes_strict(headers.get("from") else []) catch _ { [] }
  if listed.first()?.address == first.address and contact(first) is some(found) {
    :reachable(found)
  } else {
    :unreachable(first.address)
  }
}

fn origins(
  stored: mbox.Message,
  headers: mime.Headers,
  in_from: [mime.Mailbox],
) -> List<addresses.Key> {
  claim result.has(addresses.key(addresses.envelope_address(stored.sender)))
  claim every mailbox in in_from { result.has(addresses.key(mailbox.address)) }
  claim every name in ["sender", "return-path"] {
    every value in headers.get_all(name) {
      every mailbox in mime.parse_mailboxes_lossy(value) {
        result.has(addresses.key(mailbox.address))
      }
    }
  }

  [addresses.key(addresses.envelope_address(stored.sender))]
    + in_from.map(mailbox => addresses.key(mailbox.address))
    + keys_in(headers, "sender")
    + keys_in(headers, "return-path")
}

fn keys_in(headers: mime.Headers, field_name: Str) -> List<addresses.Key> {
  claim every value in headers.get_all(field_name) {
    every mailbox in mime.parse_mailboxes_lossy(value) {
      result.has(addresses.key(mailbox.address))
    }
  }

  mailboxes_in(headers, field_name).map(mailbox => addresses.key(mailbox.address))
}

// Returns the first address in Reply-To, unless it's one that no reply may go to. Whatever follows
// it needn't be readable.
fn reply_to(headers: mime.Headers) -> Contact? {
  claim if headers.get("reply-to") is some(field)
      and not is_reply_to_misread(headers, field)
      and mime.parse_mailboxes_lossy(field).first_where(one => one.address.has('@')) is some(named)
      and addresses.parse(named.address) is not none
      and is_safe_target(named.address) {
    result is some(asked)
      and asked.address.as_str() == named.address
      and asked.name == one_line(named.name)
  } else {
    result is none
  }

  value = try headers.get("reply-to")
  if is_reply_to_misread(headers, value) { return none }
  first = try mime.parse_mailboxes_lossy(value).first_where(mailbox => mailbox.address.has('@'))
  if robots.kind_of(first.address) is not none or misreading.is_garbled(first.address) {
    return none
  }

  contact(first)
}

fn is_reply_to_misread(headers: mime.Headers, value: [u8]) -> Bool {
  if misreading.is_misread(value, :first_address) { return true }
  own_value = stray_lines.cut_off(headers)?.get("reply-to") else return false
  misreading.hidden_senders(value, own_value, :first_address) is not none
}

fn contact(mailbox: mime.Mailbox) -> Contact? {
  if addresses.has_stand_in(mailbox.address) { return none }

  // The reply's printed row couldn't show such an address as it is.
  if printf.replace_control_chars(mailbox.address) != mailbox.address { return none }
  Contact {
    name: one_line(mailbox.name),
    address: try addresses.parse(mailbox.address),
    key: addresses.key(mailbox.address),
  }
}

// An encoded word can decode to anything, including a line break that would start another field.
pub fn one_line(text: Str) -> Text {
  var line = ""
  for char in text.chars {
    line.push_char(if Int(char) < 32 or Int(char) == 127 { ' ' } else { char })
  }

  line.trim()
}

// ## The terms that the claims use
// A word with no @ isn't an address.
spec fn first_in_from(headers: mime.Headers) -> mime.Mailbox? {
  listed = headers.get_all("from").flat_map(value => mime.parse_mailboxes_lossy(value))
  listed.first_where(mailbox => mailbox.address.has('@'))
}

spec fn is_intact(address: Str) -> Bool {
  not address.contains("\u{fffd}") and printf.replace_control_chars(address) == address
}

spec fn is_safe_target(address: Str) -> Bool {
  robots.kind_of(address) is none and not misreading.is_garbled(address) and is_intact(address)
}
