// Lists and robots that set no field can still be known by their names (RFC 3834, section 2).
import ./addresses
import ./flags { Kind, automatic_if }

// Returns none for an address that seems to be a person's.
pub fn kind_of(address: Str) -> Kind? { name_kind(mailbox_name(address)) }

// Some programs write MAILER-DAEMON on every separator line, so there it says nothing.
pub fn envelope_kind(sender: Str) -> Kind? {
  claim if sender == "<>" { result == :automatic }

  if addresses.envelope_path(sender) == "<>" { return :automatic }
  name = mailbox_name(addresses.envelope_address(sender))
  if name == "mailer-daemon" { none } else { name_kind(name) }
}

// Returns the local part in lower case, without its quoting or any +tag.
fn mailbox_name(address: Str) -> Text {
  addresses.unquoted(address.cut_last('@').0.cut('+').0).lower_ascii()
}

const list_suffixes: List<Text> = ["-request", "-owner", "-bounces"]

fn name_kind(name: Str) -> Kind? {
  if name.starts_with("owner-") or list_suffixes.any(suffix => name.ends_with(suffix)) {
    return :list
  }

  match name {
    "listserv" | "majordomo" => :list
    "mailer-daemon" | "postmaster" => :automatic
    else => automatic_if(says_no_reply(name))
  }
}

const name_separators = ascii_set("-_.")

// Only whole words count, since bruno.reply and noreplyfan are people.
fn says_no_reply(name: Str) -> Bool {
  if not name.contains("reply") { return false }  // This spares most names the work below.
  words = name.split_in(name_separators).filter(word => not word.is_empty())
  for start in 0..words.size {
    match words[start..] {
      ["noreply" | "donotreply", ..] | ["no", "reply", ..] | ["do", "not", "reply", ..] =>
        return true
      else => {}
    }
  }

  false
}
