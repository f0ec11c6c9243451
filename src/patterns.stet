// Patterns that name senders: an address, or @ and a domain.
import ./addresses

pub type Pattern {
  pub readonly typed: Text,  // as the person wrote it, for the log
  scope: Scope,
}

type Scope = address(addresses.Key) | domain(labels: List<addresses.Key>)

pub Pattern is Shown {
  fn text(self) -> Text { @typed }
}

pub Pattern is FromText {
  misfit = "has to be an address, or @ and a domain, such as @example.org, with no *"
  fn read(text: Str) -> Pattern? { parse(text) }
}

pub fn parse(text: Str) -> Pattern? {
  // An address may have a *, but the person may have meant it as a wildcard.
  if text.has('*') { return none }
  (local_part, some(domain)) = text.cut_last('@') else return none

  // The placeholder x lets a domain be checked as an address's is.
  name = if local_part.is_empty() { "x" } else { local_part }
  if addresses.parse("{name}@{addresses.plain_domain(domain)}") is none { return none }
  if local_part.is_empty() {
    Pattern { typed: text, scope: :domain(addresses.domain_labels(text)) }
  } else {
    Pattern { typed: text, scope: :address(addresses.key(text)) }
  }
}

// Returns the first of the patterns that covers any of these addresses.
pub fn first_match(patterns: [Pattern], tried: [Str]) -> Pattern? {
  claim result == first_cover(patterns, tried)
  claim (result is not none) == any address in tried { any_covers(patterns, address) }

  var position = patterns.size
  for done, address in tried {
    // It's the first pattern that covers an address that was tried, or the end if there's none.
    invariant position <= patterns.size
    invariant every pattern in patterns[..position] {
      every earlier in tried[..done] { not covers(pattern, earlier) }
    }

    invariant position == patterns.size
      or any earlier in tried[..done] { covers(patterns[position], earlier) }

    position = first_position(patterns[..position], address) else position
  }

  patterns.get(position)
}

fn first_position(patterns: [Pattern], address: Str) -> Size? {
  claim result == patterns.find_where(pattern => covers(pattern, address))

  if patterns.is_empty() { return none }  // This spares a run with no patterns the work below.
  key = addresses.key(address)
  labels = addresses.domain_labels(address)
  patterns.find_where(pattern => match pattern.scope {
    :address(named) => key == named
    :domain(last_labels) => labels.ends_with(last_labels)
  })
}

// ## The terms that the claims use
// Whether the pattern is that address, or a domain whose labels are the last of the address's.
spec fn covers(pattern: Pattern, address: Str) -> Bool {
  match pattern.scope {
    :address(key) => key == addresses.key(address)
    :domain(labels) => addresses.domain_labels(address).last_items(labels.size) == labels
  }
}

pub spec fn any_covers(patterns: [Pattern], address: Str) -> Bool {
  any pattern in patterns { covers(pattern, address) }
}

pub spec fn first_cover(patterns: [Pattern], tried: [Str]) -> Pattern? {
  patterns.first_where(pattern => any address in tried { covers(pattern, address) })
}
