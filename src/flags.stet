// A flag says why no away message may answer a message, whatever the options are.

pub table Kind | description: Str {
  list         | "mailing list"
  bulk         | "bulk mail"
  automatic    | "automatic mail"
  damaged      | "damaged header"
}

// `evidence` is what gave the message away, for the log.
pub data Flag { kind: Kind, evidence: Text }

// Returns the kind that the log gives if several apply.
pub fn first_kind(kinds: [Kind]) -> Kind? { kinds.min_by(kind => Int(kind)) }

pub fn automatic_if(condition: Bool) -> Kind? {
  if condition { :automatic } else { none }
}
