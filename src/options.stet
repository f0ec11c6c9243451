// The command line.
import cli
import smtp
import system
import time
import ./addresses
import ./messages
import ./patterns { Pattern }
import ./replay

// Shows whom an away message would answer, by replaying an mbox. It sends nothing.
pub data Options {
  mailbox: cli.File,
  address: OwnAddresses,             // your address, and then any aliases
  text: AwayText?,                   // the away message
  text_file: cli.File?,              // a UTF-8 file that holds the away message
  from: Bound,                       // the first day away, in UTC, or an exact time
  until: Bound,                      // the last day away, in UTC, or an exact time
  interval: replay.Interval = 168h,  // the least time between replies to one sender, as 7d or 12h
  inside: Patterns,                  // an insider's address or @domain: only they get --text
  outside_text: AwayText?,           // the away message for outsiders, or else they're skipped
  outside_text_file: cli.File?,      // a UTF-8 file that holds that message
  exclude: Patterns,                 // an address or @domain that's never answered
  only_to_me: Bool,                  // answer only mail that has your address in To, Cc or Bcc
  skip_spam: Bool,                   // skip mail that a filter has marked as spam
  use_reply_to: Bool,                // answer the address in Reply-To, in place of From
  out: cli.File,                     // a new mbox, for the replies
  log: cli.File,                     // a new file, for the log of skipped messages
}
  where (text is none) != (text_file is none), "give either --text or --text-file",
    outside_text is none or outside_text_file is none,
    "give --outside-text or --outside-text-file, but not both",
    outside_text is none or inside.size > 0, "--outside-text needs --inside",
    outside_text_file is none or inside.size > 0, "--outside-text-file needs --inside",
    from.first() <= until.last(), "--from is after --until"

pub Options is cli.Cli {
  mailbox as "MBOX",
  address as "--address ADDRESS",
  text as "--text TEXT",
  from as "--from DATE",
  until as "--until DATE",
  inside as "--inside PATTERN",
  outside_text as "--outside-text TEXT",
  exclude as "--exclude PATTERN"
}

pub fn Options.settings(self) -> replay.Settings {
  // Every address counts as the person's own, and no other does.
  claim every key: addresses.Key {
    result.own_keys.has(key) == any own in @address { addresses.key(own.address.as_str()) == key }
  }

  // The range includes all of its first and last days, and nothing more.
  claim every moment: Moment {
    (result.first <= moment) == match @from {
      :day(date) => day_number(moment) >= day_number(date.start_of_day())
      :instant(first) => moment >= first
    }
  }

  claim every moment: Moment {
    (moment <= result.last) == match @until {
      :day(date) => day_number(moment) <= day_number(date.start_of_day())
      :instant(last) => moment <= last
    }
  }

  claim result.interval == @interval
  claim result.excluded == @exclude and result.insiders == @inside
  claim result.answers_outsiders == (@outside_text is not none or @outside_text_file is not none)

  replay.Settings {
    own_keys: @own_keys(),
    first: @from.first(),
    last: @until.last(),
    interval: @interval,
    excluded: @exclude,
    insiders: @inside,
    answers_outsiders: @has_outside_text(),
  }
}

pub fn Options.lookups(self) -> messages.Lookups {
  claim result.looks_for_spam == @skip_spam and result.reads_reply_to == @use_reply_to
  claim if @only_to_me { result.only_to == @settings().own_keys } else { result.only_to is none }

  messages.Lookups {
    looks_for_spam: @skip_spam,
    only_to: if @only_to_me { @own_keys() } else { none },
    reads_reply_to: @use_reply_to,
  }
}

pub fn Options.has_outside_text(self) -> Bool {
  @outside_text is not none or @outside_text_file is not none
}

fn Options.own_keys(self) -> List<addresses.Key> {
  @address.map(own => addresses.key(own.address.as_str()))
}

// Replies are sent from the first address.
pub fn Options.reply_address(self) -> smtp.Address { @address[0].address }

// Returns what was typed, or none if it isn't UTF-8. Each byte that isn't arrives as an escape,
// from U+10FE80 to U+10FEFF, and so does each byte of a character in that range.
fn typed_text(argument: Str) -> Text? { system.raw_name_bytes(argument).into_text() }

// An address or a pattern is parsed as it arrives, so it can't have such a character either.
fn arrived_as_typed(argument: Str) -> Bool { typed_text(argument) == argument }

pub data AwayText { typed: Text }

pub AwayText is Shown {
  fn text(self) -> Text { @typed }
}

pub AwayText is FromText {
  misfit = "has to be UTF-8"
  fn read(argument: Str) -> AwayText? { AwayText { typed: try typed_text(argument) } }
}

pub type Patterns = List<Pattern>
  where it.all(pattern => arrived_as_typed(pattern.typed)), "has to be UTF-8"

pub type OwnAddresses = List<OwnAddress>
  where it.size > 0, "give at least one",
    it.all(own => arrived_as_typed(own.address.as_str())), "has to be UTF-8"

pub type OwnAddress { address: smtp.Address }

pub OwnAddress is Shown {
  fn text(self) -> Text { @address.as_str() }
}

pub OwnAddress is FromText {
  misfit = "has to be an address, such as me@example.org"
  fn read(text: Str) -> OwnAddress? { OwnAddress { address: try addresses.parse(text) } }
}

// One end of the date range.
pub type Bound = day(time.Date) | instant(Moment)

pub Bound is Shown {
  fn text(self) -> Text {
    match self {
      :day(date) => "{date}"
      :instant(moment) => "{moment}"
    }
  }
}

pub Bound is FromText {
  misfit = "has to be a day, such as 2027-01-04, or a time, such as 2027-01-04T17:00:00+01:00"
  fn read(text: Str) -> Bound? {
    if time.Date.parse(text) is some(date) { :day(date) } else { :instant(try time.parse(text)) }
  }
}

fn Bound.first(self) -> Moment {
  match self {
    :day(date) => date.start_of_day()
    :instant(moment) => moment
  }
}

fn Bound.last(self) -> Moment {
  match self {
    :day(date) => date.start_of_day() + 24h - 1us
    :instant(moment) => moment
  }
}

spec fn day_number(moment: Moment) -> Int { moment.micros().floor_div(86_400_000_000) }
