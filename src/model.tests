// Compares whole runs with a slow model of the spec, which shares no code with the program.
import zone
import extra/mime
import server/scenarios { read_file, run_command, write_file }
import ./helpers
import ./main { with_tool }
import ./runs {
  away, body_of, column, date_of, outputs, received, recipient_of, saved_replies, start_at,
}

// There are few authors and times, so that repeats, ties and exact intervals are common.
table Author   | field: Str            | address: Str {
  ann          | "ann@x.org"           | "ann@x.org"
  ann_capitals | "Ann <ANN@X.org>"     | "ann@x.org"
  bob          | "Bob <bob@x.org>"     | "bob@x.org"
  eva          | "eva@eu.x.org"        | "eva@eu.x.org"
  sam          | "sam@notx.org"        | "sam@notx.org"
  me           | "Me <Me@example.org>" | "me@example.org"
  nobody       | "root"                | "root"
}

table Label | field: Str                      | reason: Str? {
  plain     | "Subject: Hi"                   | none
  manual    | "Auto-Submitted: no"            | none
  urgent    | "Precedence: first-class"       | none
  list      | "List-Id: <dev.x.org>"          | "mailing list"
  bulk      | "Precedence: bulk"              | "bulk mail"
  automatic | "Auto-Submitted: auto-replied"  | "automatic mail"
  away      | "Precedence: auto-reply"        | "automatic mail"
  robot     | "Sender: alerts.no_reply@x.org" | "automatic mail"
  server    | "Return-Path: <listserv@x.org>" | "mailing list"
  damaged   | "Sender: <eve@x.org"            | "damaged header"
}

table Addressee | field: Str                          | is_me: Bool {
  me            | "To: me@example.org"                | true
  alias         | "Cc: Team: bob@x.org, Alias@x.org;" | true
  staff         | "To: staff@x.org"                   | false
  unreadable    | "To: <staff@x.org"                  | false
}

type ReplyTo = absent | names(Author) | robot | unreadable

fn ReplyTo.line(self) -> Text {
  match self {
    :absent => ""
    :names(author) => "Reply-To: {author.field}\n"
    :robot => "Reply-To: no-reply@x.org\n"
    :unreadable => "Reply-To: <eva@eu.x.org\n"
  }
}

// How the mbox holds a letter, which changes nothing about its reply.
type Storage =
  | plain
  | crlf
  | time_in_received_field
  | fetched_on(Day)
  | placeholder_time
  | unreadable_received_field
  | length_to_end_of_file

type Day = Int where 1 <= it <= 9  // in January 2027
type Days = Int where 1 <= it <= 4

data Letter {
  author: Author,
  reply_to: ReplyTo,
  to: Addressee,
  label: Label,
  is_spam: Bool,
  day: Day,
  storage: Storage,
}

fn midnight(day: Int) -> Moment { helpers.at("2027-01-0{day}T00:00:00Z") }

fn separator_at(moment: Moment) -> Text { "From {start_at(moment)}\n" }

fn mbox_of(letters: [Letter]) -> Text {
  var text = ""
  for index, letter in reverse letters {
    moment = midnight(letter.day)
    start = separator_at(moment)
    relay = received("Fri, 1 Jan 2027 12:00:00 +0000")
    trace = received(zone.format("%e %b %Y 01:00 +0100", moment)) + relay
    fields = "From: {letter.author.field}\n{letter.label.field}\nMessage-ID: <{index}@x.org>\n"
      + "{letter.to.field}\nX-Spam-Flag: {if letter.is_spam { "YES" } else { "NO" }}\n"
      + letter.reply_to.line()
    body = ">From here on, it's the body.\nList-Id: <body.x.org>\n"
    entry = match letter.storage {
      :plain => "{start}{fields}\n{body}\n"
      :crlf => "{start}{fields}\n{body}\n".replace("\n", "\r\n")
      :time_in_received_field => "From -\n{trace}{fields}\n{body}\n"
      :fetched_on(day) => "{separator_at(midnight(day))}{trace}{fields}\n{body}\n"
      :placeholder_time => "{separator_at(Moment.epoch())}{trace}{fields}\n{body}\n"
      :unreadable_received_field => "{start}{received("today")}{relay}{fields}\n{body}\n"
      :length_to_end_of_file => "{start}{fields}Content-Length: {body.size + text.size}\n\n{body}\n"
    }

    text = entry + text
  }

  text
}

// The patterns that a run may be given.
table Group | typed: Str {
  ann       | "Ann@X.org"
  company   | "@x.org"
  branch    | "@EU.x.org"
  home      | "@example.org"
}

fn Group.has(self, author: Author) -> Bool {
  match self {
    :ann => author is :ann | :ann_capitals
    :company => author is :ann | :ann_capitals | :bob | :eva
    :branch => author is :eva
    :home => author is :me
  }
}

data Choices {
  insiders: List<Group> = [],
  has_outside_text: Bool = false,  // which is left out if there are no insiders
  excluded: List<Group> = [],
  skips_spam: Bool = false,
  only_to_me: Bool = false,
  uses_reply_to: Bool = false,
}

fn Choices.options(self) -> Text {
  var options = @excluded.map(group => " --exclude {group.typed}").join("")
  for group in @insiders { options.add(" --inside {group.typed}") }
  if @has_outside_text and not @insiders.is_empty() { options.add(" --outside-text Out.") }
  if @skips_spam { options.add(" --skip-spam") }
  if @only_to_me { options.add(" --only-to-me") }
  if @uses_reply_to { options.add(" --use-reply-to") }
  options
}

fn Choices.recipient(self, letter: Letter) -> Author {
  match letter.reply_to {
    :names(other) if @uses_reply_to and other is not :me | :nobody => other
    else => letter.author
  }
}

fn Choices.is_outsider(self, author: Author) -> Bool {
  not @insiders.is_empty() and @insiders.all(group => not group.has(author))
}

data Skip { index: Int, reason: Text }

// Returns the indexes of the letters that are answered, and the others, for January 2 to 8.
fn model(letters: [Letter], interval: Days, choices: Choices) -> (List<Int>, List<Skip>) {
  var answered = List<Int>(), skipped = List<Skip>()
  for day in 1..=9 {
    for index, letter in letters {
      if letter.day != day { continue }
      recipient = choices.recipient(letter)
      previous = answered.first_where(earlier => {
        choices.recipient(letters[earlier]).address == recipient.address
          and day - letters[earlier].day < interval
      })

      exclusion =
        choices.excluded.first_where(group => group.has(letter.author) or group.has(recipient))
      reason: Text = if day < 2 {
        "before the date range"
      } else if day > 8 {
        "after the date range"
      } else if letter.author == :me {
        "sent from your own address"
      } else if letter.label.reason is some(label_reason) {
        label_reason
      } else if recipient == :nobody {
        "no address to reply to"
      } else if choices.skips_spam and letter.is_spam {
        "marked as spam"
      } else if exclusion is some(group) {
        "excluded sender ({group.typed})"
      } else if choices.only_to_me and not letter.to.is_me {
        "not addressed to you"
      } else if choices.is_outsider(recipient) and not choices.has_outside_text {
        "outside sender"
      } else if previous is some(earlier) {
        "already answered at 2027-01-0{letters[earlier].day}T00:00:00Z"
      } else {
        answered.push(index)
        continue
      }

      skipped.push(Skip { index, reason })
    }
  }

  (answered, skipped)
}

fn check_against_model(letters: [Letter], interval: Days, choices: Choices) {
  (answered, skipped) = model(letters, interval, choices)
  with_tool(() => {
    write_file("in", mbox_of(letters))
    options = "--from 2027-01-02 --until 2027-01-08 --interval {interval}d --address alias@x.org"
    result = run_command("in {away} {options} {outputs}{choices.options()}")
    expect result.exit_code == 0

    saved = saved_replies()
    rows = result.stdout.lines()
    expect rows[..rows.size - 1].map(row => copy column(row, 2))
      == saved.map(reply => recipient_of(reply))
    expect saved.size == answered.size
    for position, reply in saved {
      index = answered[position]
      letter = letters[index]
      recipient = choices.recipient(letter)
      header = mime.Headers.parse(reply.bytes)
      expect header.get_text("to")?.lower_ascii() == recipient.field.lower_ascii()
      expect header.get_text("auto-submitted") == "auto-replied"
      expect header.get_text("in-reply-to") == "<{index}@x.org>"
      expect header.get_text("x-original-message-number") == "{index + 1}"
      expect header.get_text("from") == "me@example.org"
      expect date_of(reply) == midnight(letter.day)
      expect reply.received_at == midnight(letter.day)
      expect body_of(reply) == if choices.is_outsider(recipient) { "Out." } else { "Away." }
    }

    log = read_file("log") else panic("no log was saved")
    expect log.lines()[1..].map(row => row.cut('\t').0.to_int())
      == skipped.map(skip => some(skip.index + 1))
    for position, skip in skipped {
      cells = log.lines()[position + 1].split('\t').list()
      expect cells[1] == "2027-01-0{letters[skip.index].day}T00:00:00Z"
      author = letters[skip.index].author
      expect cells[2].lower_ascii() == if author == :nobody { "-" } else { author.address }

      // The model gives the pattern that excludes a sender, but not a flag's evidence.
      is_whole = skip.reason.starts_with("excluded")
      expect skip.reason == if is_whole { cells[3] } else { cells[3].cut_text(" (").0 }
    }
  })
}

test "the replies and the log match the model" (letters: List<Letter>, interval: Days)
    with scenarios {
  check_against_model(letters, interval, Choices {})
}

test "they match it whatever the choices are" (
  letters: List<Letter>,
  interval: Days,
  choices: Choices,
) with scenarios {
  check_against_model(letters, interval, choices)
}

// Few drawn letters get past every choice, so this tries each kind of letter with each of them.
test "they match it for every combination of choices" with scenarios {
  var letters = List<Letter>()
  for author in Author.all {
    for to in [Addressee.staff, Addressee.alias] {
      for label in [Label.bulk, Label.plain] {
        for is_spam in [true, false] {
          letters.push(Letter {
            author,
            reply_to: :absent,
            to,
            label,
            is_spam,
            day: 5,
            storage: :plain,
          })
        }
      }
    }
  }

  choices = Choices {
    insiders: if each(false, true) { [:ann, :branch, :home] } else { [] },
    has_outside_text: each(false, true),
    excluded: if each(false, true) { [:branch, :company] } else { [] },
    skips_spam: each(false, true),
    only_to_me: each(false, true),
  }

  check_against_model(letters + letters, 1, choices)
}

test "they match it for every pair of From and Reply-To" with scenarios {
  var letters = List<Letter>()
  for reply_to in Author.all.map(other => ReplyTo.names(other)) + [:absent, :robot, :unreadable] {
    for author in Author.all {
      // The days vary, so that not all of an address's letters fall in its first interval.
      day: Day = 2 + letters.size % 7
      letters.push(Letter {
        author,
        reply_to,
        to: :me,
        label: :plain,
        is_spam: false,
        day,
        storage: :plain,
      })
    }
  }

  choices = Choices {
    insiders: if each(false, true) { [:ann, :branch, :home] } else { [] },
    has_outside_text: each(false, true),
    excluded: if each(false, true) { [:branch, :home] } else { [] },
    uses_reply_to: each(false, true),
  }

  check_against_model(letters, each(1, 2), choices)
}
