// These tests run the real main on a simulated machine.
import file_details
import io
import extra/mbox
import extra/mime
import server/scenarios {
  CommandResult, check_concurrent, main_host, read_file, read_file_bytes, run_command,
  set_disk_fault, write_file,
}
import ./addresses
import ./helpers
import ./runs { away, check_run, jan, january, mail, outputs, saved_replies, usual }

const inbox: [u8] = embed "../examples/inbox.mbox"

// Runs a test's commands on a machine that starts with the example mailbox.
pub fn with_tool(scene: fn()) {
  scenarios.run(main, autostart: false, files: [("in", inbox)], scene)
}

test "the example" with scenarios {
  with_tool(() => {
    stdout = """
      3\t2027-01-04T10:00:00Z\tann@example.com\tLunch?
      8\t2027-01-11T10:00:00Z\tann@example.com\tNext week, then
      8 messages: 2 answered, 6 skipped

      """
    expect run_command(usual) == CommandResult { stdout }
    expect read_file("log") == """
      message\treceived\tsender\treason\tsubject
      1\t2027-01-01T09:00:00Z\tann@example.com\tbefore the date range\tHappy new year
      4\t2027-01-04T11:30:00Z\tbob@example.net\tmailing list (List-Id: <dev.example.net>)\t[dev] Release plan
      5\t2027-01-05T06:00:00Z\toffers@shop.example\tbulk mail (Precedence: bulk)\tWinter sale
      6\t2027-01-05T07:15:00Z\tcho@example.com\tautomatic mail (Auto-Submitted: auto-replied)\tOut of office
      2\t2027-01-06T08:00:00Z\tAnn@Example.com\talready answered at 2027-01-04T10:00:00Z\tRe: Lunch?
      7\t2027-01-07T12:00:00Z\tme@example.org\tsent from your own address\tNote to self

      """
    expect saved_replies().map(reply => messages.read(1, reply).earlier_ids)
      == [["2@example.com"], ["8@example.com"]]
  })
}

test "the options choose who is answered" with scenarios {
  (options, answered_count) = each(
    ("{january} --interval 1d", 3),
    ("{january} --interval 7d1s", 1),
    ("{january} --address ANN@example.com", 0),
    ("--from 2027-01-04 --until 2027-01-04", 1),
    ("--from 2027-01-04 --until 2027-01-04T10:59:59+01:00", 0),
    ("--from 2027-01-04T05:00:00-05:00 --until 2027-01-05", 1),
    ("--from 2027-01-04T05:00:01-05:00 --until 2027-01-05", 0),
  )
  with_tool(() => {
    expect run_command("in {away} {options} {outputs}").exit_code == 0
    expect saved_replies().size == answered_count
  })
}

test "the interval is seven days by default" with scenarios {
  times = ["Mon Jan  4 10:00:00", "Mon Jan 11 09:59:59", "Mon Jan 11 10:00:00"]
  with_tool(() => {
    write_file("in", times.map(time => "From - {time} 2027\nFrom: ann@x.org\n\n").join(""))
    expect run_command(usual).exit_code == 0
    expect saved_replies().map(reply => reply.received_at)
      == ["2027-01-04T10:00:00Z", "2027-01-11T10:00:00Z"].map(time => some(helpers.at(time)))
  })
}

test "an exact range and an interval hold to the second" with scenarios {
  check_run(
    "--interval 12h",
    [
      mail("MAILER-DAEMON Mon Jan  4 15:59:59 2027", "From: ann@x.example", "Too early"),
      mail("MAILER-DAEMON Mon Jan  4 16:00:00 2027", "From: ann@x.example", "First second"),
      mail("MAILER-DAEMON Tue Jan  5 03:59:59 2027", "From: ann@x.example", "Too soon"),
      mail("MAILER-DAEMON Tue Jan  5 04:00:00 2027", "From: ann@x.example", "One interval on"),
      mail("MAILER-DAEMON Tue Jan  5 14:00:00 2027", "From: bob@y.example", "Last second"),
      mail("MAILER-DAEMON Tue Jan  5 14:00:00 2027", "From: BOB@y.example", "Same second"),
      mail("MAILER-DAEMON Tue Jan  5 14:00:01 2027", "From: cho@z.example", "Too late"),
    ],
    printed: [
      "2\t2027-01-04T16:00:00Z\tann@x.example\tFirst second",
      "4\t2027-01-05T04:00:00Z\tann@x.example\tOne interval on",
      "5\t2027-01-05T14:00:00Z\tbob@y.example\tLast second",
      "7 messages: 3 answered, 4 skipped",
    ],
    logged: [
      "1 ann@x.example before the date range",
      "3 ann@x.example already answered at 2027-01-04T16:00:00Z",
      "6 BOB@y.example already answered at 2027-01-05T14:00:00Z",
      "7 cho@z.example after the date range",
    ],
    range: "--from 2027-01-04T17:00:00+01:00 --until 2027-01-05T09:00:00-05:00",
  )
}

test "the away message can come from a file" with scenarios {
  with_tool(() => {
    write_file("text", "{each("", "\u{feff}")}Away.\r\nBack soon.\r\n")
    command = "in --address me@example.org --text-file text {january} {outputs}"
    expect run_command(command).exit_code == 0
    expect saved_replies()[0].bytes.ends_with("\n\nAway.\nBack soon.\n")
  })
}

test "an empty mailbox gets an empty mbox, which a second run doesn't replace" with scenarios {
  with_tool(() => {
    write_file("in", "")
    expect run_command(usual) == CommandResult { stdout: "0 messages: 0 answered, 0 skipped\n" }
    expect read_file("out") == ""

    log = read_file("log")
    again = run_command(usual)
    expect again.exit_code == 3 and again.stdout == "" and again.stderr.contains(`"out"`)
    expect read_file("out") == "" and read_file("log") == log
  })
}

const separator = "From - Mon Jan  4 10:00:00 2027\n"

// The first message's Content-Length reaches exactly to the end of the second, or of the file.
test "a sender's Content-Length can't hide the messages that follow" with scenarios {
  second = "{separator}From: bob@x.org\n\nHello.\n"
  third = "{separator}From: cho@x.org\nPrecedence: bulk\n\nBuy.\n"
  length = each("Hi.\n\n{second}".size, "Hi.\n\n{second}\n{third}".size)
  first = "{separator}From: ann@x.org\nContent-Length: {length}\n\nHi.\n"
  with_tool(() => {
    write_file("in", "{first}\n{second}\n{third}")
    expect run_command(usual).stdout.ends_with("3 messages: 2 answered, 1 skipped\n")
    expect saved_replies().map(reply => mime.Headers.parse(reply.bytes).get_text("to") else "")
      == ["ann@x.org", "bob@x.org"]
    expect read_file("log") is some(log) and log.lines()[1].starts_with("3\t")
  })
}

// This is the price of ignoring Content-Length, which README.md gives as a limit.
test "only an unquoted line that looks like a separator splits a body" with scenarios {
  (body, totals) = each(
    ("From Monday on, I'm free.\n", "1 message: 1 answered, 0 skipped\n"),
    (">{separator}", "1 message: 1 answered, 0 skipped\n"),
    (separator, "2 messages: 1 answered, 1 skipped\n"),
  )
  with_tool(() => {
    write_file("in", "{separator}From: ann@x.org\nContent-Length: {body.size}\n\n{body}")
    expect run_command(usual).stdout.ends_with(totals)
  })
}

test "a mailbox may have CR LF, encoded subjects and lines that begin with From" with scenarios {
  zoe = "From: =?utf-8?Q?Zo=C3=AB?= <zoe@x.example>\nContent-Length: 120"
  check_run(
    "",
    [
      mail(jan(5, 9), zoe, "=?iso-8859-1?Q?Caf=E9?=\n at ten"),
      mail(jan(5, 10), "From: bob@y.example", "=?utf-8?Q?Two=0Alines?="),
      mail(jan(5, 11), "From: cho@z.example", "Quoted")
        + ">From - Tue Jan  5 12:00:00 2027\nFrom Monday on, I'm free.\n\n",
    ].map(entry => entry.replace("\n", "\r\n")),
    printed: [
      "1\t2027-01-05T09:00:00Z\tzoe@x.example\tCafé at ten",
      "2\t2027-01-05T10:00:00Z\tbob@y.example\tTwo lines",
      "3\t2027-01-05T11:00:00Z\tcho@z.example\tQuoted",
      "3 messages: 3 answered, 0 skipped",
    ],
    logged: [],
  )
}

test "no file is replaced, and a failed run leaves none behind" with scenarios {
  paths = each(
    "--out in --log log",
    "--out out --log in",
    "--out log --log ./log",
    "--out no/out --log log",
  )
  with_tool(() => {
    expect run_command("in {away} {january} {paths}").exit_code == 3
    expect read_file_bytes("in") is some(kept) and kept == inbox
    expect read_file("out") is none and read_file("log") is none
  })
}

test "a full disk fails the run, and leaves no file" with scenarios {
  with_tool(() => {
    set_disk_fault(:full)
    expect run_command(usual).exit_code == 3
    expect read_file("out") is none and read_file("log") is none
  })
}

test "whatever fails, the mailbox is kept, and an mbox is whole and beside its whole log"
    with scenarios {
  with_tool(() => {
    expect run_command("in {away} {january} --out whole.mbox --log whole.log").exit_code == 0
    whole_mbox = read_file("whole.mbox")
    whole_log = read_file("whole.log")

    result = simulate(() => run_command(usual))
    expect read_file_bytes("in") is some(kept) and kept == inbox
    expect read_file("whole.mbox") == whole_mbox and read_file("whole.log") == whole_log
    expect read_file("log") is none or read_file("log") == whole_log
    if result.exit_code == 0 or read_file("out") is not none {
      expect read_file("out") == whole_mbox and read_file("log") == whole_log
    }
  })
}

// Returns the permissions of each file that the machine didn't start with, including any hidden one
// that a kill left.
fn written_modes() -> List<Int> {
  main_host().run_function(() => {
    names = io.list_names(".").filter(name => name is not "in" | "data")
    names.filter_map(name => file_details.metadata("./{name}", follow: false)?.mode)
  })
}

test "only their owner can read or write the replies and the log" with scenarios {
  mailbox_mode = each(0o400, 0o600, 0o666)
  with_tool(() => {
    main_host().run_function(() => file_details.chmod("in", mailbox_mode))
    expect run_command(usual).exit_code == 0
    expect written_modes() == [0o600, 0o600]
  })
}

test "wherever a run is stopped, nobody else can read what it has written" with scenarios {
  with_tool(() => {
    _ = simulate(() => run_command(usual))
    expect written_modes().all(mode => mode == 0o600)
  })
}

test "two runs that name the same files act as if one ran after the other" with scenarios {
  paths = each(outputs, "--out out --log other", "--out other --log log")
  with_tool(() => check_concurrent(usual, "in {away} {january} --interval 1d {paths}"))
}

// Changes some bytes of the example, and runs all that the command does between reading and saving.
test "a damaged mbox is refused or replayed, and never causes a panic" (changes: List<(u16, u8)>) {
  var input = copy inbox
  for (position, byte) in changes { input[Int(position) % inbox.size] = byte }
  stored = mbox.parse(input) catch _ { return }
  var mailbox = List<Message>()
  for index, message in stored { mailbox.push(messages.read(index + 1, message)) }

  first = helpers.at("2027-01-01T00:00:00Z")
  settings = replay.Settings { own_keys: [], first, last: first + 24h * 8, interval: 1s }
  outcomes = replay.run(settings, mailbox)
  from = addresses.parse("me@example.org") else panic("it's an address")
  notices = replies.Notices { inside: replies.Notice { from, text: "Away." } }
  reply_count = mbox.parse(replies.to_mbox(notices, outcomes)).size
  logged_count = report.skip_log(outcomes).lines().size - 1
  expect reply_count + logged_count == stored.size
}
