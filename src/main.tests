// These tests run the real main on a simulated machine.
import file_details
import io
import extra/mbox
import extra/mime
import server/scenarios {
  CommandResult, check_concurrent, main_host, read_file, read_file_bytes, run_command,
  set_disk_fault, write_file,
}
import ./addresses
import ./helpers
import ./runs {
  away, body_of, check_run, jan, january, mail, outputs, outside_text, received, recipient_of,
  saved_replies, usual,
}

const inbox: [u8] = embed "../examples/inbox.mbox"

// Runs a test's commands on a machine that starts with the example mailbox.
pub fn with_tool(scene: fn()) {
  scenarios.run(main, autostart: false, files: [("in", inbox)], scene)
}

test "the example" with scenarios {
  with_tool(() => {
    stdout = """
      3\t2027-01-04T10:00:00Z\tann@example.com\tLunch?
      8\t2027-01-11T10:00:00Z\tann@example.com\tNext week, then
      8 messages: 2 answered, 6 skipped

      """
    expect run_command(usual) == CommandResult { stdout }
    expect read_file("log") == """
      message\treceived\tsender\treason\tsubject
      1\t2027-01-01T09:00:00Z\tann@example.com\tbefore the date range\tHappy new year
      4\t2027-01-04T11:30:00Z\tbob@example.net\tmailing list (List-Id: <dev.example.net>)\t[dev] Release plan
      5\t2027-01-05T06:00:00Z\toffers@shop.example\tbulk mail (Precedence: bulk)\tWinter sale
      6\t2027-01-05T07:15:00Z\tcho@example.com\tautomatic mail (Auto-Submitted: auto-replied)\tOut of office
      2\t2027-01-06T08:00:00Z\tAnn@Example.com\talready answered at 2027-01-04T10:00:00Z\tRe: Lunch?
      7\t2027-01-07T12:00:00Z\tme@example.org\tsent from your own address\tNote to self

      """
    expect saved_replies().map(reply => messages.read(1, reply).earlier_ids)
      == [["2@example.com"], ["8@example.com"]]
  })
}

test "the options choose who is answered" with scenarios {
  (options, answered_count) = each(
    ("{january} --interval 1d", 3),
    ("{january} --interval 7d1s", 1),
    ("{january} --address ANN@example.com", 0),
    ("--from 2027-01-04 --until 2027-01-04", 1),
    ("--from 2027-01-04 --until 2027-01-04T10:59:59+01:00", 0),
    ("--from 2027-01-04T05:00:00-05:00 --until 2027-01-05", 1),
    ("--from 2027-01-04T05:00:01-05:00 --until 2027-01-05", 0),
  )
  with_tool(() => {
    expect run_command("in {away} {options} {outputs}").exit_code == 0
    expect saved_replies().size == answered_count
  })
}

test "the interval is seven days by default" with scenarios {
  times = ["Mon Jan  4 10:00:00", "Mon Jan 11 09:59:59", "Mon Jan 11 10:00:00"]
  with_tool(() => {
    write_file("in", times.map(time => "From - {time} 2027\nFrom: ann@x.org\n\n").join(""))
    expect run_command(usual).exit_code == 0
    expect saved_replies().map(reply => reply.received_at)
      == ["2027-01-04T10:00:00Z", "2027-01-11T10:00:00Z"].map(time => some(helpers.at(time)))
  })
}

test "the away message can come from a file" with scenarios {
  with_tool(() => {
    write_file("text", "{each("", "\u{feff}")}Away.\r\nBack soon.\r\n")
    command = "in --address me@example.org --text-file text {january} {outputs}"
    expect run_command(command).exit_code == 0
    expect saved_replies()[0].bytes.ends_with("\n\nAway.\nBack soon.\n")
  })
}

test "an empty mailbox gets an empty mbox" with scenarios {
  with_tool(() => {
    write_file("in", "")
    expect run_command(usual) == CommandResult { stdout: "0 messages: 0 answered, 0 skipped\n" }
    expect read_file("out") == ""
  })
}

const separator = "From - Mon Jan  4 10:00:00 2027\n"

// The first message's Content-Length reaches exactly to the end of the second, or of the file.
test "a sender's Content-Length can't hide the messages that follow" with scenarios {
  second = "{separator}From: bob@x.org\n\nHello.\n"
  third = "{separator}From: cho@x.org\nPrecedence: bulk\n\nBuy.\n"
  length = each("Hi.\n\n{second}".size, "Hi.\n\n{second}\n{third}".size)
  first = "{separator}From: ann@x.org\nContent-Length: {length}\n\nHi.\n"
  with_tool(() => {
    write_file("in", "{first}\n{second}\n{third}")
    expect run_command(usual).stdout.ends_with("3 messages: 2 answered, 1 skipped\n")
    expect saved_replies().map(reply => mime.Headers.parse(reply.bytes).get_text("to") else "")
      == ["ann@x.org", "bob@x.org"]
    expect read_file("log") is some(log) and log.lines()[1].starts_with("3\t")
  })
}

// This is the price of ignoring Content-Length, which README.md gives as a limit.
test "only an unquoted line that looks like a separator splits a body" with scenarios {
  (body, totals) = each(
    ("From Monday on, I'm free.\n", "1 message: 1 answered, 0 skipped\n"),
    (">{separator}", "1 message: 1 answered, 0 skipped\n"),
    (separator, "2 messages: 1 answered, 1 skipped\n"),
  )
  with_tool(() => {
    write_file("in", "{separator}From: ann@x.org\nContent-Length: {body.size}\n\n{body}")
    expect run_command(usual).stdout.ends_with(totals)
  })
}

test "wrong input is refused, and nothing is written" with scenarios {
  inside = "in {away} {january} --inside @example.com"
  (arguments, message) = each(
    ("missing {away} {january}", `"missing": no such file or folder`),
    ("notes {away} {january}", `"notes": `),
    ("in --address me@example.org --text-file missing {january}", `"missing": no such file`),
    ("in --text Away. {january}", "--address: give at least one"),
    ("in --address me --text Away. {january}", "--address has to be an address"),
    ("in --address me@example.org {january}", "give either --text or --text-file"),
    ("in {away} --text-file notes {january}", "give either --text or --text-file"),
    ("in --address me@example.org --text ' ' {january}", "the away message is empty"),
    ("in {away} --from 2027-02-30 --until 2027-03-01", "--from has to be a day"),
    ("in {away} --from 2027-01-05 --until 2027-01-04", "--from is after --until"),
    ("in {away} {january} --interval 0s", "--interval: has to be longer than zero"),
    ("in {away} {january} --exclude '*@vendor.example'", "--exclude has to be an address"),
    ("in {away} {january} --exclude @x.org --exclude x.org", "--exclude has to be an address"),
    ("in {away} {january} --inside corp.example", "--inside has to be an address"),
    ("in {away} {january} --inside @", "--inside has to be an address"),
    ("in {away} {january} --outside-text Away.", "--outside-text needs --inside"),
    ("in {away} {january} --outside-text-file notes", "--outside-text-file needs --inside"),
    (
      "{inside} --outside-text Away. --outside-text-file notes",
      "--outside-text or --outside-text-file",
    ),
    ("{inside} --outside-text ' '", "--outside-text: the away message is empty"),
    ("{inside} --outside-text-file blank", "--outside-text-file: the away message is empty"),
    ("{inside} --outside-text-file missing", `"missing": no such file`),
    ("{inside} --outside-text-file latin1", `"latin1": `),
  )
  with_tool(() => {
    write_file("notes", "This isn't an mbox.\n")
    write_file("blank", "\u{feff}\r\n")
    write_file("latin1", [u8(0xe9)])
    result = run_command("{arguments} {outputs}")
    expect result.exit_code == 2 and result.stdout == "" and result.stderr.contains(message)
    expect read_file("out") is none and read_file("log") is none
  })
}

test "no file is replaced, and a failed run leaves none behind" with scenarios {
  paths = each(
    "--out in --log log",
    "--out out --log in",
    "--out log --log ./log",
    "--out no/out --log log",
  )
  with_tool(() => {
    expect run_command("in {away} {january} {paths}").exit_code == 3
    expect read_file_bytes("in") is some(kept) and kept == inbox
    expect read_file("out") is none and read_file("log") is none
  })
}

test "a full disk fails the run, and leaves no file" with scenarios {
  with_tool(() => {
    set_disk_fault(:full)
    expect run_command(usual).exit_code == 3
    expect read_file("out") is none and read_file("log") is none
  })
}

test "whatever fails, the mailbox is kept, and an mbox is whole and beside its whole log"
    with scenarios {
  with_tool(() => {
    expect run_command("in {away} {january} --out whole.mbox --log whole.log").exit_code == 0
    whole_mbox = read_file("whole.mbox")
    whole_log = read_file("whole.log")

    result = simulate(() => run_command(usual))
    expect read_file_bytes("in") is some(kept) and kept == inbox
    expect read_file("whole.mbox") == whole_mbox and read_file("whole.log") == whole_log
    expect read_file("log") is none or read_file("log") == whole_log
    if result.exit_code == 0 or read_file("out") is not none {
      expect read_file("out") == whole_mbox and read_file("log") == whole_log
    }
  })
}

// Returns the permissions of each file that the machine didn't start with, including any hidden one
// that a kill left.
fn written_modes() -> List<Int> {
  main_host().run_function(() => {
    names = io.list_names(".").filter(name => name is not "in" | "data")
    names.filter_map(name => file_details.metadata("./{name}", follow: false)?.mode)
  })
}

test "only their owner can read or write the replies and the log" with scenarios {
  mailbox_mode = each(0o400, 0o600, 0o666)
  with_tool(() => {
    main_host().run_function(() => file_details.chmod("in", mailbox_mode))
    expect run_command(usual).exit_code == 0
    expect written_modes() == [0o600, 0o600]
  })
}

test "wherever a run is stopped, nobody else can read what it has written" with scenarios {
  with_tool(() => {
    _ = simulate(() => run_command(usual))
    expect written_modes().all(mode => mode == 0o600)
  })
}

test "two runs that name the same files act as if one ran after the other" with scenarios {
  paths = each(outputs, "--out out --log other", "--out other --log log")
  with_tool(() => check_concurrent(usual, "in {away} {january} --interval 1d {paths}"))
}

// ## Receipt times
const downloaded = "- Mon Jan 18 09:00:00 2027"

test "mail that's fetched late is answered as of when the server received it" with scenarios {
  check_run(
    "",
    [
      mail(downloaded, received("Tue, 12 Jan 2027 11:00:00 +0000") + "From: ann@x.org", "Third"),
      mail(downloaded, received("Wed, 6 Jan 2027 08:00:00 +0000") + "From: ann@x.org", "Second"),
      mail(downloaded, received("Tue, 5 Jan 2027 11:00:00 +0000") + "From: ann@x.org", "First"),
      mail(downloaded, received("Sat, 16 Jan 2027 00:00:00 +0000") + "From: bob@y.net", "Too late"),
    ],
    printed: [
      "3\t2027-01-05T11:00:00Z\tann@x.org\tFirst",
      "1\t2027-01-12T11:00:00Z\tann@x.org\tThird",
      "4 messages: 2 answered, 2 skipped",
    ],
    logged: [
      "2 ann@x.org already answered at 2027-01-05T11:00:00Z",
      "4 bob@y.net after the date range",
    ],
  )
}

test "a separator's time neither brings mail into the range nor keeps it out" with scenarios {
  early = received("Mon, 4 Jan 2027 00:30:00 +0100")
  relayed = received("Thu, 7 Jan 2027 09:00:00 -0500") + received("Tue, 5 Jan 2027 09:00:00 +0000")
  check_run(
    "",
    [
      mail("- Mon Jan  4 09:00:00 2027", "{early}From: ann@x.org", "Came before"),
      mail("bob@y.net Thu Jan  1 00:00:00 1970", "{relayed}From: bob@y.net", "Placeholder"),
    ],
    printed: [
      "2\t2027-01-07T14:00:00Z\tbob@y.net\tPlaceholder",
      "2 messages: 1 answered, 1 skipped",
    ],
    logged: ["1 ann@x.org before the date range"],
  )
}

test "only the separator stands in for the topmost Received field" with scenarios {
  dated = "Date: Mon, 4 Jan 2027 10:00:00 +0000\n"
  unreadable = received("some time today") + received("Fri, 8 Jan 2027 09:00:00 +0000")
  check_run(
    "",
    [
      mail("ann@x.org Wed Jan  6 10:00:00 2027", "{dated}From: ann@x.org", "No field"),
      mail("bob@y.net Tue Jan  5 10:00:00 2027", "{unreadable}From: bob@y.net", "Unreadable"),
      mail("- ", "{unreadable}From: cho@z.com", "Neither"),
    ],
    printed: [
      "2\t2027-01-05T10:00:00Z\tbob@y.net\tUnreadable",
      "1\t2027-01-06T10:00:00Z\tann@x.org\tNo field",
      "3 messages: 2 answered, 1 skipped",
    ],
    logged: ["3 cho@z.com no receipt time"],
  )
}

test "a Received time may have a fraction of a second, or a final semicolon" with scenarios {
  check_run(
    "",
    [
      mail(
        downloaded,
        received("Fri, 15 Jan 2027 23:59:59.900 +0000") + "From: ann@x.org",
        "Fraction",
      ),
      mail(
        downloaded,
        received("Tue, 5 Jan 2027 11:00:00 +0100;") + "From: bob@y.net",
        "Semicolon",
      ),
    ],
    printed: [
      "2\t2027-01-05T10:00:00Z\tbob@y.net\tSemicolon",
      "1\t2027-01-15T23:59:59Z\tann@x.org\tFraction",
      "2 messages: 2 answered, 0 skipped",
    ],
    logged: [],
  )
}

// ## Robots by name
fn hello(from: Str) -> Text {
  mail("MAILER-DAEMON Tue Jan  5 10:00:00 2027", "From: {from}", "Hello")
}

test "unmarked mail from a robot or a list server isn't answered" with scenarios {
  authors = [
    "no_reply@shop.example",
    "messages-noreply@net.example",
    "NoReply-dmarc+7@x.org",
    "Shop <do_not_reply@shop.example>",
    "billing.no.reply@shop.example",
    "Postmaster@x.org",
    "listserv@x.org",
    "majordomo@x.org",
    "ann@x.org",
  ]
  check_run(
    "",
    authors.map(author => hello(author)),
    printed: ["9\t2027-01-05T10:00:00Z\tann@x.org\tHello", "9 messages: 1 answered, 8 skipped"],
    logged: [
      "1 no_reply@shop.example automatic mail (From: no_reply@shop.example)",
      "2 messages-noreply@net.example automatic mail (From: messages-noreply@net.example)",
      "3 NoReply-dmarc+7@x.org automatic mail (From: NoReply-dmarc+7@x.org)",
      "4 do_not_reply@shop.example automatic mail (From: Shop <do_not_reply@shop.example>)",
      "5 billing.no.reply@shop.example automatic mail (From: billing.no.reply@shop.example)",
      "6 Postmaster@x.org automatic mail (From: Postmaster@x.org)",
      "7 listserv@x.org mailing list (From: listserv@x.org)",
      "8 majordomo@x.org mailing list (From: majordomo@x.org)",
    ],
  )
}

test "people whose addresses resemble a robot's, or mine, are answered" with scenarios {
  authors = [
    "bruno.reply@x.org", "noreplyfan@x.org", "postmaster.general@x.org", "ann+noreply@x.org",
    "bob@noreply.example", "me+tag@example.org",
  ]
  check_run(
    "",
    authors.map(author => hello(author)),
    printed: [
      "1\t2027-01-05T10:00:00Z\tbruno.reply@x.org\tHello",
      "2\t2027-01-05T10:00:00Z\tnoreplyfan@x.org\tHello",
      "3\t2027-01-05T10:00:00Z\tpostmaster.general@x.org\tHello",
      "4\t2027-01-05T10:00:00Z\tann+noreply@x.org\tHello",
      "5\t2027-01-05T10:00:00Z\tbob@noreply.example\tHello",
      "6\t2027-01-05T10:00:00Z\tme+tag@example.org\tHello",
      "6 messages: 6 answered, 0 skipped",
    ],
    logged: [],
  )
}

test "a robot that writes in someone's name doesn't use up their interval" with scenarios {
  ann = "ann@x.org"
  check_run(
    "",
    [
      mail(
        "{ann} Tue Jan  5 10:00:00 2027",
        "Sender: calendar-noreply@x.org\nFrom: {ann}",
        "Invitation",
      ),
      mail("no_reply@x.org Tue Jan  5 11:00:00 2027", "From: {ann}", "Shared file"),
      mail(
        "{ann} Tue Jan  5 12:00:00 2027",
        "Precedence: auto-reply\nFrom: {ann}",
        "Out of office",
      ),
      mail("{ann} Wed Jan  6 10:00:00 2027", "From: {ann}", "Lunch?"),
    ],
    printed: ["4\t2027-01-06T10:00:00Z\tann@x.org\tLunch?", "4 messages: 1 answered, 3 skipped"],
    logged: [
      "1 ann@x.org automatic mail (Sender: calendar-noreply@x.org)",
      "2 ann@x.org automatic mail (envelope sender no_reply@x.org)",
      "3 ann@x.org automatic mail (Precedence: auto-reply)",
    ],
  )
}

// ## Choosing whom to answer
test "an excluded address or domain isn't answered" with scenarios {
  check_run(
    "--exclude ann@x.org --exclude @Vendor.example",
    [
      mail(jan(5, 9), "From: Ann <ANN@X.org>", "One"),
      mail(jan(5, 10), "From: ann+news@x.org", "Two"),
      mail(jan(5, 11), "From: sales@mail.vendor.example", "Three"),
      mail(jan(5, 12), "From: kim@myvendor.example", "Four"),
      mail(jan(5, 13), `From: "ann@x.org" <bob@x.org>`, "Five"),
    ],
    printed: [
      "2\t2027-01-05T10:00:00Z\tann+news@x.org\tTwo",
      "4\t2027-01-05T12:00:00Z\tkim@myvendor.example\tFour",
      "5\t2027-01-05T13:00:00Z\tbob@x.org\tFive",
      "5 messages: 3 answered, 2 skipped",
    ],
    logged: [
      "1 ANN@X.org excluded sender (ann@x.org)",
      "3 sales@mail.vendor.example excluded sender (@Vendor.example)",
    ],
  )
}

test "without --use-reply-to, only the first address in From can be excluded" with scenarios {
  check_run(
    "--exclude ann@x.org",
    [
      mail(jan(5, 9), "From: bob@x.org, ann@x.org\nSender: ann@x.org\nReply-To: ann@x.org", "One"),
      mail(jan(5, 10), "From: ann@x.org, cho@x.org\nReply-To: cho@x.org", "Two"),
    ],
    printed: ["1\t2027-01-05T09:00:00Z\tbob@x.org\tOne", "2 messages: 1 answered, 1 skipped"],
    logged: ["2 ann@x.org excluded sender (ann@x.org)"],
  )
}

test "spam is skipped on request, and doesn't use up its sender's interval" with scenarios {
  check_run(
    "--skip-spam",
    [
      mail(jan(5, 9), "From: ann@x.org\nX-Spam-Flag: YES", "You won"),
      mail(jan(5, 10), "From: ann@x.org\nX-Spam-Status: No, score=-1.9 tests=BAYES_00", "Lunch"),
      mail(jan(5, 11), "From: bob@x.org\nX-Spam-Status: Yes, score=9", "Pills"),
      mail(jan(5, 12), "From: cho@x.org\nX-Spam-Flag: NO\nx-spam: yes", "Loans"),
      mail(jan(5, 13), "From: dev@x.org\nX-Spam-Flag: NO", "Plans"),
    ],
    printed: [
      "2\t2027-01-05T10:00:00Z\tann@x.org\tLunch",
      "5\t2027-01-05T13:00:00Z\tdev@x.org\tPlans",
      "5 messages: 2 answered, 3 skipped",
    ],
    logged: [
      "1 ann@x.org marked as spam",
      "3 bob@x.org marked as spam",
      "4 cho@x.org marked as spam",
    ],
  )
}

test "mail to others is skipped on request, and doesn't use up its sender's interval"
    with scenarios {
  circular = "To: all-staff@corp.example\nDelivered-To: me@example.org"
  check_run(
    "--address alias@corp.example --only-to-me",
    [
      mail(jan(5, 9), "From: hr@corp.example\n{circular}", "Car park closed"),
      mail(jan(6, 9), "From: hr@corp.example\nTo: Me <ME@example.org>", "Your contract"),
      mail(
        jan(6, 10),
        "From: ann@x.org\nTo: bob@x.org\nCc: cho@x.org,\n alias@corp.example",
        "Copy",
      ),
      mail(jan(6, 11), "From: bob@x.org\nTo: Team: ann@x.org, me@example.org;", "Group"),
      mail(jan(6, 12), "From: cho@x.org\nTo: \"me@example.org\" <other@x.org>", "Name only"),
      mail(jan(6, 13), "From: dev@x.org\nTo: me+shop@example.org", "Tagged"),
      mail(jan(6, 14), "From: eli@x.org\nTo: other@x.org\nResent-To: me@example.org", "Passed on"),
      mail(jan(6, 15), "From: fay@x.org\nTo: undisclosed-recipients:;", "Hidden"),
    ],
    printed: [
      "2\t2027-01-06T09:00:00Z\thr@corp.example\tYour contract",
      "3\t2027-01-06T10:00:00Z\tann@x.org\tCopy",
      "4\t2027-01-06T11:00:00Z\tbob@x.org\tGroup",
      "7\t2027-01-06T14:00:00Z\teli@x.org\tPassed on",
      "8 messages: 4 answered, 4 skipped",
    ],
    logged: [
      "1 hr@corp.example not addressed to you",
      "5 cho@x.org not addressed to you",
      "6 dev@x.org not addressed to you",
      "8 fay@x.org not addressed to you",
    ],
  )
}

test "outsiders are skipped if they have no text" with scenarios {
  check_run(
    "--inside @müller.example",
    [
      mail(jan(5, 9), "From: pat@big.example", "Order"),
      mail(jan(5, 10), "From: uwe@xn--mller-kva.example", "Termin"),
      mail(jan(5, 11), "From: pat@big.example", "Order again"),
    ],
    printed: [
      "2\t2027-01-05T10:00:00Z\tuwe@xn--mller-kva.example\tTermin\tinside",
      "3 messages: 1 answered (1 inside, 0 outside), 2 skipped",
    ],
    logged: ["1 pat@big.example outside sender", "3 pat@big.example outside sender"],
  )
}

test "insiders get the text, and everyone else the outside text" with scenarios {
  check_run(
    "--inside @corp.example --inside mum@home.example --outside-text \"{outside_text}\"",
    [
      mail(jan(5, 9), "From: Boss <Boss@CORP.example>", "Budget"),
      mail(jan(5, 10), "From: eva@eu.corp.example", "Figures"),
      mail(jan(5, 11), "From: sam@notcorp.example", "Offer"),
      mail(jan(5, 12), "From: it@corp.example.evil.org", "Password"),
      mail(jan(5, 13), `From: "boss@corp.example" <ceo@evil.org>`, "Gift cards"),
      mail(jan(5, 14), "From: mum@home.example", "Dinner"),
      mail(jan(5, 15), "From: dad@home.example", "Car"),
      mail(
        jan(5, 16),
        "From: pat@big.example\nTo: me@example.org\nSender: boss@corp.example",
        "Order",
      ),
    ],
    printed: [
      "1\t2027-01-05T09:00:00Z\tBoss@CORP.example\tBudget\tinside",
      "2\t2027-01-05T10:00:00Z\teva@eu.corp.example\tFigures\tinside",
      "3\t2027-01-05T11:00:00Z\tsam@notcorp.example\tOffer\toutside",
      "4\t2027-01-05T12:00:00Z\tit@corp.example.evil.org\tPassword\toutside",
      "5\t2027-01-05T13:00:00Z\tceo@evil.org\tGift cards\toutside",
      "6\t2027-01-05T14:00:00Z\tmum@home.example\tDinner\tinside",
      "7\t2027-01-05T15:00:00Z\tdad@home.example\tCar\toutside",
      "8\t2027-01-05T16:00:00Z\tpat@big.example\tOrder\toutside",
      "8 messages: 8 answered (3 inside, 5 outside), 0 skipped",
    ],
    logged: [],
  )
}

test "the choices combine, and the log gives the first reason that applies" with scenarios {
  check_run(
    "--inside @corp.example --inside @vendor.example --outside-text-file outside.txt"
      + " --exclude @vendor.example --exclude sales@vendor.example --only-to-me --skip-spam"
      + " --interval 2d",
    [
      mail(
        jan(5, 9),
        "From: boss@corp.example\nTo: me@example.org\nList-Id: <team.corp.example>",
        "News",
      ),
      mail(jan(5, 10), "From: me@example.org\nTo: me@example.org", "Note to self"),
      mail(jan(5, 11), "From: sales@vendor.example\nTo: other@x.org\nX-Spam-Flag: YES", "Deal"),
      mail(jan(5, 12), "From: sales@vendor.example\nTo: other@x.org", "Call?"),
      mail(jan(5, 13), "From: pat@big.example\nTo: other@x.org", "To all"),
      mail(jan(5, 14), "From: pat@big.example\nTo: me@example.org", "Order"),
      mail(jan(6, 9), "From: boss@corp.example\nTo: me@example.org", "Budget"),
      mail(jan(7, 13), "From: pat@big.example\nTo: me@example.org", "Any news?"),
      mail(jan(7, 14), "From: pat@big.example\nTo: me@example.org", "Still waiting"),
    ],
    printed: [
      "6\t2027-01-05T14:00:00Z\tpat@big.example\tOrder\toutside",
      "7\t2027-01-06T09:00:00Z\tboss@corp.example\tBudget\tinside",
      "9\t2027-01-07T14:00:00Z\tpat@big.example\tStill waiting\toutside",
      "9 messages: 3 answered (1 inside, 2 outside), 6 skipped",
    ],
    logged: [
      "1 boss@corp.example mailing list (List-Id: <team.corp.example>)",
      "2 me@example.org sent from your own address",
      "3 sales@vendor.example marked as spam",
      "4 sales@vendor.example excluded sender (@vendor.example)",
      "5 pat@big.example not addressed to you",
      "8 pat@big.example already answered at 2027-01-05T14:00:00Z",
    ],
  )
}

const work_inbox: Str = embed "../examples/work.mbox"

test "the example with both texts" with scenarios {
  check_run(
    "--inside @corp.example --outside-text \"{outside_text}\" --exclude @vendor.example"
      + " --only-to-me --skip-spam",
    [Text(work_inbox)],
    printed: [
      "2\t2027-01-05T14:00:00Z\tpat@big.example\tOrder\toutside",
      "3\t2027-01-06T09:00:00Z\thr@corp.example\tYour contract\tinside",
      "5 messages: 2 answered (1 inside, 1 outside), 3 skipped",
    ],
    logged: [
      "1 hr@corp.example not addressed to you",
      "4 sales@vendor.example excluded sender (@vendor.example)",
      "5 prize@lucky.example marked as spam",
    ],
    me: "me@corp.example",
  )
}

// A Message-ID that was a hash of the inside text would let an outsider test guesses at it.
test "an outsider's reply is the same whatever the inside text says" (text: Text) with scenarios {
  with_tool(() => {
    insider = mail(jan(5, 9), "From: boss@corp.example", "One")
    write_file("in", insider + mail(jan(5, 10), "From: pat@x.org", "Two"))
    expect run_command("in {away} {january} --out plain --log plain.log").exit_code == 0
    plain = mbox.parse(read_file_bytes("plain") else [])

    write_file("text", "Call {text}")
    texts = "--text-file text --inside @corp.example --outside-text Away."
    expect run_command("in --address me@example.org {texts} {january} {outputs}").exit_code == 0
    expect saved_replies()[0] != plain[0] and saved_replies()[1..] == plain[1..]
  })
}

// ## Answering Reply-To
test "a reply goes to the address in Reply-To, with its own name" with scenarios {
  check_run(
    "--use-reply-to",
    [
      mail(
        jan(5, 9),
        "From: Ann Lee <ann@work.example>\nReply-To: Ann at home <ann@home.example>",
        "Dinner",
      ),
      mail(jan(5, 10), "From: Bob <bob@y.example>", "Order"),
      mail(jan(5, 11), "From: cho@z.example\nReply-To: cho@z.example", "Invoice"),
    ],
    printed: [
      "1\t2027-01-05T09:00:00Z\tann@home.example\tDinner",
      "2\t2027-01-05T10:00:00Z\tbob@y.example\tOrder",
      "3\t2027-01-05T11:00:00Z\tcho@z.example\tInvoice",
      "3 messages: 3 answered, 0 skipped",
    ],
    logged: [],
    to: ["Ann at home <ann@home.example>", "Bob <bob@y.example>", "cho@z.example"],
  )
}

const form = "From: Web form <forms@shop.example>"

fn form_enquiries() -> List<Text> {
  [
    mail(jan(5, 9), "{form}\nReply-To: Cho <cho@z.example>", "Enquiry 1"),
    mail(jan(5, 10), "{form}\nReply-To: dan@w.example", "Enquiry 2"),
    mail(jan(6, 9), "{form}\nReply-To: CHO@Z.example", "Enquiry 3"),
    mail(jan(12, 9), "{form}\nReply-To: cho@z.example", "Enquiry 4"),
    mail(jan(16, 9), "{form}\nReply-To: eva@v.example", "Enquiry 5"),
  ]
}

test "without the option, a form is answered and its customers aren't" with scenarios {
  check_run(
    "",
    form_enquiries(),
    printed: [
      "1\t2027-01-05T09:00:00Z\tforms@shop.example\tEnquiry 1",
      "4\t2027-01-12T09:00:00Z\tforms@shop.example\tEnquiry 4",
      "5 messages: 2 answered, 3 skipped",
    ],
    logged: [
      "2 forms@shop.example already answered at 2027-01-05T09:00:00Z",
      "3 forms@shop.example already answered at 2027-01-05T09:00:00Z",
      "5 forms@shop.example after the date range",
    ],
    to: ["Web form <forms@shop.example>", "Web form <forms@shop.example>"],
  )
}

test "each customer of a form has their own interval, and the log shows the form" with scenarios {
  check_run(
    "--use-reply-to",
    form_enquiries(),
    printed: [
      "1\t2027-01-05T09:00:00Z\tcho@z.example\tEnquiry 1",
      "2\t2027-01-05T10:00:00Z\tdan@w.example\tEnquiry 2",
      "4\t2027-01-12T09:00:00Z\tcho@z.example\tEnquiry 4",
      "5 messages: 3 answered, 2 skipped",
    ],
    logged: [
      "3 forms@shop.example already answered at 2027-01-05T09:00:00Z",
      "5 forms@shop.example after the date range",
    ],
    to: ["Cho <cho@z.example>", "dan@w.example", "cho@z.example"],
  )
}

const shop_inbox: Str = embed "../examples/shop.mbox"

test "the example with a web form" with scenarios {
  check_run(
    "--use-reply-to",
    [Text(shop_inbox)],
    printed: [
      "1\t2027-01-05T09:00:00Z\tcho@z.example\tOpening hours",
      "2\t2027-01-05T10:00:00Z\tdan@w.example\tDelivery",
      "3 messages: 2 answered, 1 skipped",
    ],
    logged: ["3 forms@shop.example already answered at 2027-01-05T09:00:00Z"],
    to: ["Cho <cho@z.example>", "dan@w.example"],
    me: "me@shop.example",
  )
}

test "only the first address in the first Reply-To field is answered" with scenarios {
  lookalikes = "In-Reply-To: <earlier@y.example>\nX-Reply-To: not@y.example"
  check_run(
    "--use-reply-to",
    [
      (9, "a", "Reply-To: first@y.example, second@y.example", "Two addresses"),
      (10, "b", "Reply-To: Team: member@y.example, other@y.example;", "A group"),
      (11, "c", "reply-to:\n \"Lee, Eva\" <eva@y.example> (at home)", "Folded"),
      (12, "d", "Reply-To: upper@y.example\nReply-To: lower@y.example", "Two fields"),
      (13, "e", lookalikes, "Other fields"),
    ].map(((hour, name, fields, subject)) => {
      mail(jan(5, hour), "From: {name}@x.example\n{fields}", subject)
    }),
    printed: [
      "1\t2027-01-05T09:00:00Z\tfirst@y.example\tTwo addresses",
      "2\t2027-01-05T10:00:00Z\tmember@y.example\tA group",
      "3\t2027-01-05T11:00:00Z\teva@y.example\tFolded",
      "4\t2027-01-05T12:00:00Z\tupper@y.example\tTwo fields",
      "5\t2027-01-05T13:00:00Z\te@x.example\tOther fields",
      "5 messages: 5 answered, 0 skipped",
    ],
    logged: [],
    to: [
      "first@y.example",
      "member@y.example",
      `"Lee, Eva" <eva@y.example>`,
      "upper@y.example",
      "e@x.example",
    ],
  )
}

test "From stands in for an unusable Reply-To, and Reply-To for a missing From" with scenarios {
  check_run(
    "--use-reply-to",
    [
      mail(jan(5, 9), "From: a@x.example\nReply-To:", "Empty"),
      mail(jan(5, 10), "From: b@x.example\nReply-To: nobody", "No domain"),
      mail(jan(5, 11), "From: c@x.example\nReply-To: Broken <broken@y.example", "Unreadable"),
      mail(jan(5, 12), "From: d@x.example\nReply-To: undisclosed-recipients:;", "Empty group"),
      mail(jan(5, 13), "Reply-To: eva@y.example", "No From"),
      mail(jan(5, 14), "Reply-To: nobody", "Neither"),
    ],
    printed: [
      "1\t2027-01-05T09:00:00Z\ta@x.example\tEmpty",
      "2\t2027-01-05T10:00:00Z\tb@x.example\tNo domain",
      "3\t2027-01-05T11:00:00Z\tc@x.example\tUnreadable",
      "4\t2027-01-05T12:00:00Z\td@x.example\tEmpty group",
      "5\t2027-01-05T13:00:00Z\teva@y.example\tNo From",
      "6 messages: 5 answered, 1 skipped",
    ],
    logged: ["6 - no address to reply to"],
    to: ["a@x.example", "b@x.example", "c@x.example", "d@x.example", "eva@y.example"],
  )
}

test "a reply's text is the one for the address that it goes to" with scenarios {
  check_run(
    "--use-reply-to --inside @shop.example --outside-text \"{outside_text}\"",
    [
      mail(jan(5, 9), "From: boss@shop.example\nReply-To: assistant@shop.example", "Budget"),
      mail(jan(5, 10), "From: pat@big.example\nReply-To: buying@big.example", "Order"),
      mail(jan(5, 11), "{form}\nReply-To: cho@z.example", "Enquiry"),
      mail(jan(5, 12), "From: boss@home.example\nReply-To: boss@shop.example", "From home"),
    ],
    printed: [
      "1\t2027-01-05T09:00:00Z\tassistant@shop.example\tBudget\tinside",
      "2\t2027-01-05T10:00:00Z\tbuying@big.example\tOrder\toutside",
      "3\t2027-01-05T11:00:00Z\tcho@z.example\tEnquiry\toutside",
      "4\t2027-01-05T12:00:00Z\tboss@shop.example\tFrom home\tinside",
      "4 messages: 4 answered (2 inside, 2 outside), 0 skipped",
    ],
    logged: [],
    to: ["assistant@shop.example", "buying@big.example", "cho@z.example", "boss@shop.example"],
  )
}

test "Reply-To can't send a reply to me, a robot, a list or an excluded address" with scenarios {
  check_run(
    "--use-reply-to --address alias@shop.example --exclude @vendor.example",
    [
      mail(jan(5, 9), "From: Ann <ann@x.example>\nReply-To: Me <ALIAS@shop.example>", "Me"),
      mail(jan(5, 10), "From: bob@x.example\nReply-To: no-reply@y.example", "Robot"),
      mail(jan(5, 11), "From: cho@x.example\nReply-To: dev-request@y.example", "List"),
      mail(jan(5, 12), "{form}\nReply-To: sales@vendor.example", "Excluded"),
      mail(jan(5, 13), "Reply-To: me@example.org", "Only me"),
    ],
    printed: [
      "1\t2027-01-05T09:00:00Z\tann@x.example\tMe",
      "2\t2027-01-05T10:00:00Z\tbob@x.example\tRobot",
      "3\t2027-01-05T11:00:00Z\tcho@x.example\tList",
      "5 messages: 3 answered, 2 skipped",
    ],
    logged: [
      "4 forms@shop.example excluded sender (@vendor.example)",
      "5 - no address to reply to",
    ],
    to: ["Ann <ann@x.example>", "bob@x.example", "cho@x.example"],
  )
}

test "Reply-To doesn't make forbidden mail answerable, or use up an interval for it"
    with scenarios {
  check_run(
    "--use-reply-to",
    [
      mail(jan(5, 9), "From: me@example.org\nReply-To: cho@z.example", "Mine"),
      mail(jan(5, 10), "From: noreply@shop.example\nReply-To: cho@z.example", "Robot"),
      mail(jan(5, 11), "From: <me@example.org\nReply-To: cho@z.example", "Damaged"),
      mail(jan(5, 12), "{form}\nReply-To: cho@z.example", "Enquiry"),
      mail(jan(5, 13), "From: cho@z.example", "Direct"),
    ],
    printed: [
      "4\t2027-01-05T12:00:00Z\tcho@z.example\tEnquiry",
      "5 messages: 1 answered, 4 skipped",
    ],
    logged: [
      "1 me@example.org sent from your own address",
      "2 noreply@shop.example automatic mail (From: noreply@shop.example)",
      "3 - damaged header (From: <me@example.org)",
      "5 cho@z.example already answered at 2027-01-05T12:00:00Z",
    ],
    to: ["cho@z.example"],
  )
}

test "an excluded sender isn't answered at another address, or made to use up its interval"
    with scenarios {
  check_run(
    "--use-reply-to --exclude @vendor.example --exclude pest@y.example",
    [
      mail(jan(5, 9), "From: v@vendor.example\nReply-To: v@other.example", "Excluded From"),
      mail(jan(5, 10), "From: pest@y.example\nReply-To: sales@vendor.example", "Both"),
      mail(jan(5, 11), "From: forms@shop.example\nReply-To: pest@y.example", "Excluded Reply-To"),
      mail(jan(5, 12), "From: v@other.example", "Direct"),
    ],
    printed: [
      "4\t2027-01-05T12:00:00Z\tv@other.example\tDirect",
      "4 messages: 1 answered, 3 skipped",
    ],
    logged: [
      "1 v@vendor.example excluded sender (@vendor.example)",
      "2 pest@y.example excluded sender (@vendor.example)",
      "3 forms@shop.example excluded sender (pest@y.example)",
    ],
    to: ["v@other.example"],
  )
}

test "excluding a form excludes its enquiries, but From doesn't make anyone an insider"
    with scenarios {
  check_run(
    "--use-reply-to --inside @shop.example --outside-text \"{outside_text}\""
      + " --exclude forms@shop.example",
    [
      mail(jan(5, 9), "From: forms@shop.example\nReply-To: cho@z.example", "Excluded form"),
      mail(jan(5, 10), "From: boss@shop.example\nReply-To: boss@home.example", "From inside"),
      mail(jan(5, 11), "From: pat@big.example\nReply-To: hr@shop.example", "To inside"),
    ],
    printed: [
      "2\t2027-01-05T10:00:00Z\tboss@home.example\tFrom inside\toutside",
      "3\t2027-01-05T11:00:00Z\thr@shop.example\tTo inside\tinside",
      "3 messages: 2 answered (1 inside, 1 outside), 1 skipped",
    ],
    logged: ["1 forms@shop.example excluded sender (forms@shop.example)"],
    to: ["boss@home.example", "hr@shop.example"],
  )
}

// ## Malformed headers and options
test "a stray line doesn't get my mail, a robot's or a list's answered at its Reply-To"
    with scenarios {
  stray = "X Mailer: Foo"
  check_run(
    "--use-reply-to",
    [
      mail(jan(5, 9), "From: me@example.org\n{stray}\nReply-To: ann@home.example", "Mine"),
      mail(jan(5, 10), "From: noreply@x.example\n{stray}\nReply-To: bob@y.example", "A robot's"),
      mail(jan(5, 11), "From: dev-request@x.example\n{stray}\nReply-To: cho@z.example", "A list's"),
      mail(jan(5, 12), "{form}\nX-Mailer: Foo\nReply-To: ann@home.example", "A real enquiry"),
    ],
    printed: [
      "4\t2027-01-05T12:00:00Z\tann@home.example\tA real enquiry",
      "4 messages: 1 answered, 3 skipped",
    ],
    logged: [
      "1 - damaged header (From: me@example.org X Mailer: Foo)",
      "2 - automatic mail (From: noreply@x.example X Mailer: Foo)",
      "3 - mailing list (From: dev-request@x.example X Mailer: Foo)",
    ],
    to: ["ann@home.example"],
  )
}

test "a stray line doesn't hide a From, a Sender or a Return-Path" with scenarios {
  stray = "X Mailer: Foo"
  check_run(
    "",
    [
      mail(jan(5, 9), "From: me@example.org\nX Copy: bob@y.example", "Mine"),
      mail(jan(5, 10), "From: ann@x.example\nSender: me@example.org\n{stray}", "Sent by me"),
      mail(jan(5, 11), "From: cho@z.example\nReturn-Path: noreply@z.example\n{stray}", "A robot"),
      mail(jan(5, 12), "From: Dan <dan@w.example>\n{stray}", "Nothing is hidden"),
      mail(jan(5, 13), "From: bob@y.example", "Bob himself"),
    ],
    printed: [
      "4\t2027-01-05T12:00:00Z\tdan@w.example\tNothing is hidden",
      "5\t2027-01-05T13:00:00Z\tbob@y.example\tBob himself",
      "5 messages: 2 answered, 3 skipped",
    ],
    logged: [
      "1 bob@y.example damaged header (From: me@example.org X Copy: bob@y.example)",
      "2 ann@x.example damaged header (Sender: me@example.org X Mailer: Foo)",
      "3 cho@z.example automatic mail (Return-Path: noreply@z.example X Mailer: Foo)",
    ],
    to: ["Dan  X Mailer <dan@w.example>", "bob@y.example"],
  )
}

test "the second of two addresses with no comma between them isn't answered" with scenarios {
  check_run(
    "--use-reply-to",
    [
      mail(jan(5, 9), "From: a@x.example\nReply-To: ann@home.example Bob <bob@y.example>", "Name"),
      mail(jan(5, 10), "From: b@x.example\nReply-To: a@z.example Bcc: evil@e.example", "Group"),
      mail(jan(5, 11), "From: me@example.org Ann <ann@x.example>", "Mine first"),
      mail(jan(5, 12), "From: cho@z.example Dan <dan@w.example>\nReply-To: eva@y.example", "Two"),
      mail(
        jan(5, 13),
        "From: c@x.example\nReply-To: ann@home.example, Bob <bob@y.example>",
        "Comma",
      ),
    ],
    printed: [
      "1\t2027-01-05T09:00:00Z\ta@x.example\tName",
      "2\t2027-01-05T10:00:00Z\tb@x.example\tGroup",
      "5\t2027-01-05T13:00:00Z\tann@home.example\tComma",
      "5 messages: 3 answered, 2 skipped",
    ],
    logged: [
      "3 ann@x.example damaged header (From: me@example.org Ann <ann@x.example>)",
      "4 dan@w.example damaged header (From: cho@z.example Dan <dan@w.example>)",
    ],
    to: ["a@x.example", "b@x.example", "ann@home.example"],
  )
}

test "a display name may have an @, or end with an address" with scenarios {
  check_run(
    "--use-reply-to",
    [
      mail(jan(5, 9), "From: me@example.org <ann@x.example>", "An address"),
      mail(jan(5, 10), "From: Ann @ Acme <ann@acme.example>", "A sign"),
      mail(jan(5, 11), `From: "bob@y.example via Forms" <forms@y.example>`, "Quoted"),
      mail(
        jan(5, 12),
        "From: a@x.example\nReply-To: cho@z.example (Cho) <cho@z.example>",
        "Comment",
      ),
      mail(jan(5, 13), "From: Dan dan@w.example <dan@w.example>", "Last"),
    ],
    printed: [
      "1\t2027-01-05T09:00:00Z\tann@x.example\tAn address",
      "2\t2027-01-05T10:00:00Z\tann@acme.example\tA sign",
      "3\t2027-01-05T11:00:00Z\tforms@y.example\tQuoted",
      "4\t2027-01-05T12:00:00Z\tcho@z.example\tComment",
      "5\t2027-01-05T13:00:00Z\tdan@w.example\tLast",
      "5 messages: 5 answered, 0 skipped",
    ],
    logged: [],
    to: [
      `"me@example.org" <ann@x.example>`,
      `"Ann @ Acme" <ann@acme.example>`,
      `"bob@y.example via Forms" <forms@y.example>`,
      `"cho@z.example" <cho@z.example>`,
      `"Dan dan@w.example" <dan@w.example>`,
    ],
  )
}

test "an address with U+FFFD, or that can't be printed, isn't answered" with scenarios {
  garbled = "info@m\u{fffd}ller.example"
  check_run(
    "--use-reply-to",
    [
      mail(jan(5, 9), "From: {garbled}", "Garbled From"),
      mail(jan(5, 10), "From: {garbled}\nReply-To: ann@home.example", "With Reply-To"),
      mail(jan(5, 11), "From: a\u{10fe80}@x.example", "Unprintable From"),
      mail(jan(5, 12), "From: forms@shop.example\nReply-To: {garbled}", "Garbled Reply-To"),
      mail(jan(5, 13), "From: M\u{fffd}ller <info@x.example>", "Garbled name"),
      mail(jan(5, 14), "From: info@müller.example", "Well written"),
    ],
    printed: [
      "4\t2027-01-05T12:00:00Z\tforms@shop.example\tGarbled Reply-To",
      "5\t2027-01-05T13:00:00Z\tinfo@x.example\tGarbled name",
      "6\t2027-01-05T14:00:00Z\tinfo@müller.example\tWell written",
      "6 messages: 3 answered, 3 skipped",
    ],
    logged: [
      "1 - damaged header (From: {garbled})",
      "2 - damaged header (From: {garbled})",
      "3 - damaged header (From: a\u{fffd}@x.example)",
    ],
    to: ["forms@shop.example", "M\u{fffd}ller <info@x.example>", "info@müller.example"],
  )
}

test "two Latin-1 addresses are answered only if their charset is declared" with scenarios {
  (content_type, recipients) = each(
    ("text/plain; charset=iso-8859-1", "info@müller.example info@möller.example"),
    ("text/plain", ""),
    ("text/plain; charset=utf-8", ""),
  )
  start = "{separator}Content-Type: {content_type}\nFrom: info@m"
  end = "ller.example\n\n"
  with_tool(() => {
    write_file("in", concat([start, [0xfc], end, start, [0xf6], end]))
    expect run_command(usual).exit_code == 0
    expect saved_replies().map(reply => recipient_of(reply)).join(" ") == recipients
    expect read_file("log")?.count("damaged header") == 2 - saved_replies().size
  })
}

test "a comment inside an address doesn't join two words into a new one" with scenarios {
  check_run(
    "--use-reply-to",
    [
      mail(jan(5, 9), "From: me@example.org(Me)Ann", "From"),
      mail(jan(5, 10), "From: bob@x.example\nReply-To: Cho(at home)cho@z.example", "Reply-To"),
    ],
    printed: [
      "2\t2027-01-05T10:00:00Z\tbob@x.example\tReply-To",
      "2 messages: 1 answered, 1 skipped",
    ],
    logged: ["1 me@example.orgAnn damaged header (From: me@example.org(Me)Ann)"],
    to: ["bob@x.example"],
  )
}

type HighByte = u8 where it >= 128

// Runs the command with one more option, whose value may have any bytes but a single quote.
fn run_with(option: Str, value: [u8]) -> CommandResult {
  run_command("{usual} --inside @x.org {option} '{system.decode_file_name(value)}'")
}

test "a text, an address or a pattern that isn't UTF-8 is refused" (drawn: List<HighByte>)
    with scenarios {
  bytes = drawn.map(byte => u8(byte))
  if bytes.utf8() is not none { return }
  with_tool(() => {
    for option in ["--text", "--outside-text", "--address", "--inside", "--exclude"] {
      for value in [concat(["a", bytes, "@x.org"]), concat(["a@x", bytes, ".org"])] {
        result = run_with(option, value)
        expect result.exit_code == 2 and result.stdout == "" and result.stderr.contains(option)
        expect read_file("out") is none and read_file("log") is none
      }
    }
  })
}

// The last two are among the characters that stand for an argument's invalid bytes.
test "a text that is UTF-8 reaches the reply as it was typed" with scenarios {
  text = "Zur{each("ü", "\u{fffd}", "\u{10fe80}", "\u{10fefc}")}ck"
  (option, from) = each(("--text", "ann@x.org"), ("--outside-text", "bob@y.org"))
  with_tool(() => {
    write_file("in", hello(from))
    expect run_with(option, text).exit_code == 0
    expect body_of(saved_replies()[0]) == text
  })
}

test "a reply cites an ID as it's written, or not at all" with scenarios {
  fields = [
    `Message-ID: <"order 17"@x.example>`,
    `Message-ID: <"a>b"@x.example>`,
    "Message-ID: <a@[b(c)]>",
    "Message-ID: <a b@x.org>",
    "Message-ID: 5@x.example",
    "Message-ID: <6@x.example> (added by mx)\nReferences: <b c@x.example> <0@x.example>",
  ]
  with_tool(() => {
    var mailbox = ""
    for index, field in fields {
      mailbox.add(mail(jan(5, 10 + index), "From: {index}@x.org\n{field}", "Hi"))
    }

    write_file("in", mailbox)
    expect run_command(usual).stdout.ends_with("6 messages: 6 answered, 0 skipped\n")

    headers = saved_replies().map(reply => mime.Headers.parse(reply.bytes))
    expect headers.map(header => header.get_text("in-reply-to") else "-")
      == ["-", "-", "-", "-", "<5@x.example>", "<6@x.example>"]
    expect headers.map(header => header.get_text("references") else "-")
      == ["-", "-", "-", "-", "<5@x.example>", "<0@x.example> <6@x.example>"]
  })
}

// Changes some bytes of the example, and runs all that the command does between reading and saving.
test "a damaged mbox is refused or replayed, and never causes a panic" (changes: List<(u16, u8)>) {
  var input = copy inbox
  for (position, byte) in changes { input[Int(position) % inbox.size] = byte }
  stored = mbox.parse(input) catch _ { return }
  var mailbox = List<Message>()
  for index, message in stored { mailbox.push(messages.read(index + 1, message)) }

  first = helpers.at("2027-01-01T00:00:00Z")
  settings = replay.Settings { own_keys: [], first, last: first + 24h * 8, interval: 1s }
  outcomes = replay.run(settings, mailbox)
  from = addresses.parse("me@example.org") else panic("it's an address")
  notices = replies.Notices { inside: replies.Notice { from, text: "Away." } }
  reply_count = mbox.parse(replies.to_mbox(notices, outcomes)).size
  logged_count = report.skip_log(outcomes).lines().size - 1
  expect reply_count + logged_count == stored.size
}
