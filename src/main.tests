// These tests run the real main on a simulated machine.
import extra/mbox
import server/scenarios { CommandResult, read_file, read_file_bytes, run_command, write_file }

const inbox: [u8] = embed "../examples/inbox.mbox"

const away = "--address me@example.org --text Away."
const january = "--from 2027-01-04 --until 2027-01-15"
const outputs = "--out out --log log"
const usual = "in {away} {january} {outputs}"

// Runs a test's commands on a machine that starts with the example mailbox.
fn with_tool(scene: fn()) {
  scenarios.run(main, autostart: false, files: [("in", inbox)], scene)
}

fn saved_replies() -> List<mbox.Message> {
  mbox.parse(read_file_bytes("out") else panic("no mbox was saved")) catch e { panic("{e}") }
}

test "the example" with scenarios {
  with_tool(() => {
    stdout = """
      3\t2027-01-04T10:00:00Z\tann@example.com\tLunch?
      8\t2027-01-11T10:00:00Z\tann@example.com\tNext week, then
      8 messages: 2 answered, 6 skipped

      """
    expect run_command(usual) == CommandResult { stdout }
    expect read_file("log") == """
      message\treceived\tsender\treason\tsubject
      1\t2027-01-01T09:00:00Z\tann@example.com\tbefore the date range\tHappy new year
      4\t2027-01-04T11:30:00Z\tbob@example.net\tmailing list (List-Id: <dev.example.net>)\t[dev] Release plan
      5\t2027-01-05T06:00:00Z\toffers@shop.example\tbulk mail (Precedence: bulk)\tWinter sale
      6\t2027-01-05T07:15:00Z\tcho@example.com\tautomatic mail (Auto-Submitted: auto-replied)\tOut of office
      2\t2027-01-06T08:00:00Z\tAnn@Example.com\talready answered at 2027-01-04T10:00:00Z\tRe: Lunch?
      7\t2027-01-07T12:00:00Z\tme@example.org\tsent from your own address\tNote to self

      """
    expect saved_replies().map(reply => messages.read(1, reply).earlier_ids)
      == [["2@example.com"], ["8@example.com"]]
  })
}

test "the options choose who is answered" with scenarios {
  (options, answered_count) = each(
    ("{january} --interval 1d", 3),
    ("{january} --interval 7d1s", 1),
    ("{january} --address ANN@example.com", 0),
    ("--from 2027-01-04 --until 2027-01-04", 1),
    ("--from 2027-01-04 --until 2027-01-04T10:59:59+01:00", 0),
    ("--from 2027-01-04T05:00:00-05:00 --until 2027-01-05", 1),
    ("--from 2027-01-04T05:00:01-05:00 --until 2027-01-05", 0),
  )
  with_tool(() => {
    expect run_command("in {away} {options} {outputs}").exit_code == 0
    expect saved_replies().size == answered_count
  })
}

test "the away message can come from a file" with scenarios {
  with_tool(() => {
    write_file("text", "Away.\r\nBack soon.\r\n")
    command = "in --address me@example.org --text-file text {january} {outputs}"
    expect run_command(command).exit_code == 0
    expect saved_replies()[0].bytes.ends_with("\n\nAway.\nBack soon.\n")
  })
}

test "an empty mailbox gets an empty mbox" with scenarios {
  with_tool(() => {
    write_file("in", "")
    expect run_command(usual) == CommandResult { stdout: "0 messages: 0 answered, 0 skipped\n" }
    expect read_file("out") == ""
  })
}

test "wrong input is refused, and nothing is written" with scenarios {
  (arguments, message) = each(
    ("missing {away} {january}", `"missing": no such file or folder`),
    ("notes {away} {january}", `"notes": `),
    ("in --text Away. {january}", "--address: give at least one"),
    ("in --address me --text Away. {january}", "--address has to be an address"),
    ("in --address me@example.org {january}", "give either --text or --text-file"),
    ("in {away} --text-file notes {january}", "give either --text or --text-file"),
    ("in --address me@example.org --text ' ' {january}", "the away message is empty"),
    ("in {away} --from 2027-02-30 --until 2027-03-01", "--from has to be a day"),
    ("in {away} --from 2027-01-05 --until 2027-01-04", "--from is after --until"),
    ("in {away} {january} --interval 0s", "--interval: has to be longer than zero"),
  )
  with_tool(() => {
    write_file("notes", "This isn't an mbox.\n")
    result = run_command("{arguments} {outputs}")
    expect result.exit_code == 2 and result.stdout == "" and result.stderr.contains(message)
    expect read_file("out") is none and read_file("log") is none
  })
}

test "no file is replaced, and a failed run leaves none behind" with scenarios {
  paths = each(
    "--out in --log log",
    "--out out --log in",
    "--out log --log ./log",
    "--out no/out --log log",
  )
  with_tool(() => {
    expect run_command("in {away} {january} {paths}").exit_code == 3
    expect read_file_bytes("in") is some(kept) and kept == inbox
    expect read_file("out") is none and read_file("log") is none
  })
}
