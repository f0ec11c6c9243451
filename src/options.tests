import server/scenarios { CommandResult, read_file, run_command, write_file }
import ./helpers { HighByte }
import ./main { with_tool }
import ./runs { away, body_of, jan, january, mail, outputs, saved_replies, usual }

test "wrong input is refused, and nothing is written" with scenarios {
  inside = "in {away} {january} --inside @example.com"
  (arguments, message) = each(
    ("missing {away} {january}", `"missing": no such file or folder`),
    ("notes {away} {january}", `"notes": `),
    ("in --address me@example.org --text-file missing {january}", `"missing": no such file`),
    ("in --text Away. {january}", "--address: give at least one"),
    ("in --address me --text Away. {january}", "--address has to be an address"),
    ("in --address me@example.org {january}", "give either --text or --text-file"),
    ("in {away} --text-file notes {january}", "give either --text or --text-file"),
    ("in --address me@example.org --text ' ' {january}", "vacation: the away message is empty"),
    ("in {away} --from 2027-02-30 --until 2027-03-01", "--from has to be a day"),
    ("in {away} --from 2027-01-05 --until 2027-01-04", "--from is after --until"),
    ("in {away} {january} --interval 0s", "--interval: has to be longer than zero"),
    ("in {away} {january} --exclude '*@vendor.example'", "--exclude has to be an address"),
    ("in {away} {january} --exclude @x.org --exclude x.org", "--exclude has to be an address"),
    ("in {away} {january} --inside corp.example", "--inside has to be an address"),
    ("in {away} {january} --inside @", "--inside has to be an address"),
    ("in {away} {january} --outside-text Away.", "--outside-text needs --inside"),
    ("in {away} {january} --outside-text-file notes", "--outside-text-file needs --inside"),
    (
      "{inside} --outside-text Away. --outside-text-file notes",
      "--outside-text or --outside-text-file",
    ),
    ("{inside} --outside-text ' '", "--outside-text: the away message is empty"),
    ("{inside} --outside-text-file blank", "--outside-text-file: the away message is empty"),
    ("{inside} --outside-text-file missing", `"missing": no such file`),
    ("{inside} --outside-text-file latin1", `"latin1": `),
  )
  with_tool(() => {
    write_file("notes", "This isn't an mbox.\n")
    write_file("blank", "\u{feff}\r\n")
    write_file("latin1", [u8(0xe9)])
    result = run_command("{arguments} {outputs}")
    expect result.exit_code == 2 and result.stdout == "" and result.stderr.contains(message)
    expect read_file("out") is none and read_file("log") is none
  })
}

// Runs the command with one more option, whose value may have any bytes but a single quote.
fn run_with(option: Str, value: [u8]) -> CommandResult {
  run_command("{usual} --inside @x.org {option} '{system.decode_file_name(value)}'")
}

test "a text, an address or a pattern that isn't UTF-8 is refused" (drawn: List<HighByte>)
    with scenarios {
  bytes = drawn.map(byte => u8(byte))
  if bytes.utf8() is not none { return }
  with_tool(() => {
    for option in ["--text", "--outside-text", "--address", "--inside", "--exclude"] {
      for value in [concat(["a", bytes, "@x.org"]), concat(["a@x", bytes, ".org"])] {
        result = run_with(option, value)
        expect result.exit_code == 2 and result.stdout == "" and result.stderr.contains(option)
        expect read_file("out") is none and read_file("log") is none
      }
    }
  })
}

// The last two are among the characters that stand for an argument's invalid bytes.
test "a text that is UTF-8 reaches the reply as it was typed" with scenarios {
  text = "Zur{each("ü", "\u{fffd}", "\u{10fe80}", "\u{10fefc}")}ck"
  (option, from) = each(("--text", "ann@x.org"), ("--outside-text", "bob@y.org"))
  with_tool(() => {
    write_file("in", mail(jan(5, 10), "From: {from}", "Hello"))
    expect run_with(option, text).exit_code == 0
    expect body_of(saved_replies()[0]) == text
  })
}
