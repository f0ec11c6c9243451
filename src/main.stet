// The `vacation` command. This is the only module that reads or writes files.
import cli
import io
import smtp
import system
import extra/mbox
import ./messages { Message }
import ./options { AwayText, Options }
import ./replay
import ./replies
import ./report

// No file that was already there is changed: a run only makes new ones, and removes only its own.
// Each one that it makes is private to its owner from the start.
claim never uses files except [files.read, io.save_new_private, io.remove]
claim before io.remove(removed, _) { io.save_new_private(path: removed) returned _ }

// The ways that a run can fail. Each one holds the message for the user.
type Failure = bad_input(Text) | write_failed(Text)

fn read_mailbox(path: Path, lookups: messages.Lookups) -> List<Message> {
  // It reads to the end, and keeps each message that the reader finds, numbered in that order.
  claim if succeeds {
    last mbox.Reader.next returned none
      and mbox.Reader.next.calls.size == result.size + 1
      and every index, message in result { message.number == index + 1 }
  }

  claim if succeeds {
    every index, message in result {
      mbox.Reader.next.calls[index].result is some(some(stored))
        and message == messages.read(index + 1, stored, lookups)
    }
  }

  claim before mbox.Reader.next(reader, _) { not reader.trusts_content_length }

  var file = io.reader(path), reader = mbox.Reader.new(), mailbox = List<Message>()
  reader.max_message_bytes = system.no_limit

  // A sender can write Content-Length, and could make the messages that follow part of their own.
  reader.trusts_content_length = false
  while reader.next(() => file.next()) is some(stored) {
    mailbox.push(messages.read(mailbox.size + 1, stored, lookups))
  }

  mailbox
}

const byte_order_mark = "\u{feff}"

fn read_text(path: Path) -> Text {
  contents = io.read_text(path) catch e { fail Failure.bad_input("{e}") }
  contents.trim_prefix(byte_order_mark)
}

fn read_notices(options: Options) -> replies.Notices {
  // The outside one comes from the outside options alone, so nothing of the inside text is in it.
  claim if succeeds {
    if options.outside_text_file is some(file) {
      any read_text(path) returned text { path == file.path() and result.outside?.text == text }
    } else {
      result.outside?.text == options.outside_text?.typed
    }
  }

  claim if succeeds { (result.outside is not none) == options.has_outside_text() }
  claim if succeeds and result.outside is some(notice) { notice.from == options.reply_address() }

  from = options.reply_address()
  inside = read_notice(from, options.text, options.text_file?.path(), error_prefix: "")
    else panic("the options have either a text or a file")
  prefix = if options.outside_text is none { "--outside-text-file: " } else { "--outside-text: " }
  outside = read_notice(from, options.outside_text, options.outside_text_file?.path(), prefix)
  replies.Notices { inside, outside }
}

// Returns none if there's neither a text nor a file.
fn read_notice(
  from: smtp.Address,
  given: read AwayText?,
  file: Path?,
  error_prefix: Str,
) -> replies.Notice? {
  text = if file is some(path) { read_text(path) } else { try given?.typed }
  if text.is_blank() {
    fail Failure.bad_input("{error_prefix}the away message is empty")
  }

  replies.Notice { from, text }
}

// Saving would refuse too, but only after a long read.
fn check_is_new(path: Path) {
  is_taken = io.exists(path) catch e { fail Failure.write_failed("{e}") }
  if is_taken { fail Failure.write_failed("{io.error(path, :exists)}") }
}

// A save can fail at its last sync, when the whole file is already there.
fn may_have_saved(path: Path, error: io.Error) -> Bool {
  if error.reason is :exists { return false }
  io.exists(path) catch _ { true }
}

// The mbox comes last, so that it's only ever there beside its log.
fn save(log_path: Path, log: Str, out_path: Path, replies_file: [u8]) {
  io.save_new_private(log_path, log)
  io.save_new_private(out_path, replies_file) catch e {
    // A log that's left alone would make the next try fail.
    if not may_have_saved(out_path, e) {
      io.remove(log_path) catch removal { Log.line("vacation: the log was left behind: {removal}") }
    }

    fail e
  }
}

fn run(options: Options) {
  // All that's saved is the log and the replies for the whole mailbox, and the log comes first.
  claim before io.save_new_private(path, contents, _) {
    any read_mailbox(source, lookups) returned mailbox {
      outcomes = replay.run(options.settings(), mailbox)
      is_log = path == options.log.path() and contents == report.skip_log(outcomes).bytes
      is_mbox = path == options.out.path()
        and io.save_new_private(path: options.log.path()) returned _
        and any read_notices(_) returned notices { contents == replies.to_mbox(notices, outcomes) }

      source == options.mailbox.path() and lookups == options.lookups() and (is_log or is_mbox)
    }
  }

  // What's printed is the summary of those same decisions.
  claim before io.write_stdout(printed) {
    any read_mailbox(_, _) returned mailbox {
      outcomes = replay.run(options.settings(), mailbox)
      printed == report.summary(outcomes, shows_sides: not options.inside.is_empty()).bytes
    }
  }

  // A run that succeeds has saved both.
  claim if succeeds {
    io.save_new_private(path: options.log.path()) returned _
      and io.save_new_private(path: options.out.path()) returned _
      and io.remove never called
  }

  check_is_new(options.out.path())
  check_is_new(options.log.path())
  notices = read_notices(options)
  mailbox = read_mailbox(options.mailbox.path(), options.lookups()) catch e {
    fail Failure.bad_input(match e {
      io.Error(error) => "{error}"
      else => "\"{options.mailbox.text()}\": {e}"
    })
  }

  outcomes = replay.run(options.settings(), mailbox)
  log = report.skip_log(outcomes)
  save(options.log.path(), log, options.out.path(), replies.to_mbox(notices, outcomes)) catch e {
    fail Failure.write_failed("{e}")
  }

  io.write_stdout(report.summary(outcomes, shows_sides: not options.inside.is_empty())) catch e {
    fail Failure.write_failed("both files were saved, but the summary is incomplete: {e}")
  }
}

// Prints the message on standard error, with any control characters escaped, and returns the code.
fn report_error(exit_code: u8, message: Str) -> u8 {
  io.report(exit_code, "vacation: {system.unquoted_line(message)}")
}

fn main() -> u8 {
  options = cli.read<Options>("vacation") catch e { return cli.report(e) }
  run(options) catch failure {
    return match failure {
      :bad_input(message) => report_error(2, message)
      :write_failed(message) => report_error(3, message)
    }
  }

  0
}
