import server/scenarios
import ./helpers { stored }
import ./runs { check_run, jan, mail }

fn has_spam_mark(fields: Str) -> Bool { is_marked(mime.Headers.parse(stored(fields).bytes)) }

test "one spam field whose first word is yes is enough, whatever the others say" {
  name = each("X-Spam-Flag", "x-spam-status", "X-SPAM")
  value = each("YES", "Yes, score=9", "\n\tyes\n score=9", "yes;9", "Yes: 9", "yes.", "(no) Yes(9)")
  others = each("", "{name}: No\nX-Spam-Flag: NO\n")
  expect has_spam_mark("{others}{name}:{value}\n{others}Subject: Hi")
}

test "no other word or field marks spam" {
  value =
    each("", "NO", "No, tests=BAYES_00 yes", "(yes) no", "yesterday", "yes-man", "yes_no", "y")
  expect not has_spam_mark("{each("X-Spam-Flag", "X-Spam-Status", "X-Spam")}: {value}")
  expect not has_spam_mark("{each("X-Spam-Checked", "X-Not-Spam", "Subject", "\nX-Spam")}: yes")
}

test "spam is skipped on request, and doesn't use up its sender's interval" with scenarios {
  check_run(
    "--skip-spam",
    [
      mail(jan(5, 9), "From: ann@x.org\nX-Spam-Flag: YES", "You won"),
      mail(jan(5, 10), "From: ann@x.org\nX-Spam-Status: No, score=-1.9 tests=BAYES_00", "Lunch"),
      mail(jan(5, 11), "From: bob@x.org\nX-Spam-Status: Yes, score=9", "Pills"),
      mail(jan(5, 12), "From: cho@x.org\nX-Spam-Flag: NO\nx-spam: yes", "Loans"),
      mail(jan(5, 13), "From: dev@x.org\nX-Spam-Flag: NO", "Plans"),
    ],
    printed: [
      "2\t2027-01-05T10:00:00Z\tann@x.org\tLunch",
      "5\t2027-01-05T13:00:00Z\tdev@x.org\tPlans",
      "5 messages: 2 answered, 3 skipped",
    ],
    logged: [
      "1 ann@x.org marked as spam",
      "3 bob@x.org marked as spam",
      "4 cho@x.org marked as spam",
    ],
  )
}
