// Whole runs with the options that choose whom to answer, and with which text.
import extra/mbox
import server/scenarios { read_file_bytes, run_command, write_file }
import ./main { with_tool }
import ./runs { away, check_run, jan, january, mail, outputs, outside_text, saved_replies }

test "an excluded address or domain isn't answered" with scenarios {
  check_run(
    "--exclude ann@x.org --exclude @Vendor.example",
    [
      mail(jan(5, 9), "From: Ann <ANN@X.org>", "One"),
      mail(jan(5, 10), "From: ann+news@x.org", "Two"),
      mail(jan(5, 11), "From: sales@mail.vendor.example", "Three"),
      mail(jan(5, 12), "From: kim@myvendor.example", "Four"),
      mail(jan(5, 13), `From: "ann@x.org" <bob@x.org>`, "Five"),
    ],
    printed: [
      "2\t2027-01-05T10:00:00Z\tann+news@x.org\tTwo",
      "4\t2027-01-05T12:00:00Z\tkim@myvendor.example\tFour",
      "5\t2027-01-05T13:00:00Z\tbob@x.org\tFive",
      "5 messages: 3 answered, 2 skipped",
    ],
    logged: [
      "1 ANN@X.org excluded sender (ann@x.org)",
      "3 sales@mail.vendor.example excluded sender (@Vendor.example)",
    ],
  )
}

test "without --use-reply-to, only the first address in From can be excluded" with scenarios {
  check_run(
    "--exclude ann@x.org",
    [
      mail(jan(5, 9), "From: bob@x.org, ann@x.org\nSender: ann@x.org\nReply-To: ann@x.org", "One"),
      mail(jan(5, 10), "From: ann@x.org, cho@x.org\nReply-To: cho@x.org", "Two"),
    ],
    printed: ["1\t2027-01-05T09:00:00Z\tbob@x.org\tOne", "2 messages: 1 answered, 1 skipped"],
    logged: ["2 ann@x.org excluded sender (ann@x.org)"],
  )
}

test "outsiders are skipped if they have no text" with scenarios {
  check_run(
    "--inside @müller.example",
    [
      mail(jan(5, 9), "From: pat@big.example", "Order"),
      mail(jan(5, 10), "From: uwe@xn--mller-kva.example", "Termin"),
      mail(jan(5, 11), "From: pat@big.example", "Order again"),
    ],
    printed: [
      "2\t2027-01-05T10:00:00Z\tuwe@xn--mller-kva.example\tTermin\tinside",
      "3 messages: 1 answered (1 inside, 0 outside), 2 skipped",
    ],
    logged: ["1 pat@big.example outside sender", "3 pat@big.example outside sender"],
  )
}

test "insiders get the text, and everyone else the outside text" with scenarios {
  check_run(
    "--inside @corp.example --inside mum@home.example --outside-text \"{outside_text}\"",
    [
      mail(jan(5, 9), "From: Boss <Boss@CORP.example>", "Budget"),
      mail(jan(5, 10), "From: eva@eu.corp.example", "Figures"),
      mail(jan(5, 11), "From: sam@notcorp.example", "Offer"),
      mail(jan(5, 12), "From: it@corp.example.evil.org", "Password"),
      mail(jan(5, 13), `From: "boss@corp.example" <ceo@evil.org>`, "Gift cards"),
      mail(jan(5, 14), "From: mum@home.example", "Dinner"),
      mail(jan(5, 15), "From: dad@home.example", "Car"),
      mail(
        jan(5, 16),
        "From: pat@big.example\nTo: me@example.org\nSender: boss@corp.example",
        "Order",
      ),
    ],
    printed: [
      "1\t2027-01-05T09:00:00Z\tBoss@CORP.example\tBudget\tinside",
      "2\t2027-01-05T10:00:00Z\teva@eu.corp.example\tFigures\tinside",
      "3\t2027-01-05T11:00:00Z\tsam@notcorp.example\tOffer\toutside",
      "4\t2027-01-05T12:00:00Z\tit@corp.example.evil.org\tPassword\toutside",
      "5\t2027-01-05T13:00:00Z\tceo@evil.org\tGift cards\toutside",
      "6\t2027-01-05T14:00:00Z\tmum@home.example\tDinner\tinside",
      "7\t2027-01-05T15:00:00Z\tdad@home.example\tCar\toutside",
      "8\t2027-01-05T16:00:00Z\tpat@big.example\tOrder\toutside",
      "8 messages: 8 answered (3 inside, 5 outside), 0 skipped",
    ],
    logged: [],
  )
}

test "the choices combine, and the log gives the first reason that applies" with scenarios {
  check_run(
    "--inside @corp.example --inside @vendor.example --outside-text-file outside.txt"
      + " --exclude @vendor.example --exclude sales@vendor.example --only-to-me --skip-spam"
      + " --interval 2d",
    [
      mail(
        jan(5, 9),
        "From: boss@corp.example\nTo: me@example.org\nList-Id: <team.corp.example>",
        "News",
      ),
      mail(jan(5, 10), "From: me@example.org\nTo: me@example.org", "Note to self"),
      mail(jan(5, 11), "From: sales@vendor.example\nTo: other@x.org\nX-Spam-Flag: YES", "Deal"),
      mail(jan(5, 12), "From: sales@vendor.example\nTo: other@x.org", "Call?"),
      mail(jan(5, 13), "From: pat@big.example\nTo: other@x.org", "To all"),
      mail(jan(5, 14), "From: pat@big.example\nTo: me@example.org", "Order"),
      mail(jan(6, 9), "From: boss@corp.example\nTo: me@example.org", "Budget"),
      mail(jan(7, 13), "From: pat@big.example\nTo: me@example.org", "Any news?"),
      mail(jan(7, 14), "From: pat@big.example\nTo: me@example.org", "Still waiting"),
    ],
    printed: [
      "6\t2027-01-05T14:00:00Z\tpat@big.example\tOrder\toutside",
      "7\t2027-01-06T09:00:00Z\tboss@corp.example\tBudget\tinside",
      "9\t2027-01-07T14:00:00Z\tpat@big.example\tStill waiting\toutside",
      "9 messages: 3 answered (1 inside, 2 outside), 6 skipped",
    ],
    logged: [
      "1 boss@corp.example mailing list (List-Id: <team.corp.example>)",
      "2 me@example.org sent from your own address",
      "3 sales@vendor.example marked as spam",
      "4 sales@vendor.example excluded sender (@vendor.example)",
      "5 pat@big.example not addressed to you",
      "8 pat@big.example already answered at 2027-01-05T14:00:00Z",
    ],
  )
}

const work_inbox: Str = embed "../examples/work.mbox"

test "the example with both texts" with scenarios {
  check_run(
    "--inside @corp.example --outside-text \"{outside_text}\" --exclude @vendor.example"
      + " --only-to-me --skip-spam",
    [Text(work_inbox)],
    printed: [
      "2\t2027-01-05T14:00:00Z\tpat@big.example\tOrder\toutside",
      "3\t2027-01-06T09:00:00Z\thr@corp.example\tYour contract\tinside",
      "5 messages: 2 answered (1 inside, 1 outside), 3 skipped",
    ],
    logged: [
      "1 hr@corp.example not addressed to you",
      "4 sales@vendor.example excluded sender (@vendor.example)",
      "5 prize@lucky.example marked as spam",
    ],
    me: "me@corp.example",
  )
}

// A Message-ID that was a hash of the inside text would let an outsider test guesses at it.
test "an outsider's reply is the same whatever the inside text says" (text: Text) with scenarios {
  with_tool(() => {
    insider = mail(jan(5, 9), "From: boss@corp.example", "One")
    write_file("in", insider + mail(jan(5, 10), "From: pat@x.org", "Two"))
    expect run_command("in {away} {january} --out plain --log plain.log").exit_code == 0
    plain = mbox.parse(read_file_bytes("plain") else [])

    write_file("text", "Call {text}")
    texts = "--text-file text --inside @corp.example --outside-text Away."
    expect run_command("in --address me@example.org {texts} {january} {outputs}").exit_code == 0
    expect saved_replies()[0] != plain[0] and saved_replies()[1..] == plain[1..]
  })
}
