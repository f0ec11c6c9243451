// Returns the value with a c for each byte of its comments, and a q for each of its quoted strings.
fn marked(value: Str, if_unclosed: Unclosed) -> Text {
  var text = ""
  for at, part in scan(value, if_unclosed).parts {
    text.push(match part {
      :plain => value[at]
      :comment => 'c'
      :quoted => 'q'
    })
  }

  text
}

test "comments and quoted strings are found" {
  if_unclosed = each(Unclosed.all)
  expect marked(`a (b; (c) "\)) <d>`, if_unclosed) == "a cccccccccccc <d>"
  expect marked(`"a (\" b"; e) \"d"`, if_unclosed) == `qqqqqqqqq; e) \qqq`
}

test "if one isn't closed, it runs to the end, or else the value has neither" {
  (value, to_end) = each(("(a) (b; d", "ccc ccccc"), (`(a) "b; d`, "ccc qqqqq"), (`(a\)`, "cccc"))
  expect not scan(value, each(Unclosed.all)).is_closed
  expect marked(value, :runs_to_end) == to_end and marked(value, :all_plain) == value
}

test "only the field's own punctuation is found, and only its comments are blanked" {
  scanned = scan(`a;(b;)"c;";d`, :runs_to_end)
  expect scanned.find_all_plain(";") == [1, 10] and scanned.find_plain(";", from: 2) == 10
  expect scanned.without_comments() == `a;    "c;";d`
}
