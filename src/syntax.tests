test "comments and quoted strings are masked" {
  expect masked(`a (b; (c) "\)) <d>`) is some(first) and first == "a ____________ <d>"
  expect masked(`"a (\" b"; c) \"d"`) is some(second) and second == `_________; c) \___`
}

test "nothing is masked if one of them isn't closed" {
  expect masked(each("(a) (b; c", `(a) "b; c`, `(a\)`)) is none
}
