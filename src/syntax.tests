test "comments and quoted strings are masked" {
  expect masked(`a (b; (c) "\)) <d>`) == "a ____________ <d>"
  expect masked(`"a (\" b"; c) \"d"`) == `_________; c) \___`
}

test "nothing is masked if one of them isn't closed" {
  value = each("(a) (b; c", `(a) "b; c`, `(a\)`)
  expect masked(value) == value
}
