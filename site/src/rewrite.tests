const matcher = Rule { watch: :cheapest, markup: 0 }

test "a market has up to four rewrites, and a shop has one on a day" {
  four = [
    Rewrite(0, 9, matcher),
    Rewrite(1, 9, matcher),
    Rewrite(0, 365, matcher),
    Rewrite(0, 1, matcher),
  ]
  expect are_possible(four, 2)
  expect not are_possible(four + [Rewrite(1, 10, matcher)], 2)
  expect not are_possible(four[..3] + [Rewrite(0, 9, Rule { ..matcher, markup: 5 })], 2)
}

test "a rewrite is of a shop that's there, and watches another that is" {
  expect are_possible([Rewrite(2, 9, Rule { ..matcher, watch: :shop(1) })], 3)
  expect not are_possible([Rewrite(2, 9, matcher)], 2)
  expect not are_possible([Rewrite(0, 9, Rule { ..matcher, watch: :shop(each(0, 2)) })], 2)
}
