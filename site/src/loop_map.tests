import ./samples { lively_market }

test "a loop's arrows go round it, and any other shop's follows its latest change" {
  var strays = 0
  for seed in 0..200 {
    history = History(lively_market(seed))
    for day in 0..10 {
      found = loops(history, day)
      var arrows: List<Shop?> = List.filled_by(
        history.market.sellers.size,
        shop => latest_move(history, shop, day)?.change.rival,
      )
      for step in found.flat_map(circle => circle.lap) {
        if arrows[step.shop] != step.change.rival { strays += 1 }
        arrows[step.shop] = step.change.rival
      }

      for shop, rival in arrows { expect blamed_by(shop, found, history, day) == rival }
    }
  }

  // Some shop had turned to another rival since its part in the lap, which is the case to get
  // wrong.
  expect strays > 0
}
