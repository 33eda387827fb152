import test_tabs { css, open_tab }
import ./link
import ./samples { lively_market }
import ./verdict { final_loops, verdict_on }

test "a loop's arrows go round it, and any other shop's follows its latest change" {
  var strays = 0
  for seed in 0..200 {
    history = History(lively_market(seed))
    for day in 0..10 {
      found = loops(history, day)
      var arrows: List<Shop?> = List.filled_by(
        history.market.sellers.size,
        shop => latest_move(history, shop, day)?.change.rival,
      )
      for step in found.flat_map(circle => circle.lap) {
        if arrows[step.shop] != step.change.rival { strays += 1 }
        arrows[step.shop] = step.change.rival
      }

      for shop, rival in arrows { expect blamed_by(shop, found, history, day) == rival }
    }
  }

  // Some shop had turned to another rival since its part in the lap, which is the case to get
  // wrong.
  expect strays > 0
}

test "the map names a loop that accounts for the headline" with test_tabs {
  set_time_limit(120s)

  // The page is opened once for each verdict and each mix of loops that are left on the last day.
  var met = Set<Text>()
  for seed in 0..3000 {
    history = History(lively_market(seed))
    outcome = verdict_on(history)
    if outcome is :standstill | :undecided { continue }

    left = final_loops(history).map(it => it.direction(history.market).name).sorted().join(" ")
    if not met.add("{if outcome is :cycle(_) { "cycle" } else { outcome.headline() }} {left}") {
      continue
    }

    tab = open_tab("/?market={link.encode(history.market)}")
    tab.click(css("#sandbox [role=tab]", text: "The loop"))
    products = tab.texts(css("#sandbox .product")).filter_map(it => it.cut_last(' ').1?.to_float())
    expect not products.is_empty()
    if outcome is :spiral | :split { expect products.any(it => it > 1.0) }
    if outcome is :race | :split { expect products.any(it => it < 1.0) }
    tab.close()
  }

  expect met.size > 20 and met.has("cycle ")
}
