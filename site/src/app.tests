import test_tabs { css, open_tab, wait }

with test_tabs

test "the stickers on the cover run from a hundred lira to a million" {
  stickers = open_tab("/").texts(css(".sticker"))
  expect stickers.first() == "₺100.00" and stickers.last() == "₺1,122,217.07"
}

test "the essay fits a small phone" {
  tab = open_tab("/")
  tab.resize(340, 700)
  tab.click("Two quarrels")
  expect not tab.overflows_horizontally(css("html"))
}

test "a reader who presses things at random can't break it" {
  set_time_limit(300s)
  open_tab("/").run_random_steps(150)
}

test "the link under the title leads to the first chapter" {
  tab = open_tab("/")
  tab.click(css("header a"))
  wait(1s)
  expect tab.bounding_box(css("#guess")).y.abs() < 50.0
}
