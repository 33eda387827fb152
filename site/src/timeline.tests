import test_tabs { BrowserTab, css, open_tab }
import ./link
import ./reader { caption_in }
import ./samples { two_percent_cure }
import ./scenes

with test_tabs

const pale_lines = css("#sandbox [role=switch]")

// The first spiral, in which Burak has a ceiling of ₺150 from day 60, and then these rewrites.
fn capped_and(more: Str) -> BrowserTab {
  open_tab("/?market={link.encode(scenes.spiral)}~1.60.0.150.1.15000.0.1111111{more}")
}

fn ends_of(tab: BrowserTab, line: Str) -> Text {
  ["x1", "x2"].map(name => tab.attribute(css("#sandbox {line}"), name) else "none").join(" ")
}

test "a limit is drawn only over the days when it holds" {
  // Days 0 to 212 run from 68 to 532. From day 90 Burak has a floor, and no ceiling.
  tab = capped_and("~1.90.0.150.12000.999999999.0.1111111")
  expect tab.attribute(css("#sandbox .player input"), "max") == "212"
  expect tab.texts(css("#sandbox .shop-1 .note")) == ["floor", "ceiling"]
  expect ends_of(tab, ".shop-1 .level:first-of-type") == "265 532"
  expect ends_of(tab, ".shop-1 .level:last-of-type") == "199.3 265"
  expect tab.count(css("#sandbox .shop-0 .level")) == 0
}

test "a limit that a rewrite keeps is one line, and the days run a week past the last rewrite" {
  // Days 0 to 232 run from 68 to 532.
  tab = capped_and("~1.225.0.150.1.15000.0.1111111")
  expect tab.texts(css("#sandbox .today")) == ["Day 232, Monday"]
  expect ends_of(tab, ".shop-1 .level") == "188 532"
}

test "each rewrite is marked in its shop's color, even two on one day" {
  // Days 0 to 75 run from 68 to 532.
  tab = capped_and("~0.60.1.-20.1.999999999.0.1111111")
  expect tab.attribute(css("#sandbox .flag.shop-1 path"), "d") == "M439.2 28 l13 6 l-13 6 Z"
  expect tab.attribute(css("#sandbox .flag.shop-0 path"), "d") == "M439.2 41 l13 6 l-13 6 Z"
  expect ends_of(tab, ".flag.shop-0 line") == "439.2 439.2"
}

test "pale lines show the prices without rewrites, until they're switched off" {
  tab = open_tab("/?market={two_percent_cure}")
  expect caption_in(tab, "sandbox")[2..] == ["Without rewrites: a spiral upward."]
  expect tab.is_checked(pale_lines) and tab.count(css("#sandbox .unrewritten")) == 2

  // The axis makes room for them. It ends at ₺10M, which Burak would have reached on day 97.
  expect tab.texts(css("#sandbox .price-tick")).last() == "₺10M"
  expect (tab.attribute(css("#sandbox .unrewritten.shop-1"), "d") else "").ends_with(
    "H109.1 V28 H532"
  )

  tab.click(pale_lines)
  expect tab.count(css("#sandbox .unrewritten")) == 0
  expect tab.texts(css("#sandbox .price-tick")).last() == "₺1M"
  expect caption_in(tab, "sandbox")[2..] == ["Without rewrites: a spiral upward."]
}

test "a market with no rewrites has no flag, no pale lines and no switch" {
  tab = open_tab("/")
  expect tab.count(css("#sandbox :is(.flag, .unrewritten, [role=switch])")) == 0
}
