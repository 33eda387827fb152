import test_tabs { css, open_tab, wait }
import ../reader { open_touch_screen, scroll_from }

with test_tabs

test "the answer stays hidden until the guess is locked in" {
  tab = open_tab("/")
  expect tab.texts(css("#guess .tag.shop-1"))
    == ["Burak ₺100.00", "Burak ₺112.70", "Burak ₺127.02", "Burak ₺143.15", "Burak ?"]
  expect not tab.screen().contains("3,611.83")

  tab.type(css("#guess-slider"), "26")
  expect tab.texts(css(".guessed")) == ["₺200.00"]
  tab.click("Lock in my guess")
  expect tab.is_disabled(css("#guess-slider")) and tab.is_disabled("Lock in my guess")

  wait(3s)
  expect tab.is_visible("Burak is asking ₺3,611.83")
  expect tab.has_text(css("#guess .verdict"), "That’s 18.1 times your guess.")

  // The axis runs from ₺0 at 294 to ₺4,000 at 28.
  expect tab.attribute(css("#guess .level"), "y1") == "280.7"
  expect tab.attribute(css("#guess .shop-1 .dot"), "cy") == "53.8"
}

test "the slider's ends are the ones on its scale" {
  tab = open_tab("/")
  tab.type(css("#guess-slider"), "0")
  expect tab.texts(css(".guessed")) == ["₺10.00"]
  tab.type(css("#guess-slider"), "80")
  expect tab.texts(css(".guessed")) == ["₺100,000.00"]
}

expect remark_on(3600_00) == "You saw it coming."
expect remark_on(10_000_00) == "You guessed 2.8 times that, but you were only early."

test "a touch that scrolls the page leaves the guess alone" {
  tab = open_touch_screen("/")
  scroll_from(tab, css("#guess-slider"), 200, 10, each(0.0, 9.0), -150)
  expect tab.texts(css(".guessed")) == ["₺100.00"]
}
