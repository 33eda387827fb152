import test_tabs { css, open_tab, wait }
import ../reader { show_chart }

with test_tabs

test "the staircase has a stroke for each change, and each ends on its shop's rule" {
  tab = open_tab("/")
  tab.type(css("#stairs .player input"), "2")

  // Across, ₺0 to ₺500 is 68 to 532. Up, ₺50 to ₺400 is 294 to 28.
  expect tab.texts(css("#stairs .bottom-tick")) == ["₺0", "₺100", "₺200", "₺300", "₺400", "₺500"]
  expect tab.texts(css("#stairs .price-tick")).join(" ") == "₺50 ₺100 ₺150 ₺200 ₺250 ₺300 ₺350 ₺400"
  expect tab.attribute(css("#stairs .shop-0 .earlier"), "d") == "M160.8 256 L160.8 257.5"
  expect tab.attribute(css("#stairs .shop-1 .earlier"), "d") == "M160.8 257.5 L172.6 257.5"
  expect tab.attribute(css("#stairs .shop-0 .newest"), "d") == "M172.6 257.5 L172.6 248.1"
  expect tab.attribute(css("#stairs .dot"), "cx") == "185.9"

  // Ayla answers ₺500 with ₺490, and Burak answers ₺400 with ₺460.
  expect (tab.attribute(css("#stairs .shop-0 .rule"), "d") else "").ends_with("L532 -40.4")
  expect (tab.attribute(css("#stairs .shop-1 .rule"), "d") else "").ends_with("L494.9 28")
}

test "each suggestion does what the essay says, and unfolds from the start" {
  (label, product, headline) = each(
    ("10% below, 10% above", "0.9 × 1.1 = 0.99", "A race downward"),
    ("20% below, 25% above", "0.8 × 1.25 = 1", "A standstill"),
    ("Both undercut", "0.9 × 0.9 = 0.81", "A race downward"),
    ("The original spiral", "0.98 × 1.15 = 1.127", "A spiral upward"),
  )
  tab = open_tab("/")
  tab.click(label)
  expect tab.texts(css("#stairs .product")) == [product]
  expect tab.texts(css("#stairs .verdict strong")) == [headline]
  expect tab.texts(css("#stairs .today")) == ["Day 0, Sunday"]
  wait(10s)
  expect tab.texts(css("#stairs .today")) == ["Day 12, Friday"]
}

test "the timeline marks a million lira on its stretched scale" {
  tab = open_tab("/")
  show_chart(tab, "stairs", "Day by day")
  expect tab.texts(css("#stairs .price-tick")).join(" ") == "₺10 ₺100 ₺1,000 ₺10k ₺100k ₺1M ₺10M"
  expect tab.attribute(css("#stairs .level"), "y1") == "72.3"
}
