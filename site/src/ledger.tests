import test_tabs { css, open_tab, wait }
import ./reader { set_number }
import ./samples { keener_cem }

with test_tabs

test "the ledger lists every change, and the rival behind each" {
  tab = open_tab("/")
  tab.click(css("#limits button", text: "Ledger"))
  expect tab.is_visible("14 price changes in 14 days")
  expect tab.count(css("dialog tbody tr")) == 14
  expect tab.texts(css("dialog tbody tr:nth-child(13) > *")) == [
    "Day 7, Sunday",
    "Ayla",
    "₺41.13",
    "₺40.00",
    "Burak",
    "hit the floor chasing Burak’s ₺39.07",
  ]

  tab.click("Close")
  expect tab.count(css("dialog")) == 0
}

test "the ledger goes on through a cycle's later laps, to the last day shown" {
  tab = open_tab("/")
  tab.type(css("#limits select"), "jumps to the ceiling")
  tab.click(css("#limits button", text: "Ledger"))

  // Both shops move every day, and the repeat is found on day 16.
  expect tab.is_visible("68 price changes in 34 days")
}

test "the ledger says so when nothing has happened" {
  tab = open_tab("/")
  set_number(tab, "stairs", "Ayla’s percentage", "0")
  set_number(tab, "stairs", "Burak’s percentage", "0")
  tab.click(css("#stairs button", text: "Ledger"))
  expect tab.has_text(css("dialog"), "Nobody has changed a price.")
}

test "sorting by a price goes by its amount, and not by its spelling" {
  tab = open_tab("/")
  tab.click(css("#limits button", text: "Ledger"))
  tab.click(css("dialog th button", text: "From"))
  prices = tab.texts(css("dialog tbody tr > :nth-child(3)"))
  expect prices.size == 14
  expect prices[..2] == ["₺39.07", "₺41.13"] and prices[11..] == ["₺90.00", "₺100.00", "₺100.00"]
}

const search = css("dialog input[type=search]")

test "a search for a weekday finds its changes" {
  tab = open_tab("/")
  tab.click(css("#limits button", text: "Ledger"))
  tab.type(search, "Sunday")
  wait(1s)
  expect tab.texts(css("dialog tbody tr > :first-child")) == ["Day 7, Sunday", "Day 7, Sunday"]
}

test "a row is found by what any of its cells says" {
  tab = open_tab("/")
  tab.click(css("#limits button", text: "Ledger"))
  place = each(1, 8, 13, 14)
  row = tab.texts(css("dialog tbody tr"))[place - 1]
  for cell in tab.texts(css("dialog tbody tr:nth-child({place}) > *")) {
    tab.type(search, cell)
    wait(1s)
    expect tab.texts(css("dialog tbody tr")).has(row)
  }
}

test "each row has the percentage that its change was made with" {
  tab = open_tab("/?market={keener_cem}")
  tab.click(css("#sandbox button", text: "Ledger"))
  for (day, how) in [
    ("Day 61,", "went 5.0% below Ayla’s ₺70.41"),
    ("Day 64,", "went 10.0% below Ayla’s ₺64.88"),
  ] {
    tab.type(search, day)
    wait(1s)
    expect tab.texts(css("dialog tbody tr > :last-child")).has(how)
  }
}
