import test_tabs { css, open_tab }
import ../reader { caption_in, go_to_day, set_number, shelf_in }

with test_tabs

test "matching prices are a false alarm until the weekday matches too" {
  tab = open_tab("/")
  expect tab.texts(css(".false-alarm .snapshot")) == [
    "Day 8, Monday Ayla ₺150.00 Burak ₺142.50 Cem ₺72.37",
    "Day 12, Friday Ayla ₺150.00 Burak ₺142.50 Cem ₺72.37",
  ]
  expect tab.texts(css(".true-cycle .snapshot")) == [
    "Day 13, Saturday Ayla ₺150.00 Burak ₺142.50 Cem ₺165.00",
    "Day 27, Saturday Ayla ₺150.00 Burak ₺142.50 Cem ₺165.00",
  ]
  expect caption_in(tab, "schedules")[0] == "A cycle of 14 days"

  tab.click(css(".true-cycle .snapshot:first-of-type"))
  expect shelf_in(tab, "schedules") == [
    "Ayla ₺150.00 on day 11, gave up chasing Burak’s ₺61.87",
    "Burak ₺142.50 on day 12, went 5.0% below Ayla’s ₺150.00",
    "Cem ₺165.00 went 10.0% above Ayla’s ₺150.00",
  ]
}

test "a day can be switched on, and off again" {
  tab = open_tab("/")
  monday = css("#schedules [aria-label='Cem updates on Monday']")
  go_to_day(tab, "schedules", 1)
  tab.click(monday)
  expect shelf_in(tab, "schedules")[2] == "Cem ₺99.00 went 10.0% above Ayla’s ₺90.00"
  expect tab.texts(css("#schedules .shop-2 [aria-pressed=true]")) == ["Mo", "Sa"]
  tab.click(monday)
  expect shelf_in(tab, "schedules")[2] == "Cem ₺100.00 opening price"
}

test "when everyone updates daily there can be no false alarm" {
  tab = open_tab("/")
  expect tab.count(css(".false-alarm")) == 1
  tab.click("Everyone, every day")
  expect tab.count(css(".false-alarm")) == 0
  expect caption_in(tab, "schedules")[0] == "A cycle of 6 days"
}

test "with no cycle, the page says so in place of both pairs of days" {
  tab = open_tab("/")
  set_number(tab, "schedules", "Ayla’s percentage", "+10")
  expect caption_in(tab, "schedules")
    == ["A spiral upward", "Nothing moves after day 27: Ayla is at a ceiling of ₺150.00."]
  expect tab.texts(css("#schedules .pair")) == ["No cycle turns up with these rules."]
}
