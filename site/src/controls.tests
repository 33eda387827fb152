import test_tabs { css, open_tab, wait }
import ./reader {
  add_rewrite, go_to_day, link_in, rewrite_days, roundings, set_number, shelf_in, to_90_label,
  to_kurus_label,
}
import ./samples { two_percent_cure }

with test_tabs

test "rounding to 90 leaves Ayla's opening price alone, and Cem sees what she really asks" {
  tab = open_tab("/")
  expect roundings(tab) == [to_kurus_label, to_kurus_label, to_kurus_label]
  tab.type("How Ayla rounds", to_90_label)
  go_to_day(tab, "sandbox", 0)
  expect shelf_in(tab, "sandbox")[0] == "Ayla ₺100.00 opening price"
  go_to_day(tab, "sandbox", 1)
  expect shelf_in(tab, "sandbox") == [
    "Ayla ₺96.90 went 3.0% below Burak’s ₺100.00, then rounded",
    "Burak ₺100.00 opening price",
    "Cem ₺92.06 went 5.0% below Ayla’s ₺96.90",
  ]
  go_to_day(tab, "sandbox", 2)
  expect shelf_in(tab, "sandbox")[0].starts_with("Ayla ₺88.90 ")

  tab.click(css("#sandbox button", text: "Ledger"))
  expect tab.texts(css("dialog tbody tr > :last-child"))[..2]
    == ["went 3.0% below Burak’s ₺100.00, then rounded", "went 5.0% below Ayla’s ₺96.90"]

  tab.click("Close")
  tab.type("How Ayla rounds", to_kurus_label)
  expect tab.attribute("The bazaar", "aria-pressed") == "true"
}

test "a rewrite starts as the rule then in force, and each part can then change alone" {
  tab = open_tab("/?market={two_percent_cure}")
  go_to_day(tab, "sandbox", 70)
  tab.click("Rewrite Burak’s rule on day 70")
  set_number(tab, "sandbox", "Burak’s percentage from day 60", "3")
  set_number(tab, "sandbox", "Burak’s floor", "4")
  set_number(tab, "sandbox", "Burak’s floor from day 70", "5")
  set_number(tab, "sandbox", "Burak’s ceiling from day 70", "6")
  tab.type("Whom Burak watches from day 70", "the dearest rival")
  tab.type("What Burak does at the floor from day 70", "jumps to the ceiling")
  tab.click("Burak updates on Tuesday from day 70")
  shops = "1.-20.10000.1.999999999.0.1111111_0.150.10000.400.999999999.0.1111111"
  later = "1.70.high.20.500.600.1.1011111"
  expect link_in(tab) == "/?market={shops}~1.60.0.30.1.999999999.0.1111111~{later}#sandbox"

  tab.click("Remove this rewrite, Burak’s on day 60")
  expect link_in(tab) == "/?market={shops}~{later}#sandbox"
  expect tab.is_focused(css("#rewrite-shop-1"))
}

test "a shop has one rewrite on a day, and a market has four" {
  tab = open_tab("/")
  add_rewrite(tab, 1, 100)
  go_to_day(tab, "sandbox", 100)
  tab.click("Rewrite Burak’s rule on day 100")
  expect tab.has_text(css(".toast"), "Burak already has a rewrite on day 100.")
  tab.click("Rewrite Ayla’s rule on day 100")
  expect rewrite_days(tab) == ["day 100", "day 100"]

  go_to_day(tab, "sandbox", 99)
  tab.click("Rewrite Burak’s rule on day 99")
  wait(1m)
  tab.click(css("#sandbox [aria-valuetext='day 99']"))
  tab.type(css("#sandbox .entry"), "100")
  tab.press("enter")
  expect tab.has_text(css(".toast"), "Burak already has a rewrite on day 100.")
  expect rewrite_days(tab) == ["day 100", "day 100", "day 99"]

  // An arrow key steps over the day that's taken.
  tab.press("right")
  expect rewrite_days(tab) == ["day 100", "day 100", "day 101"]
  tab.press("left")
  expect rewrite_days(tab) == ["day 100", "day 100", "day 99"]

  tab.click("Rewrite Cem’s rule on day 99")
  for shop in 0..3 { expect tab.is_disabled(css("#rewrite-shop-{shop}")) }
}

test "a rewrite is added on the nearest day in range, and can't leave it" {
  tab = open_tab("/?market={two_percent_cure}")
  tab.click("Rewrite Burak’s rule on day 365")
  go_to_day(tab, "sandbox", 0)
  tab.click("Rewrite Ayla’s rule on day 1")
  set_number(tab, "sandbox", "The day of Ayla’s rewrite", each("0", "366", "2.5"))
  expect tab.has_text(css(".toast"), "It can be from day 1 to day 365")
  tab.press("left")
  tab.press_in(css("#sandbox [aria-valuetext='day 365']"), "shift+right")
  expect rewrite_days(tab) == ["day 1", "day 60", "day 365"]
}
