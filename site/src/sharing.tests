import random
import test_tabs { css, open_tab, wait }
import ./reader { caption_in, send_to_a_friend, set_number, shelf_in }
import ./scenes

with test_tabs

test "the address is left alone until the market changes, and then survives a reload" {
  tab = open_tab("/")
  wait(1s)
  expect tab.address() == "/"

  set_number(tab, "sandbox", "Cem’s floor", "77.77")
  wait(1s)
  tab.reload()
  expect tab.texts(css("#sandbox [aria-label='Cem’s floor']")) == ["₺77.77"]
}

test "a link that's copied straight after a change opens that market for a friend" {
  tab = open_tab("/")
  tab.click("Two quarrels")
  friend = send_to_a_friend(tab)
  copied = tab.copied() else ""
  expect copied.starts_with("http") and copied.ends_with("#sandbox")
  expect shelf_in(friend, "sandbox") == shelf_in(tab, "sandbox")
  expect caption_in(friend, "sandbox")[0] == "A spiral and a race at once"
}

test "a damaged link opens the usual market, and says so" {
  tab = open_tab(
    each("/?market=1.-20.100", "/?market={link.encode(scenes.spiral)}~1.366.0.20.1.200.0.1111111")
  )
  expect tab.has_text(css(".toast"), "damaged")
  expect tab.attribute("The bazaar", "aria-pressed") == "true"
}

test "saving the address doesn't move the page or the focus" {
  tab = open_tab("/")
  number = css("#sandbox [aria-label='Cem’s floor']")
  tab.press_in(number, "up")
  before = tab.bounding_box(number)
  wait(1s)
  expect tab.address() != "/" and tab.is_focused(number)
  expect tab.bounding_box(number) == before
}

test "a market survives Back and then a reload" {
  tab = open_tab("/")
  tab.click(css("header a"))
  set_number(tab, "sandbox", "Cem’s floor", "77.77")
  wait(1s)
  tab.back()
  wait(1s)
  tab.reload()
  expect tab.texts(css("#sandbox [aria-label='Cem’s floor']")) == ["₺77.77"]
}

test "however the reader moves about, the address comes to hold the market that's shown" {
  set_time_limit(120s)
  var rng = random.new(each(0..5))
  tab = open_tab("/")
  var floor = 30_00, behind = 0, ahead = 0
  for step in 1..=25 {
    match rng.below(4) {
      0 if not tab.address().ends_with("#guess") => {
        tab.click(css("header a"))
        (behind, ahead) = (behind + 1, 0)
      }
      1 if behind > 0 => {
        tab.back()
        (behind, ahead) = (behind - 1, ahead + 1)
      }
      2 if ahead > 0 => {
        tab.forward()
        (behind, ahead) = (behind + 1, ahead - 1)
      }
      else => {
        set_number(tab, "sandbox", "Cem’s floor", "{step}")
        floor = step * 100
      }
    }

    wait(1s)
    saved = link.decode(tab.address().cut('#').0.cut('=').1 else "") else scenes.bazaar
    expect saved.sellers[scenes.cem].rule.floor == floor
  }
}
