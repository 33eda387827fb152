// What the page tests do again and again. A chapter is named by its id.
import test_tabs { BrowserTab, css, open_blank_tab, open_tab, wait }
import ./market { Market }
import ./samples { linked }
import ./wording { name_of }

pub fn set_number(tab: BrowserTab, chapter: Str, label: Str, typed: Str) {
  tab.click(css("#{chapter} [aria-label='{label}']"))
  tab.type(css("#{chapter} .entry"), typed)
  tab.press("enter")
}

pub fn go_to_day(tab: BrowserTab, chapter: Str, day: Int) {
  tab.type(css("#{chapter} .player input"), "{day}")
}

pub fn show_chart(tab: BrowserTab, chapter: Str, label: Str) {
  tab.click(css("#{chapter} [role=tab]", text: label))
}

pub fn show_map(tab: BrowserTab, chapter: Str) { show_chart(tab, chapter, "The loop") }

// The headline, the words beneath it, and any line about the market without its rewrites.
pub fn caption_in(tab: BrowserTab, chapter: Str) -> List<Text> {
  tab.texts(css("#{chapter} .verdict > *"))
}

pub fn shelf_in(tab: BrowserTab, chapter: Str) -> List<Text> {
  tab.texts(css("#{chapter} .shelf li"))
}

// Adds a shop's first rewrite in the last chapter, and moves it to that day.
pub fn add_rewrite(tab: BrowserTab, shop: Int, day: Int) {
  tab.click(css("#rewrite-shop-{shop}"))
  set_number(tab, "sandbox", "The day of {name_of(shop)}’s rewrite", "{day}")
}

pub fn rewrite_days(tab: BrowserTab) -> List<Text> {
  tab.texts(css("#sandbox .rewrite .nameplate .scrubber"))
}

pub const to_kurus_label = "Rounds to the kuruş"
pub const to_90_label = "Ends in 90 kuruş"

// What each rule's choice shows, from the top of the last chapter down.
pub fn roundings(tab: BrowserTab) -> List<Text> {
  tab.texts(css("#sandbox select[aria-label*=' rounds'] option:checked"))
}

// The address follows the last chapter's market after a short pause.
pub fn link_in(tab: BrowserTab) -> Text {
  wait(400ms)
  tab.address()
}

pub fn market_in(tab: BrowserTab) -> Market { linked(link_in(tab).cut('#').0.cut('=').1 else "") }

// Copies the last chapter's link, and opens it in another browser.
pub fn send_to_a_friend(tab: BrowserTab) -> BrowserTab {
  tab.click("Copy a link")
  open_tab("/?{(tab.copied() else "").cut('?').1 else ""}", browser: "friend")
}

// It's the size of a phone, unless another is given.
pub fn open_touch_screen(address: Str, width: Int = 375, height: Int = 700) -> BrowserTab {
  tab = open_blank_tab()
  tab.add_touch_screen()
  tab.resize(width, height)
  tab.visit(address)
  tab
}

// Swipes up or down from a point of the target, drifting to one side as a thumb does, and expects a
// scroll.
pub fn scroll_from(tab: BrowserTab, target: Str, x: F64, y: F64, wobble: F64, distance: F64) {
  tab.finger_down(target, x, y)
  top = tab.bounding_box(target).y
  tab.finger_move(target, x + wobble, y)
  tab.finger_move(target, x + 3.0 * wobble, y + distance)
  tab.finger_up()
  expect tab.bounding_box(target).y != top
}
