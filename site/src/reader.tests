// What the page tests do again and again. A chapter is named by its id.
import test_tabs { BrowserTab, css, open_blank_tab }

pub fn set_number(tab: BrowserTab, chapter: Str, label: Str, typed: Str) {
  tab.click(css("#{chapter} [aria-label='{label}']"))
  tab.type(css("#{chapter} .entry"), typed)
  tab.press("enter")
}

pub fn go_to_day(tab: BrowserTab, chapter: Str, day: Int) {
  tab.type(css("#{chapter} .player input"), "{day}")
}

pub fn verdict_in(tab: BrowserTab, chapter: Str) -> Text {
  tab.texts(css("#{chapter} .verdict > *")).join(". ")
}

pub fn shelf_in(tab: BrowserTab, chapter: Str) -> List<Text> {
  tab.texts(css("#{chapter} .shelf li"))
}

pub fn open_phone() -> BrowserTab {
  tab = open_blank_tab()
  tab.add_touch_screen()
  tab.resize(375, 700)
  tab.visit("/")
  tab
}

// Swipes up or down from a point of the target, drifting to one side as a thumb does, and expects a
// scroll.
pub fn scroll_from(tab: BrowserTab, target: Str, x: F64, y: F64, wobble: F64, distance: F64) {
  tab.finger_down(target, x, y)
  top = tab.bounding_box(target).y
  tab.finger_move(target, x + wobble, y)
  tab.finger_move(target, x + 3.0 * wobble, y + distance)
  tab.finger_up()
  expect tab.bounding_box(target).y != top
}
