// What the page tests do again and again. A chapter is named by its id.
import test_tabs { BrowserTab, css }

pub fn set_number(tab: BrowserTab, chapter: Str, label: Str, typed: Str) {
  tab.click(css("#{chapter} [aria-label='{label}']"))
  tab.type(css("#{chapter} .entry"), typed)
  tab.press("enter")
}

pub fn go_to_day(tab: BrowserTab, chapter: Str, day: Int) {
  tab.type(css("#{chapter} .player input"), "{day}")
}

pub fn verdict_in(tab: BrowserTab, chapter: Str) -> Text {
  tab.texts(css("#{chapter} .verdict > *")).join(". ")
}

pub fn shelf_in(tab: BrowserTab, chapter: Str) -> List<Text> {
  tab.texts(css("#{chapter} .shelf li"))
}
