import test_tabs { BrowserTab, css, open_tab }
import ./page_helpers { tab_to }

with test_tabs

fn is_in_sight(tab: BrowserTab, selector: Str) -> Bool {
  (frame, part) = (tab.bounding_box(css("dialog")), tab.bounding_box(css("dialog {selector}")))
  frame.y <= part.y and part.y + part.height <= frame.y + frame.height
}

test "on a small phone, the help opens at its title and can be read to its end" {
  set_time_limit(120s)
  tab = open_tab("/")
  for (width, height) in [(375, 667), (390, 664), (667, 375)] {
    tab.resize(width, height)
    tab.click("How to play")
    expect is_in_sight(tab, "h2") and is_in_sight(tab, "h2 + p")
    tab.scroll_by(css("dialog"), 0, 2000)
    expect is_in_sight(tab, "button")
    tab_to(tab, "Back to the shop")
    tab.press("escape")
    expect tab.count(css("dialog")) == 0 and tab.is_focused("How to play")
  }
}
