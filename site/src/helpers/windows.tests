// Windows of different sizes, and what can be seen in them.
import test_tabs { BrowserTab, css, open_blank_tab }

pub data Screen { width: Int, height: Int, is_touch: Bool = false }

pub fn open_on(screen: Screen, browser: Str = "tab") -> BrowserTab {
  tab = open_blank_tab(browser: browser)
  if screen.is_touch { tab.add_touch_screen() }
  tab.resize(screen.width, screen.height)
  tab.visit("/")
  tab.set_frame_rate(4)
  tab
}

// Something matches the target, and all that does is between the window's top and its bottom.
pub fn is_in_window(tab: BrowserTab, target: Str, height: Int) -> Bool {
  boxes = tab.bounding_boxes(target)
  not boxes.is_empty()
    and boxes.all(box => box.y >= -0.5 and box.y + box.height <= F64(height) + 0.5)
}

pub fn is_clear_of(tab: BrowserTab, target: Str, cover: Str) -> Bool {
  covers = tab.bounding_boxes(cover)
  tab.bounding_boxes(target).all(box => not covers.any(it => it.overlaps(box)))
}

// It's in the window, and none of it is under the keypad or the slate's bar.
pub fn is_seen_whole(tab: BrowserTab, target: Str, height: Int) -> Bool {
  is_in_window(tab, target, height) and is_clear_of(tab, target, css(".desk"))
}
