// A save that can't be read is announced.
import test_tabs { BrowserTab, css, open_tab, wait }
import ./helpers/names { first_box }
import ./helpers/playing { entries, type_in, voyage_of }

with test_tabs

const notice = "Your saved voyages couldn't be read, so they have started afresh."

// The notice comes a moment after the page.
fn reload(tab: BrowserTab) {
  tab.reload()
  wait(1s)
}

fn reload_with(text: Str) -> BrowserTab {
  tab = open_tab("/")
  type_in(tab, first_box, "5")
  tab.store(:local, "warblers", text)
  reload(tab)
  tab
}

test "the notice outlasts writing but not a reload, and the damaged text is kept aside" {
  damaged = each("gull", "", `{"route":"gale","sheets":[[`, `{"numbers":[["harbor",-4]]}`)
  tab = reload_with(damaged)
  expect tab.is_visible(notice) and voyage_of(tab) == "Harbor 1" and tab.count(css(".entry")) == 0
  tab.press("3")
  wait(1h)
  expect tab.is_visible(notice) and tab.stored(:local, "warblers.unread") == damaged
  reload(tab)
  expect entries(tab) == ["3"] and not tab.is_visible(notice)
}

test "it's announced, and stays through other voyages and other tabs' saves until it's dismissed" {
  tab = reload_with("gull")
  expect tab.has_text(css("[aria-live=polite]"), notice)
  open_tab("/").press("3")
  tab.click("Next voyage")
  for key in ["h", "escape"] { tab.press(key) }
  expect tab.is_visible(notice)
  tab.click("Dismiss")
  tab.press("3")
  expect not tab.is_visible(notice) and entries(tab) == ["3"]
}

test "it comes after its live region, even if the player writes first" {
  tab = reload_with("gull")
  tab.reload()
  expect not tab.is_visible(notice)
  tab.press("3")
  wait(1s)
  expect tab.is_visible(notice)
}

test "there's no notice on a first visit, or in a tab that still has its voyages" {
  tab = open_tab("/")
  wait(1s)
  expect not tab.is_visible(notice)
  type_in(tab, first_box, "3")
  tab.store(:local, "warblers", "gull", is_heard: each(true, false))
  type_in(tab, "Redstarts on the cargo on Monday", "2")
  wait(1s)
  expect not tab.is_visible(notice) and tab.stored(:local, "warblers.unread") == "gull"
  reload(tab)
  expect not tab.is_visible(notice) and entries(tab) == ["3", "2"]
}

test "the notice is in the window, and covers no control" {
  set_time_limit(120s)
  tab = reload_with("gull")
  for width in [360, 390, 768, 1280] {
    tab.resize(width, 800)
    wait(1s)
    box = tab.bounding_box(css(".toasts"))
    expect box.x >= 0.0 and box.x + box.width <= F64(width)
    expect box.y >= 0.0 and box.y + box.height <= 800.0
    expect not tab.bounding_boxes(css("input, button:not(.toasts *)")).any(it => it.overlaps(box))
  }
}

test "a logbook that can't be read gives a fresh start" {
  tab = open_tab("/")
  tab.store(:local, "warblers", `{"route":"harbor","numbers":[["harbor",-4]]}`)
  tab.reload()
  expect tab.value("Voyage") == "1"
}
