// What a tab has saved, and how to leave it behind another.
import test_tabs { BrowserTab, open_tab }

pub fn save_of(tab: BrowserTab) -> Text {
  tab.stored(:local, "warblers") else panic("nothing was saved")
}

// Has another tab do some work on the same save, and keeps the news from this one. Returns the
// other tab. That's in a browser of its own, so it doesn't hear what this one does next either.
pub fn work_unheard(tab: BrowserTab, work: fn(BrowserTab)) -> ignorable BrowserTab {
  other = open_tab("/", browser: "other")
  other.store(:local, "warblers", tab.stored(:local, "warblers"))
  work(other)
  tab.store(:local, "warblers", save_of(other), is_heard: false)
  other
}
