// There's room to work on the slate and to use Fill, on a laptop and on a phone.
import test_tabs { BrowserTab, css, open_tab, wait }
import ./helpers/playing { add, add_second_sum, feet, start_long_sum, subtract, type_in }
import ./helpers/windows { is_clear_of, is_in_window }

with test_tabs

const height = 800

fn open_at(width: Int) -> BrowserTab {
  tab = open_tab("/")
  tab.resize(width, height)
  tab
}

fn remark(number: Int) -> Text { css(".remarks li:nth-child({number}) button") }

test "at 1280 by 800, each comparison and both feet can be read with all the grids in view" {
  set_time_limit(120s)
  tab = open_at(1280)
  start_long_sum(tab)
  tab.click("Second sum")
  subtract(tab, "More birds in the rigging than on the cargo on Tuesday")
  for label in ["Hint", each("By day", "By species")] { tab.click(label) }
  wait(1s)
  expect tab.count(css(".remark")) == 13 and feet(tab).size == 2
  for number in 1..=13 {
    tab.click(remark(number))
    for target in [remark(number), css(".grid"), css(".feet b")] {
      expect is_in_window(tab, target, height)
    }

    expect is_clear_of(tab, remark(number), css(".desk"))
    expect is_clear_of(tab, css(".grid"), css(".desk"))
  }

  tab.click(css("[data-side=second] .foot"))
  expect is_in_window(tab, css(".grid"), height)
    and not tab.overflows_horizontally(css("html, .panel"))
}

test "at 390 wide, the chosen sum's foot stays in view while tallies are picked" {
  set_time_limit(120s)
  tab = open_at(390)
  start_long_sum(tab)
  totals: List<Text> = ["Yellow warblers aboard on Monday", "Birds on the crane over all days"]
  for target in totals + [remark(1), remark(13), remark(1)] {
    tab.focus(target)
    tab.press("enter")
    for shown in [target, css(".feet .chosen b"), "Add", "Subtract"] {
      expect is_in_window(tab, shown, height)
    }

    expect is_clear_of(tab, target, css(".desk")) and not tab.overflows_horizontally(css("html"))
  }

  for label in ["Second sum", "Subtract"] { tab.click(label) }
  expect feet(tab).size == 1 and feet(tab)[0].ends_with("is at most −1")
}

const offer = css(".slate-bar .offer button")
const warning = "Something you've entered can't be right."

test "at 390 wide, the offer is in view with the foot and Tuesday's grid, and Fill enters it too" {
  set_time_limit(120s)
  tab = open_at(390)
  tab.click("Gale")
  add(tab, "Ceruleans aboard on Tuesday")
  (box, tuesday) = ("Ceruleans on the cargo on Tuesday", css(".grid:nth-of-type(2)"))
  expect feet(tab) == ["a is 3"] and tab.texts(css(".slate-bar .offer > *")) == [box, "Enter 3"]
  for shown in [css(".feet .chosen b"), offer, tuesday] { expect is_in_window(tab, shown, height) }
  expect is_clear_of(tab, tuesday, css(".desk")) and not tab.overflows_horizontally(css("html"))
  tab.click(each("Fill", offer))
  expect tab.texts(css("[aria-label='{box}'] .entry")) == ["3"] and tab.count(css(".entry")) == 1
  expect tab.count(offer) == 0 and is_in_window(tab, tuesday, height)
}

test "at 390 wide, an offer or the warning stays in view with a long foot, clear of what's picked" {
  set_time_limit(120s)
  tab = open_at(390)
  start_long_sum(tab)
  add_second_sum(tab)
  tab.click("First sum")
  is_wrong = each(false, true)
  if is_wrong { type_in(tab, "Ceruleans on the cargo on Tuesday", "5") }
  finding = if is_wrong { css(".slate-bar p", text: warning) } else { offer }
  totals: List<Text> = ["Yellow warblers aboard on Monday", "Birds on the crane over all days"]
  for target in totals + [remark(1), remark(13), remark(1)] {
    tab.focus(target)
    tab.press("enter")
    for shown in [target, css(".feet .chosen b"), finding] {
      expect is_in_window(tab, shown, height)
    }

    expect is_clear_of(tab, target, css(".desk")) and not tab.overflows_horizontally(css("html"))
  }

  // Nor do the keys leave the focus under the bar, at either edge of the window.
  for (start, key, presses) in [(totals[0], "down", 4), (remark(13), "shift+tab", 12)] {
    tab.focus(start)
    for _ in 0..presses {
      tab.press(key)
      expect is_clear_of(tab, css(":focus"), css(".desk"))
    }
  }
}

test "a small letter is clear of the notes and a hint's capital, at any width and in any grouping" {
  set_time_limit(120s)
  tab = open_at(1280)
  start_long_sum(tab)
  tab.click("Notes")
  (hinted, last) = ("Ceruleans on the cargo on Tuesday", "Blackpolls on the crane on Wednesday")
  digits = each("012345", "0123456789")
  for name in [hinted, last] { type_in(tab, name, digits) }
  tab.press("h")
  expect tab.texts(css("[aria-label='{hinted}'] :is(.letter, .small-letter)")).size == 2
  for width in [360, 390, 768, 1280] {
    tab.resize(width, height)
    for _ in 0..3 {
      tab.press("g")
      wait(1s)
      expect is_clear_of(tab, css(".notes i, .spot .letter"), css(".small-letter"))
      expect is_clear_of(tab, css(".notes i"), css(".spot .letter"))
    }
  }
}

test "Fill and its message are in view at any width, and take no room from the grids" {
  set_time_limit(120s)
  tab = open_at(each(360, 390, 640, 1024, 1280))
  tab.click("Gale")
  wait(1s)
  desk = tab.bounding_box(css(".desk"))
  for message in ["Filled 1 box.", "Nothing to fill."] {
    tab.click("Fill")
    expect is_in_window(tab, "Fill", height)
      and is_in_window(tab, css(".filled", text: message), height)
    expect tab.bounding_box(css(".desk")) == desk
    expect not tab.overflows_horizontally(css("html, .keypad, .filled"))
  }
}
