// Reads a puzzle off the page, by the grids' headings and the remarks' words, as a player has to.
import test_tabs { BrowserTab, css, open_tab }
import ./helpers/playing { go_to_voyage }
import ./rules/english { comparison_in, group_named }
import ./rules/tally { Tally, Total }
import ./rules/voyage { Route, Voyage }

with test_tabs

fn tallies_shown(tab: BrowserTab) -> List<Tally> {
  var tallies = tab.texts(css(".remark .words")).map(sentence => comparison_in(sentence))
  for g, caption in tab.texts(css(".grid caption")) {
    grid = ".grid:nth-of-type({g + 1})"
    columns = tab.texts(css("{grid} thead th"))
    for r, row in tab.texts(css("{grid} tbody th")) {
      for c, column in columns {
        spot = "{grid} tbody tr:nth-child({r + 1}) td:nth-of-type({c + 1})"
        figure = tab.texts(css("{spot} .tallied .figure")).first() else continue
        birds = Total.of(figure.to_int() else -1) else panic("it's no total")
        tallies.push(:total(group_named("{caption} {row} {column}"), birds))
      }
    }
  }

  tallies
}

// The page makes its puzzle in JavaScript, so this also sees that it's the one that tests get.
test "each route shows every tally of its puzzles and no other, in each grouping" {
  set_time_limit(120s)
  route = each(Route.harbor, Route.coast, Route.open_sea, Route.gale)
  number = each(1, 2, 999)
  tallies = Voyage { route, number }.puzzle().tallies

  tab = open_tab("/")
  go_to_voyage(tab, route.label, "{number}")
  for grouping in ["By species", "By perch", "By day"] {
    tab.click(grouping)
    shown = tallies_shown(tab)
    expect shown.size == tallies.size and Set.of(shown) == Set.of(tallies)
  }
}
