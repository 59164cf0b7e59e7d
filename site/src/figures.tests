import test_tabs { css, open_tab }
import ./helpers/readings { figure_rows }
import ./helpers/steps { search_figures }

test "the table has each of a card's figures beside what's needed" with test_tabs {
  tab = open_tab("/")
  tab.click("Figures")
  search_figures(tab, "cruise")
  expect figure_rows(tab).map(row => row[1..].join(", ")) == [
    "2, Entrance, 91.4 cm (36 in), 71 cm or more, 20.4 cm to spare",
    "2, Narrowest passage, 81.2 cm (32 in), 71 cm or more, 10.2 cm to spare",
    "2, Highest step, 2.6 cm (1 in), 4 cm or less, 1.4 cm to spare",
    "2, Lift door, 78.7 cm (31 in), 71 cm or more, 7.7 cm to spare",
    "2, Lift limit, 199 kg (440 lb), 220 kg or more, 21 kg over the limit",
  ]
  expect tab.texts(css("tbody .tone-bad")) == ["21 kg over the limit"]
}

test "printing shows every row, and then goes back to the page that was open" with test_tabs {
  tab = open_tab("/")
  tab.click("Figures")
  tab.click("Next page")
  expect tab.count(css("tbody tr")) == 21
  tab.set_printing(true)
  expect tab.count(css("tbody tr")) == 46
  tab.set_printing(false)
  expect tab.count(css("tbody tr")) == 21
}

test "the table follows the agent's units, and doesn't color an unknown as a fit" with test_tabs {
  tab = open_tab("/")
  tab.click("in · lb")
  tab.click("Figures")
  search_figures(tab, "Tile")
  expect tab.texts(css("tbody .tone-good")) == ["27 in to spare", "¼ in to spare", "7¼ in to spare"]
  expect tab.texts(css("tbody .tone-open")) == ["not measured", "not measured"]
}

test "a search for a misfit's words finds it" with test_tabs {
  tab = open_tab("/")
  tab.click("Figures")
  search_figures(tab, "over the limit")
  expect tab.texts(css("tbody .verdict")) == ["21 kg over the limit"]
}

test "every row is found by the words in any of its cells" with test_tabs {
  set_time_limit(120s)
  tab = open_tab("/")
  tab.click("Figures")

  // Printing lists the rows of every page.
  tab.set_printing(true)
  rows = figure_rows(tab)
  expect rows.size == 46
  for words in Set.of(rows.flat_map(row => row)) {
    search_figures(tab, words)
    found = figure_rows(tab)
    for row in rows.filter(it => it.has(words)) { expect found.has(row) }
  }
}
