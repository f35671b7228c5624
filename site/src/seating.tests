import test_tabs { css }
import ./driver { desk_in, desk_of, open_with, seated }
import ./rules/helpers { chart_of }

with test_tabs

test "clicking two desks swaps their pupils, and either may be empty" {
  tab = open_with(chart_of(:pairs, ["Ann Bo", "- -"]))
  tab.click(desk_of("Ann"))
  tab.click(desk_of("Bo"))
  expect seated(tab) == "Bo Ann - -"
  tab.click(desk_in(2, 1))
  tab.click(desk_in(2, 2))
  expect tab.is_visible("Click the pupil who should move to this desk.")
  tab.click(desk_of("Bo"))
  expect seated(tab) == "- Ann - Bo"
}

test "a second click on a desk, Escape or the button lets go of it" {
  tab = open_with(chart_of(:pairs, ["Ann Bo"]))
  tab.click(desk_of("Ann"))
  tab.click(desk_of("Ann"))
  tab.click(desk_of("Bo"))
  tab.press("escape")
  tab.click(desk_of("Ann"))
  tab.click("Let go")
  tab.click(desk_of("Bo"))
  expect seated(tab) == "Ann Bo" and tab.is_disabled("Undo")
}

test "a pinned pupil can't be swapped until they're unpinned" {
  tab = open_with(chart_of(:pairs, ["Ann Bo"]))
  tab.click(desk_of("Ann"))
  tab.click("Pin")
  tab.click(desk_of("Ann"))
  tab.click(desk_of("Bo"))
  tab.click(desk_of("Ann"))
  expect seated(tab) == "Ann Bo" and tab.is_visible("Ann is pinned, so nobody moved.")
  tab.click("Let go")
  tab.click(desk_of("Ann"))
  tab.press("p")
  tab.click(desk_of("Ann"))
  tab.click(desk_of("Bo"))
  expect seated(tab) == "Bo Ann"
}

test "a picked pupil's neighbors are marked, and not the pupil across the aisle" {
  tab = open_with(chart_of(:pairs, ["Ann Bo Cy Di", "Ed Flo Gus Hal"]))
  tab.click(desk_of("Bo"))
  expect tab.count(css(".neighbor")) == 2
  expect tab.count(css(".neighbor[aria-label^=Ann], .neighbor[aria-label^=Flo]")) == 2
}
