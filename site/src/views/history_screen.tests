import test_tabs { css }
import ../driver { as_drawn, open_with }
import ../rules/helpers { chart_of, desk_at }

with test_tabs

test "the table says who sat with whom, and a forgotten chart stops counting" {
  first = chart_of(:pairs, ["Ann Bo Cy -"])
  tab = open_with(first, [first, first.swapped(desk_at(0, 1), desk_at(0, 2)), first])
  tab.click("History")
  expect tab.texts(css(".history h3")) == ["Chart 3", "Chart 2", "Chart 1"]
  expect tab.texts(css(".partner-list")) == ["Bo ×2, Cy", "Ann ×2", "Ann"]
  expect tab.texts(css(".met")) == ["2 of 2", "1 of 2", "1 of 2"]
  tab.click("Forget Chart 2")
  expect tab.texts(css(".partner-list")) == ["Bo ×2", "Ann ×2", "Nobody yet"]
}

test "a remembered chart is listed by its name, without those who have left" {
  tab = open_with(chart_of(:pairs, ["Ann Bo"]))
  tab.click("History")
  expect tab.is_visible("No earlier charts yet")
  tab.click("Seating")
  tab.click("Start the next chart")
  tab.type("Remember the present chart as", "Autumn")
  tab.press("enter")
  tab.click("Pupils")
  tab.click("Remove Ann")
  tab.click("History")
  expect tab.texts(css(".history h3")) == ["Autumn"] and tab.texts(css(".history .name")) == ["Bo"]
}

test "a double click forgets only one chart" {
  chart = chart_of(:pairs, ["Ann Bo"])
  tab = open_with(chart, [chart, chart])
  tab.click("History")
  tab.double_click("Forget Chart 2")
  expect tab.texts(css(".history h3")) == ["Chart 1"]
}

test "an earlier chart is drawn as it was, with its date" {
  chart = chart_of(:pairs, ["Ann Bo", "Cy Di"])
  tab = open_with(chart, [chart.swapped(desk_at(0, 0), desk_at(1, 1))])
  tab.click("History")
  expect as_drawn(tab, css(".history .spot")) == "Di Bo Cy Ann"
  expect tab.is_visible("Until Sep 1, 2026")
}
