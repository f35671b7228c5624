import test_tabs { css }
import ../driver { open_with, seated }
import ../rules/helpers { chart_of }

with test_tabs

test "an aisle or a new style changes who's a neighbor" {
  tab = open_with(chart_of(:rows, ["Ann Bo:chatty Cy:chatty Di"]))
  for (button, verdict) in [
    ("Aisle after seat 2", "Every need is met"),
    ("Aisle after seat 2", "1 broken need"),
    ("Tables of 4", "Every need is met"),
  ] {
    tab.click("Room")
    tab.click(button)
    tab.click("Seating")
    expect tab.texts(css(".needs h2")) == [verdict]
  }
}

test "the room's figures follow its size and its gaps" {
  tab = open_with(chart_of(:fours, ["Ann Bo", "- -"]))
  tab.click("Room")
  tab.click("Tables across: more")
  tab.click("Take away row 1, seat 1")
  expect tab.is_visible("7 desks for 2 pupils") and tab.texts(css("output")) == ["2", "1"]
  expect tab.is_disabled("Rows of tables: fewer")
  tab.click("Put back row 1, seat 1")
  tab.click("Tables across: fewer")
  tab.click("Seating")
  expect seated(tab) == "- Bo Ann -"
}

test "a desk that's needed stays, and the page says why" {
  tab = open_with(chart_of(:rows, ["Ann:pinned Bo"]))
  tab.click("Room")
  tab.click("Desks across: fewer")
  expect tab.is_visible("There wouldn’t be a desk for everyone. Add some elsewhere first.")
  tab.click("Rows: more")
  tab.click("Take away row 1, seat 1")
  expect tab.is_visible("Ann is pinned to a desk that would go. Unpin them first.")
  expect tab.is_visible("4 desks for 2 pupils")
}
