import test_tabs { open_tab, role }
import ./driver { desk_of, open_school, saved_school }
import ./rules/helpers { chart_of }

with test_tabs

fn two_classes() -> School {
  wrens = Class { name: "Wrens", chart: chart_of(:pairs, ["Di Ed"]) }
  otters = Class { name: "Otters", chart: chart_of(:rows, ["Ann:pinned Bo:pinned Cy:pinned"]) }
  School { classes: [wrens, otters], open: 1 }
}

test "half-typed notes outlast another tab's change" {
  (tab, other) = (open_school(two_classes()), open_tab("/"))
  for control in [desk_of("Ann"), "Notes"] { tab.click(control) }
  tab.type("Private remark", "Has asthma.")
  for control in [desk_of("Bo"), "Unpin"] { other.click(control) }
  expect tab.value("Private remark") == "Has asthma."
}

test "the next chart is started for this tab's class, though another tab opens its own" {
  (tab, other) = (open_school(two_classes()), open_tab("/"))
  tab.click("Start the next chart")
  other.click("Class: Otters")
  other.click(role(:menuitemradio, "Wrens"))
  tab.click("Remember and shuffle")
  expect saved_school(tab).classes.map(class => class.earlier.size) == [0, 1]
  expect other.is_visible("Class: Wrens")
}
