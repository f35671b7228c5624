import test_tabs { css, open_tab }
import ../driver {
  add_pupils, names_field, open_with, save_elsewhere, saved_chart, saved_school, seated,
  start_otters, tip_on,
}
import ../rules/fixtures { chart_of }

with test_tabs

test "a pasted list is seated, with more desks if it needs them" {
  tab = open_with(chart_of(:pairs, ["- -"]))
  tab.click("Pupils")
  tab.type(names_field, "Cy\n\nAnn\nBo\n")
  tab.click("Room")
  tab.click("Pupils")
  tab.click("Add 3 pupils")
  expect tab.texts(css("td strong")) == ["Ann", "Bo", "Cy"] and tab.value(names_field) == ""
  expect tab.is_visible("3 pupils")
    and tab.is_visible("The room was full, so it has 2 more desks now.")
  tab.click("Seating")
  expect seated(tab) == "Cy Ann Bo -"
}

test "a list with a mistake adds nobody, and stays to be corrected" {
  tab = open_with(chart_of(:pairs, ["Ann -"]))
  tab.click("Pupils")
  tab.click("Add pupil")
  expect tab.is_visible("Type a name first.")
  tab.type(names_field, "Bo\nann")
  tab.click("Add 2 pupils")
  expect tab.is_visible("Two pupils would be called ann. Add an initial to tell them apart.")
  expect tab.is_visible("1 pupil") and tab.value(names_field) == "Bo\nann"
}

test "a pasted list can fill the largest room, and no more" {
  set_time_limit(120s)
  (count, message, heading) = each(
    (141, "The room can’t hold that many desks.", "24 desks for 4 pupils"),
    (140, "The room was full, so it has 120 more desks now.", "144 desks for 144 pupils"),
  )
  tab = start_otters()
  add_pupils(tab, List.filled_by(count, n => "P{n}"))
  expect tab.is_visible(message)
  tab.click("Room")
  expect tab.is_visible(heading)
}

test "a search narrows the list but not its heading, and outlasts a tick" {
  tab = open_tab("/")
  tab.click("Pupils")
  tab.type("Find a pupil", "ar")
  expect tab.texts(css("td strong")) == ["Amara", "Oscar", "Tariq"] and tab.is_visible("24 pupils")
  tab.click("Tariq is chatty")
  expect tab.texts(css("td strong")) == ["Amara", "Oscar", "Tariq"]
  tab.click("Seating")
  expect tip_on(tab, "Tariq") == "Left-handed · Chatty"
  expect tip_on(tab, "Amara") == "Needs the front"
}

test "each note in the list counts on the chart" {
  tab = open_with(chart_of(:rows, ["Ann Bo Cy", "Di Ed Flo"]))
  tab.click("Pupils")
  tab.type("Height of Ed", "Short")
  tab.type("Ann hears better", "On the left")
  tab.type("Di hears better", "On the left")
  tab.type("Di hears better", "Either side")
  for box in ["Ed is left-handed", "Flo needs the front", "Bo is chatty", "Cy is chatty"] {
    tab.click(box)
  }

  tab.click("Seating")
  expect tab.texts(css(".needs li")) == [
    "Flo needs to be at the front.",
    "Ann’s weaker right ear is toward the board.",
    "Ann’s weaker right ear is toward Bo.",
    "Ed can’t see past Bo.",
    "Ed writes left-handed and bumps Di.",
    "Bo and Cy are both chatty.",
  ]
}

test "each note in the list can be cleared, and that changes nothing else" {
  all = Notes {
    height: :tall,
    is_left_handed: true,
    better_ear: :right,
    needs_front: true,
    is_chatty: true,
    keep_from: [2],
    remark: "Has asthma.",
  }

  var chart = chart_of(:rows, ["Ann:pinned Bo"])
  chart.describe(1, "Ann", all)
  tab = open_with(chart)
  tab.click("Pupils")
  steps: List<(Str, Str?, Notes)> = [
    ("Height of Ann", some("Average"), Notes { ..all, height: :average }),
    ("Ann hears better", some("Either side"), Notes { ..all, better_ear: none }),
    ("Ann is left-handed", none, Notes { ..all, is_left_handed: false }),
    ("Ann needs the front", none, Notes { ..all, needs_front: false }),
    ("Ann is chatty", none, Notes { ..all, is_chatty: false }),
  ]
  for (control, choice, notes) in steps {
    if choice is some(option) { tab.type(control, option) } else { tab.click(control) }
    expect saved_chart(tab).pupils == [Pupil { ..chart.pupils[0], notes }, chart.pupils[1]]
    tab.click("Undo")
  }
}

test "a pupil who's removed leaves an empty desk, and Undo brings them back" {
  tab = open_with(chart_of(:pairs, ["Ann Bo"]))
  tab.click("Pupils")
  tab.click("Remove Ann")
  tab.click("Seating")
  expect seated(tab) == "- Bo"
  tab.click("Undo")
  expect seated(tab) == "Ann Bo"
}

test "a double click removes only one pupil" {
  tab = open_with(chart_of(:rows, ["Ann Bo Cy"]))
  tab.click("Pupils")
  tab.double_click("Remove Ann")
  expect tab.texts(css("td strong")) == ["Bo", "Cy"]
}

test "a tick in a row that's out of date doesn't undo another tab's notes" {
  (shown, elsewhere, expected) = each(
    ("Ann Bo:1", "Ann:with2 Bo", "Ann:with2 Bo:chatty"),
    ("Ann Bo", "Ann Bo:with1", "Ann Bo:with1:chatty"),
    ("Ann Bo:with1", "Ann Bo:1", "Ann Bo:1:chatty"),
  )
  tab = open_with(chart_of(:pairs, [shown]))
  tab.click("Pupils")

  var newest = saved_school(tab)
  newest.open_class().chart = chart_of(:pairs, [elsewhere])
  save_elsewhere(tab, newest, is_heard: false)
  tab.click("Bo is chatty")
  expect saved_chart(tab) == chart_of(:pairs, [expected])
}
