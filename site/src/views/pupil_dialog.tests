import test_tabs { BrowserTab, css, role }
import ../driver {
  choose, open_notes, open_with, refusals, save_elsewhere, saved_chart, saved_school, start_otters,
}
import ../rules/chart { Chart }
import ../rules/fixtures { chart_of, empty_row, otters }
import ../rules/roster { enroll }

with test_tabs

test "a pupil's notes are edited from their desk, and show in the list" {
  tab = open_with(chart_of(:rows, ["Ann Bo Cy"]))
  open_notes(tab, "Bo")
  tab.type("Name", "Bob")
  tab.click("Left-handed")
  tab.type("Keep apart from", "c")
  tab.click(role(:option, "Cy"))
  tab.type("Private remark", "Has asthma.")
  tab.click("Save")
  expect tab.texts(css(".needs li"))
    == ["Bob writes left-handed and bumps Ann.", "Bob and Cy should be kept apart."]
  tab.click("Pupils")
  expect tab.texts(css("td small")) == ["Apart from Cy", "Has asthma.", "Apart from Bob"]
}

test "each field of the form sets its own note, and the rest are kept" {
  tab = open_with(chart_of(:rows, ["Ann:left:chatty:pinned"]))
  open_notes(tab, "Ann")
  tab.type("Height", "Short")
  tab.type("Hears better", "On the right")
  tab.click("Needs the front")
  tab.click("Save")
  expect saved_chart(tab) == chart_of(:rows, ["Ann:left:chatty:pinned:short:right_ear:front"])
}

test "a form that's refused or canceled changes nothing, and isn't carried to the next pupil" {
  tab = open_with(chart_of(:rows, ["Ann Bo"]))
  tab.click("Pupils")
  tab.click("Notes on Bo")
  tab.type(role(:field, "Name"), "Ann")
  tab.click(role(:checkbox, "Chatty"))
  tab.click("Save")
  expect tab.has_text(role(:dialog), "Two pupils would be called Ann.")
  tab.click("Cancel")
  expect tab.is_disabled("Undo")
  tab.click("Notes on Ann")
  expect not tab.is_checked(role(:checkbox, "Chatty"))
}

test "helpers are named in the order they joined, and are needed one way until they leave" {
  tab = open_with(chart_of(:pairs, ["- Ann Bo - - -", "- Cy - - - -", empty_row, empty_row]))
  open_notes(tab, "Ann")
  for name in ["Cy", "Bo"] { choose(tab, "Sit with one of", name) }
  tab.click("Save")
  expect tab.texts(css(".needs li")) == ["Ann needs to sit with Bo or Cy."]
  for control in ["Room", "Tables of 4", "Seating"] { tab.click(control) }
  expect tab.is_visible("Every need is met")

  tab.click("Pupils")
  expect tab.texts(css("td small")) == ["Sit with Bo or Cy"]
  for control in ["Remove Cy", "Seating"] { tab.click(control) }
  expect tab.texts(css(".needs li")) == ["Ann needs to sit with Bo."]

  open_notes(tab, "Bo")
  choose(tab, "Sit with one of", "Ann")
  tab.click("Save")
  expect tab.texts(css(".needs li")) == ["Ann needs to sit with Bo.", "Bo needs to sit with Ann."]
}

test "a Save that keeps a pupil from their helper is refused whole, unless it drops the helper" {
  chart = chart_of(:pairs, ["Ann:with2 Bo"])
  tab = open_with(chart)
  open_notes(tab, "Bo")
  tab.click("Chatty")
  choose(tab, "Keep apart from", "Ann")
  tab.click("Save")
  expect refusals(tab) == ["Bo and Ann can’t both sit together and be kept apart."]
  for control in ["Cancel", "Let go"] { tab.click(control) }
  expect saved_chart(tab) == chart and tab.is_disabled("Undo")

  open_notes(tab, "Ann")
  choose(tab, "Keep apart from", "Bo")
  tab.click("Save")
  expect refusals(tab) == ["Ann and Bo can’t both sit together and be kept apart."]
  tab.press_in("Sit with one of", "backspace")
  expect refusals(tab).is_empty()
  tab.click("Save")
  expect saved_chart(tab) == chart_of(:pairs, ["Ann Bo:1"])
}

test "a Save is refused if another tab wrote the other note, heard of or not" {
  (list, elsewhere) = each(
    ("Sit with one of", "Ann Bo:1"),
    ("Keep apart from", "Ann:with2 Bo"),
    ("Keep apart from", "Ann Bo:with1"),
  )
  tab = open_with(chart_of(:pairs, ["Ann Bo"]))
  open_notes(tab, "Bo")
  choose(tab, list, "Ann")

  var newest = saved_school(tab)
  newest.open_class().chart = chart_of(:pairs, [elsewhere])
  save_elsewhere(tab, newest, is_heard: each(true, false))
  tab.click("Save")
  expect refusals(tab) == ["Bo and Ann can’t both sit together and be kept apart."]
  expect saved_school(tab) == newest
}

test "on a phone, the largest room's form fits, and a refusal shows without scrolling" {
  row = "- - - - - - - - - -"
  rows = List.filled_by(12, i => if i == 0 { "Ann Bo {row}" } else { "- - {row}" })
  tab = open_with(chart_of(:pairs, rows.map(it => it[..])))
  tab.resize(375, 700)
  open_notes(tab, "Bo")
  tab.type("Name", "Ann")
  tab.press_in("Name", "enter")
  refusal = tab.bounding_box(css("dialog .danger"))
  expect 0.0 < refusal.y < 700.0 - refusal.height
  expect not tab.overflows_horizontally(role(:dialog))
}

fn notes_on(name: Str, chart: Chart) -> BrowserTab {
  tab = open_with(chart)
  tab.resize(1366, 768)
  open_notes(tab, name)
  tab
}

fn nobody_called(text: Str) -> Text {
  "Nobody else in this class is called “{text}”. Pick from the list, or clear the field."
}

type Leaving = by_click | by_tab | by_saving

test "a whole name that's typed and not picked is saved, as one step to undo" {
  leaving = each(Leaving.all)
  tab = notes_on("Ann", otters().chart)
  if leaving == :by_saving { tab.click("Protect their needs") }
  for (list, text) in [("Keep apart from", "Bo"), ("Sit with one of", " dev ")] {
    tab.type(list, text)
    if leaving == :by_tab { tab.press("tab") }
    if leaving == :by_click { tab.click("Name") }
  }

  if leaving != :by_saving { tab.click("Protect their needs") }
  tab.click("Save")
  expect not tab.is_visible(role(:dialog))
  expect tab.texts(css(".needs li"))
    == ["Ann needs to sit with Dev. Protected", "Ann and Bo should be kept apart. Protected"]
  tab.click("Undo")
  expect saved_chart(tab) == otters().chart and tab.is_disabled("Undo")
}

test "text that's no classmate's whole name stops the Save, unless it's blank" {
  tab = notes_on("Ann", otters().chart)
  tab.click("Chatty")
  tab.type("Keep apart from", "Boo")
  tab.press("enter")
  expect refusals(tab) == [nobody_called("Boo")]
  for text in ["De", "Ann", "Boo"] {
    tab.type("Keep apart from", text)
    expect refusals(tab).is_empty()
    tab.click("Save")
    expect refusals(tab) == [nobody_called(text)] and tab.value("Keep apart from") == text
    expect tab.is_checked("Chatty") and saved_chart(tab) == otters().chart
  }

  tab.type("Keep apart from", " ")
  tab.click("Save")
  expect saved_chart(tab) == otters(front_row: "Ann:chatty Bo Cy Dev - -").chart
}

test "one Escape leaves the form open, with the name that was typed" {
  tab = start_otters()
  open_notes(tab, "Ann")
  tab.type("Keep apart from", "Bo")
  tab.press("escape")
  expect tab.is_visible(role(:dialog)) and tab.value("Keep apart from") == "Bo"
  tab.click("Save")
  expect tab.texts(css(".needs li")) == ["Ann and Bo should be kept apart."]
}

test "a second Escape closes the form, and saves nothing" {
  tab = start_otters()
  open_notes(tab, "Ann")
  tab.type("Keep apart from", "Boo")
  for _ in 0..2 { tab.press("escape") }
  expect not tab.is_visible(role(:dialog)) and saved_chart(tab) == otters().chart
}

test "one name typed in both lists is refused, and is gone after Cancel" {
  tab = notes_on("Ann", otters().chart)
  for list in ["Sit with one of", "Keep apart from"] { tab.type(list, "Bo") }
  tab.click("Save")
  expect refusals(tab) == ["Ann and Bo can’t both sit together and be kept apart."]
  for control in ["Cancel", "Notes"] { tab.click(control) }
  expect tab.value("Keep apart from") == "" and tab.value("Sit with one of") == ""
  tab.click("Save")
  expect not tab.is_visible(role(:dialog)) and tab.is_disabled("Undo")
  expect saved_chart(tab) == otters().chart
}

test "the upper list's text is quoted first, and a name that's chosen already adds nothing" {
  chart = otters(front_row: "Ann:with4 Bo:1 Cy Dev - -").chart
  tab = notes_on("Ann", chart)
  for (list, text) in [("Sit with one of", "Deb"), ("Keep apart from", " Boo ")] {
    tab.type(list, text)
  }

  tab.click("Save")
  expect refusals(tab) == [nobody_called("Boo")]
  tab.type("Keep apart from", "bo")
  tab.press("enter")
  expect refusals(tab) == [nobody_called("Deb")]
  tab.type("Sit with one of", "Dev")
  tab.press("enter")
  expect not tab.is_visible(role(:dialog)) and tab.is_disabled("Undo")
  expect saved_chart(tab) == chart
}

fn offered(tab: BrowserTab) -> List<Text> { tab.texts(css("[role=option]")) }

test "a whole name comes first in the list, and part of one keeps the class's order" {
  tab = notes_on("Bo", otters(front_row: "Hannah Cy Ann Bo - -").chart)
  tab.type("Keep apart from", "ann")
  expect offered(tab) == ["Ann", "Hannah"]
  tab.press("enter")
  tab.click("Save")
  expect saved_chart(tab) == otters(front_row: "Hannah Cy Ann Bo:3 - -").chart

  open_notes(tab, "Cy")
  tab.type("Sit with one of", "an")
  expect offered(tab) == ["Hannah", "Ann"]
  for control in [role(:option, "Hannah"), "Save"] { tab.click(control) }
  expect not tab.is_visible(role(:dialog))
  expect saved_chart(tab) == otters(front_row: "Hannah Cy:with1 Ann Bo:3 - -").chart
}

table Roll | label: Str        | id: Str {
  apart    | "Keep apart from" | "keep-from"
  together | "Sit with one of" | "helpers"
}

test "a whole name and Enter choose that classmate and no other, even one who's chosen already" {
  set_time_limit(120s)
  (roll, is_chosen) = (each(Roll.all), each(false, true))
  var chart = otters(front_row: "Bo Hannah Zoë - - -").chart
  enroll(edit chart, ["Mary Anne", "Mary Ann", "Ann", "Zoe"])
  tab = open_with(chart)
  for (text, id) in [("ANN", 6), ("zoe", 7), ("zoë", 3), (" mary  ann", 5), ("A\u{200e}nn", 6)] {
    open_notes(tab, "Bo")
    if is_chosen { choose(tab, roll.label, chart.pupils[id - 1].name) }
    tab.type(roll.label, text)
    tab.press("enter")
    if tab.is_visible("Save") { tab.click("Save") }
    notes = saved_chart(tab).pupils[0].notes
    expect notes.keep_from + notes.helpers == [id]
    tab.click("Undo")
  }
}

type Classmate = bo | cy | dev

// What may be left in one of Ann's lists, and whose whole name that is.
table Entry | text: Str     | means: Classmate? {
  exact     | "Bo"          | :bo
  padded    | " cy "        | :cy
  invisible | "D\u{200e}EV" | :dev
  part      | "De"          | none
  stranger  | "Boo"         | none
  herself   | "Ann"         | none
  blank     | " "           | none
}

type Step = write(Roll, Entry) | pick(Roll, Classmate) | unpick(Roll, Classmate)
type Steps = List<Step> where it.size <= 6

fn Classmate.label(self) -> Text { otters().chart.pupils[Int(self) + 1].name }

test "Save keeps all that the form shows, or else stays open and says why" (
  steps: Steps,
  by_enter: Bool,
) {
  set_time_limit(240s)
  tab = notes_on("Ann", otters().chart)
  tab.type("Private remark", "Has asthma.")
  var chosen = Set<(Roll, Classmate)>(), left = [Entry.blank, :blank]
  for step in steps {
    match step {
      :write(roll, entry) => {
        tab.type(roll.label, entry.text)
        left[Int(roll)] = entry
      }
      :pick(roll, who) => if not chosen.has((roll, who)) {
        choose(tab, roll.label, who.label())
        chosen.add((roll, who))
        left[Int(roll)] = :blank
      }
      :unpick(roll, who) => if chosen.has((roll, who)) {
        tab.focus("Name")
        tab.click(css(".field:has(#{roll.id}) [aria-label='Remove: {who.label()}']"))
        _ = chosen.swap_remove((roll, who))
      }
    }
  }

  shown = Roll.all.map(roll => tab.value(roll.label))
  tab.focus("Name")
  if by_enter { tab.press("enter") } else { tab.click("Save") }

  for roll in Roll.all {
    if left[Int(roll)].means is some(who) { chosen.add((roll, who)) }
  }

  wrong = left.first_where(entry => entry != :blank and entry.means is none)
  clash = Classmate.all.first_where(who => Roll.all.all(roll => chosen.has((roll, who))))
  saved = saved_chart(tab)
  if wrong is some(entry) {
    expect refusals(tab) == [nobody_called(entry.text)]
  } else if clash is some(who) {
    expect refusals(tab) == ["Ann and {who.label()} can’t both sit together and be kept apart."]
  } else {
    notes = saved.pupils[0].notes
    expect not tab.is_visible(role(:dialog)) and notes.remark == "Has asthma."
    for (roll, ids) in [(Roll.apart, notes.keep_from), (Roll.together, notes.helpers)] {
      expect ids.sorted()
        == Classmate.all.filter(who => chosen.has((roll, who))).map(who => Int(who) + 2)
    }

    return
  }

  expect saved == otters().chart and Roll.all.map(roll => tab.value(roll.label)) == shown
  expect tab.value("Private remark") == "Has asthma."
}
