// Helpers for the page tests.
import json
import test_tabs { BrowserTab, css, open_tab, role }
import ./rules/chart { Chart }
import ./rules/fixtures { as_earlier }
import ./rules/school { Class, School }

pub fn open_with(chart: Chart, earlier: [Chart] = []) -> BrowserTab {
  open_school(School { classes: [Class { name: "Class 4", chart, earlier: as_earlier(earlier) }] })
}

pub fn open_school(school: School) -> BrowserTab {
  tab = open_tab("/")
  tab.store(:unsent, "seat-shuffle", json.encode(school))
  tab
}

pub fn saved_school(tab: BrowserTab) -> School {
  json.decode<School>(tab.stored(:unsent, "seat-shuffle") else panic("nothing is saved"))
}

pub fn desk_of(name: Str) -> Text { css(".desk-button[aria-label^='{name},']") }

pub fn desk_in(row: Int, seat: Int) -> Text {
  css(".desk-button[aria-label*='row {row}, seat {seat}']")
}

// Opens a pupil's notes from the seating plan.
pub fn open_notes(tab: BrowserTab, name: Str) {
  for control in [desk_of(name), "Notes"] { tab.click(control) }
}

// Adds a classmate to one of the lists in the notes.
pub fn choose(tab: BrowserTab, list: Str, name: Str) {
  tab.type(list, name)
  tab.click(role(:option, name))
  tab.focus("Private remark")
}

// Who is at each desk of the plan, a row at a time. A dash is an empty desk.
pub fn seated(tab: BrowserTab) -> Text {
  var names = List<Text>()
  for position in 1..=tab.count(css(".desk-button")) {
    label = tab.name_of(css(".spot:nth-of-type({position}) > .desk-button"))
    names.push(label.cut(',').0.replace("Empty desk", "-"))
  }

  names.join(" ")
}

// The names on these cards as the browser lays them out, from the top left to the bottom right.
pub fn as_drawn(tab: BrowserTab, cards: Str) -> Text {
  (names, boxes) = (tab.texts(cards), tab.bounding_boxes(cards))
  places = List.filled_by(names.size, i => (boxes[i].y.round(), boxes[i].x.round(), i))
  places.sorted().map(place => names[place.2]).join(" ")
}
