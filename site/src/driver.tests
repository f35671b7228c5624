// The steps and questions that the page tests share. rules/fixtures.tests has their classes.
import json
import test_tabs { BrowserTab, css, open_tab, role }
import ./rules/chart { Chart }
import ./rules/fixtures { as_earlier }
import ./rules/school { Class, School }

const storage_key = "seat-shuffle"

pub const names_field = "Names, one on each line"

pub fn open_with(chart: Chart, earlier: [Chart] = []) -> BrowserTab {
  open_school(School { classes: [Class { name: "Class 4", chart, earlier: as_earlier(earlier) }] })
}

pub fn open_school(school: School) -> BrowserTab {
  tab = open_tab("/")
  save_elsewhere(tab, school)
  tab
}

// Saves as another tab would. If it isn't heard, this tab only finds out when it next looks.
pub fn save_elsewhere(tab: BrowserTab, school: School, is_heard: Bool = true) {
  save_text_elsewhere(tab, json.encode(school), is_heard: is_heard)
}

pub fn save_text_elsewhere(tab: BrowserTab, text: Str, is_heard: Bool = true) {
  tab.store(:unsent, storage_key, text, is_heard: is_heard)
}

pub fn saved_school(tab: BrowserTab) -> School {
  json.decode<School>(tab.stored(:unsent, storage_key) else panic("nothing is saved"))
}

// The present chart of the class that was open at the last save.
pub fn saved_chart(tab: BrowserTab) -> Chart { saved_school(tab).open_class().chart }

// Clicks an item in the class menu, where `open` is the name of the class that's open.
pub fn use_class_menu(tab: BrowserTab, open: Str, item: Str) {
  for control in ["Class: {open}", item] { tab.click(control) }
}

pub fn switch_class(tab: BrowserTab, from: Str, to: Str) {
  use_class_menu(tab, from, role(:menuitemradio, to))
}

// The names in the class menu, which is left open.
pub fn listed_classes(tab: BrowserTab) -> List<Text> {
  tab.click(css(".class-menu"))
  tab.texts(role(:menuitemradio))
}

// Pastes the names under Pupils, and adds them.
pub fn add_pupils(tab: BrowserTab, names: [Text]) {
  tab.click("Pupils")
  tab.paste(names_field, names.join("\n"))
  tab.click(if names.size == 1 { "Add pupil" } else { "Add {names.size} pupils" })
}

pub fn create_class(tab: BrowserTab, open: Str, name: Str) {
  use_class_menu(tab, open, "New class…")
  tab.type("Class name", name)
  tab.click("Create")
}

// Makes the Otters on a first visit, as a teacher would, and leaves Seating showing.
pub fn start_otters() -> BrowserTab {
  tab = open_tab("/")
  create_class(tab, "Sample class", "Otters")
  add_pupils(tab, ["Ann", "Bo", "Cy", "Dev"])
  tab.click("Seating")
  tab
}

pub fn desk_of(name: Str) -> Text { css(".desk-button[aria-label^='{name},']") }

pub fn desk_in(row: Int, seat: Int) -> Text {
  css(".desk-button[aria-label*='row {row}, seat {seat}']")
}

pub fn tip_on(tab: BrowserTab, name: Str) -> Text? { tab.attribute(desk_of(name), "data-tip") }

// Opens a pupil's notes from the seating plan.
pub fn open_notes(tab: BrowserTab, name: Str) {
  for control in [desk_of(name), "Notes"] { tab.click(control) }
}

// Adds a classmate to one of the lists in the notes.
pub fn choose(tab: BrowserTab, list: Str, name: Str) {
  tab.type(list, name)
  tab.click(role(:option, name))
  tab.focus("Private remark")
}

// Why the form that's open wasn't saved.
pub fn refusals(tab: BrowserTab) -> List<Text> { tab.texts(css("dialog .danger")) }

// Who is at each desk of the plan, a row at a time. A dash is an empty desk.
pub fn seated(tab: BrowserTab) -> Text {
  var names = List<Text>()
  for position in 1..=tab.count(css(".desk-button")) {
    label = tab.name_of(css(".spot:nth-of-type({position}) > .desk-button"))
    names.push(label.cut(',').0.replace("Empty desk", "-"))
  }

  names.join(" ")
}

// The names on these cards as the browser lays them out, from the top left to the bottom right.
pub fn as_drawn(tab: BrowserTab, cards: Str) -> Text {
  (names, boxes) = (tab.texts(cards), tab.bounding_boxes(cards))
  places = List.filled_by(names.size, i => (boxes[i].y.round(), boxes[i].x.round(), i))
  places.sorted().map(place => names[place.2]).join(" ")
}
