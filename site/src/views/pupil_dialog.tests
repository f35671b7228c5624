import test_tabs { css, role }
import ../driver { desk_of, open_with, saved_school, seated }
import ../rules/helpers { chart_of }

with test_tabs

test "a pupil's notes are edited from their desk, and show in the list" {
  tab = open_with(chart_of(:rows, ["Ann Bo Cy"]))
  tab.click(desk_of("Bo"))
  tab.click("Notes")
  tab.type("Name", "Bob")
  tab.click("Left-handed")
  tab.type("Keep apart from", "c")
  tab.click(role(:option, "Cy"))
  tab.type("Private remark", "Has asthma.")
  tab.click("Save")
  expect tab.texts(css(".needs li"))
    == ["Bob writes left-handed and bumps Ann.", "Bob and Cy should be kept apart."]
  tab.click("Pupils")
  expect tab.texts(css("td small")) == ["Apart from Cy", "Has asthma.", "Apart from Bob"]
}

test "each field of the form sets its own note, and the rest are kept" {
  tab = open_with(chart_of(:rows, ["Ann:left:chatty:pinned"]))
  tab.click(desk_of("Ann"))
  tab.click("Notes")
  tab.type("Height", "Short")
  tab.type("Hears better", "On the right")
  tab.click("Needs the front")
  tab.click("Save")
  expect saved_school(tab).open_class().chart
    == chart_of(:rows, ["Ann:left:chatty:pinned:short:right_ear:front"])
}

test "a form that's refused or canceled changes nothing, and isn't carried to the next pupil" {
  tab = open_with(chart_of(:rows, ["Ann Bo"]))
  tab.click("Pupils")
  tab.click("Notes on Bo")
  tab.type(role(:field, "Name"), "Ann")
  tab.click(role(:checkbox, "Chatty"))
  tab.click("Save")
  expect tab.has_text(role(:dialog), "Two pupils would be called Ann.")
  tab.click("Cancel")
  expect tab.is_disabled("Undo")
  tab.click("Notes on Ann")
  expect not tab.is_checked(role(:checkbox, "Chatty"))
}
