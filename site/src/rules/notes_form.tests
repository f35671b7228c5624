import ./fixtures { chart_of }

test "a typed name is matched against the class as another tab has left it" {
  opened = copy chart_of(:rows, ["Ann:2 Bo Cy"]).pupils[0]
  var chart = chart_of(:rows, ["Ann Bo Cyrus"])
  expect save_form(edit chart, opened, "Ann", opened.notes, Unpicked {
    helpers: "Cy",
  }) fails Mistake.nobody_called("Cy")

  save_form(edit chart, opened, "Ann", opened.notes, Unpicked { keep_from: "Bo", helpers: "Cyrus" })
  expect chart == chart_of(:rows, ["Ann:with3 Bo:1 Cyrus"])
}
