import ./fixtures { chart_of, desk_at, rows_of }

test "a pasted list has a name on each line that isn't blank" {
  expect names_in(" Ann\tLee \r\n\n\u{a0}\nSmith, Bo") == ["Ann Lee", "Smith, Bo"]
}

test "a full room gets another row" {
  var chart = chart_of(:pairs, ["- Ann"])
  enroll(edit chart, ["Bo", "Cy"])
  expect rows_of(chart) == ["Bo Ann", "Cy -"]
}

test "a room that can't get deeper gets wider, and its gaps stay" {
  var chart = chart_of(:rows, List.filled(12, "-"))
  furnishing.alter(edit chart, :toggle_desk(desk_at(0, 0)))
  enroll(edit chart, List.filled_by(12, i => "P{i}"))
  expect rows_of(chart)[..2] == ["- P11", "P0 -"] and chart.room.desks().size == 23
}

test "a newcomer isn't seated at a pillar after the teacher has tried another style" {
  var chart = chart_of(:pairs, ["A B", "C D", "E F", "- -"])
  furnishing.alter(edit chart, :toggle_desk(desk_at(3, 0)))
  first = copy chart.room
  furnishing.alter(edit chart, :restyle(:sixes, first))
  furnishing.alter(edit chart, :restyle(:pairs, first))
  enroll(edit chart, ["G"])
  expect rows_of(chart) == ["A B", "C D", "E F", "- G"]
}

test "a full room grows past a row that was taken away" {
  var chart = chart_of(:rows, ["Ann", "-"])
  furnishing.alter(edit chart, :toggle_desk(desk_at(1, 0)))
  furnishing.alter(edit chart, :deepen(-1))
  enroll(edit chart, ["Bo"])
  expect rows_of(chart) == ["Ann", "-", "Bo"]
}

test "a name can't be used twice, however it's typed" {
  var chart = chart_of(:pairs, ["Zoë Bo"])
  expect enroll(edit chart, ["Cy", "ZOË"]) fails :name_taken("ZOË")
  expect enroll(edit chart, ["Cy", "cy"]) fails :name_taken("cy")
  expect revise(edit chart, 2, " zoë ", Notes {}) fails :name_taken("zoë")
  expect revise(edit chart, 2, " ", Notes {}) fails :no_name
  revise(edit chart, 2, "BO", Notes {})
  expect rows_of(chart) == ["Zoë BO"]
}

test "a name that's pasted with a no-break space is still the same name" {
  var chart = chart_of(:pairs, ["- -"])
  expect enroll(edit chart, names_in("Ann Lee\nAnn\u{a0}Lee")) fails :name_taken("Ann Lee")
}

const spaces: List<Text> = [" ", "\t", "\u{a0}", "\u{2003}", "\u{2009}", "\u{202f}", "\u{3000}"]

// These are the soft hyphen, the spaces and joiners with no width, and the marks of direction.
const invisibles: List<Text> = [
  "\u{ad}",
  "\u{200b}",
  "\u{200d}",
  "\u{2060}",
  "\u{feff}",
  "\u{200e}",
  "\u{202a}",
  "\u{2069}",
]

fn drawn_from(pieces: [Text], choices: [u8]) -> Text {
  choices.map(choice => pieces[Int(choice) % pieces.size]).join("")
}

test "names are the same if they look the same" (around: List<u8>, within: List<u8>, space: u8) {
  blank = drawn_from(spaces + invisibles, around)
  (mark, gap) = (drawn_from(invisibles, within), drawn_from(spaces, [space]))
  lookalike = "{blank}A{mark}nn{gap}{blank}Lee{blank}"

  var chart = chart_of(:rows, ["Bo"])
  enroll(edit chart, ["Ann Lee"])
  expect enroll(edit chart, names_in(lookalike)) fails :name_taken(_)
  expect revise(edit chart, 1, lookalike, Notes {}) fails :name_taken(_)
  expect enroll(edit chart, names_in(blank)) fails :no_name
  expect revise(edit chart, 1, blank, Notes {}) fails :no_name
  expect enroll(edit chart, names_in("{lookalike}s\nAnn{mark}Lee")) succeeds
}

test "a name keeps the joiners that its script needs" {
  expect tidy("علی\u{200c}رضا") == "علی\u{200c}رضا"
}

test "the largest room takes 144 pupils" {
  var chart = chart_of(:fours, ["- -", "- -"])
  enroll(edit chart, List.filled_by(144, i => "P{i}"))
  expect enroll(edit chart, ["One more"]) fails :room_full
}
