import ./fixtures { chart_of, desk_at, empty_row, random_chart, sparse_chart, with_support }
import ./recount { count_protected, recount }
import ./room { Style }

fn found(chart: Chart) -> List<Text> {
  problems(chart).map(it => "{it.need.name} {it.pupil.name} {it.other?.name else "-"}")
}

test "a class with no notes has no problems" {
  expect found(chart_of(:rows, ["Ann Bo", "Cy Di"])) == []
  expect found(chart_of(:rows, ["- -"])) == []
}

test "the front is the first row of desks, or of tables" {
  rows = ["Ann:front -", "Bo:front -", "Cy:front -", "- -"]
  expect found(chart_of(:pairs, rows)) == ["front Bo -", "front Cy -"]
  expect found(chart_of(:fours, rows)) == ["front Cy -"]
}

test "if the first row is taken away, the next one is the front" {
  var chart = chart_of(:rows, ["-", "Ann:front", "Bo:front"])
  chart.refurnish(Room { ..chart.room, gaps: [desk_at(0, 0)] })
  expect found(chart) == ["front Bo -"]
}

test "the far end of a table of 6 isn't the front" {
  chart = chart_of(:sixes, ["Ann:front -", "- Bo:front", "Cy:front Di:front"])
  expect found(chart) == ["front Cy -", "front Di -"]
}

test "the far end is the front once a row before it is taken away across the whole room" {
  (ann, bo) = ("Ann:front - - - - -", "Bo:front - - - - -")
  var chart = chart_of(:sixes, [empty_row, empty_row, ann, bo, empty_row, empty_row])
  row = each(0, 1)
  gaps = chart.room.desks().filter(desk => desk.row == row)
  chart.refurnish(Room { ..chart.room, gaps: gaps[..5] })
  expect found(chart) == ["front Ann -", "front Bo -"]
  chart.refurnish(Room { ..chart.room, gaps })
  expect found(chart) == ["front Bo -"]
}

test "the teacher mustn't be on a pupil's weaker side" {
  expect found(chart_of(:rows, ["Ann:right_ear Bo:right_ear Cy:right_ear"]))
    == ["hearing Cy -", "partner_side Cy Bo"]
  expect found(chart_of(:rows, ["Ann:left_ear Bo:left_ear Cy:left_ear"]))
    == ["hearing Ann -", "partner_side Ann Bo"]
  expect found(chart_of(:fours, ["Ann:right_ear Bo:right_ear", "- -"])) == ["hearing Ann -"]
}

test "a pupil's only partner mustn't be on their weaker side" {
  expect found(chart_of(:pairs, ["Bo Ann:right_ear - - - -"])) == ["partner_side Ann Bo"]
  expect found(chart_of(:pairs, ["Ann:right_ear Bo - - - -"])) == []
  expect found(chart_of(:pairs, ["Ann:left_ear Bo:right_ear"]))
    == ["partner_side Ann Bo", "partner_side Bo Ann"]
}

test "a partner at the better ear makes up for it, unless they're across an aisle" {
  for (rows, expected) in [
    (["Bo Ann:right_ear Cy - - -", empty_row], ""),
    (["Bo Ann:right_ear - - - -", "- - - - - Cy"], "partner_side Ann Bo"),
    (["Bo Ann:right_ear - - - -", "- Cy Di - - -"], "partner_side Ann Bo"),
    (["- Bo Ann:right_ear Cy - -", empty_row], "partner_side Ann Bo"),
    (["- - Bo Ann:right_ear - -", empty_row], ""),
  ] {
    expect found(chart_of(:rows, rows, aisles: [2])).join(", ") == expected
  }
}

test "at a table, a partner may be on either side" {
  expect found(chart_of(:fours, ["Ann:left_ear Bo:right_ear", "Cy Di"])) == []
  expect found(chart_of(:sixes, ["Ann:left_ear -", "Bo -", "- -"])) == []
}

test "each step in height blocks a view for one more row" {
  expect found(chart_of(:rows, ["Ann:tall", "Bo"])) == ["sight Bo Ann"]
  expect found(chart_of(:rows, ["Ann", "Bo:short"])) == ["sight Bo Ann"]
  expect found(chart_of(:rows, ["Ann:tall", "-", "Bo:short"])) == ["sight Bo Ann"]
  expect found(chart_of(:rows, ["Ann:tall", "-", "Bo"])) == []
  expect found(chart_of(:rows, ["Ann:tall", "-", "-", "Bo:short"])) == []
  expect found(chart_of(:rows, ["Ann:short", "Bo:tall", "Cy:tall"])) == []
}

test "from the side of the room, the pupil in the way is the one toward the board" {
  chart = chart_of(:rows, ["Ann:tall Bo:tall - - - - -", "Cy - - - - - -"])
  expect found(chart) == ["sight Cy Bo"]
}

test "from the corner of a wide room, the pupil in the way may be in the same row" {
  chart = chart_of(:fours, ["- Ann:short Bo:tall - - Cy:short Di:tall -", "- - - - - - - -"])
  expect found(chart) == ["sight Ann Bo"]
}

test "a left-hander bumps a right-hander on their left, unless there's an aisle" {
  expect found(chart_of(:rows, ["Ann Bo:left Cy:left Di"])) == ["elbows Bo Ann"]
  expect found(chart_of(:rows, ["Ann Bo:left"], aisles: [0])) == []
}

test "at a table, a pupil's left goes by the way that they face" {
  expect found(chart_of(:fours, ["Ann Bo", "Cy:left Di:left"])) == ["elbows Cy Ann"]
  expect found(chart_of(:fours, ["Ann:left Bo:left", "Cy Di"])) == ["elbows Bo Di"]
}

test "two chatty neighbors count once, and not across an aisle" {
  rows = ["Ann Bo:chatty Cy:chatty Di", "Ed:chatty Flo Gus:chatty Hal"]
  expect found(chart_of(:rows, rows)) == ["quiet Bo Cy", "quiet Cy Gus"]
  expect found(chart_of(:pairs, rows)) == ["quiet Cy Gus"]
  expect found(chart_of(:fours, rows)) == ["quiet Bo Ed", "quiet Cy Gus"]
}

test "pupils who are kept apart mustn't be neighbors" {
  var chart = chart_of(:rows, ["Ann Bo Cy"])
  chart.describe(3, "Cy", Notes { keep_from: [1, 2] })
  expect found(chart) == ["distance Bo Cy"]
}

test "pupils who are kept apart mustn't sit diagonally, though chatty ones may" {
  style = each(Style.rows, Style.pairs)
  expect found(chart_of(style, ["Ann:chatty -", "- Bo:chatty:1"])) == ["distance Ann Bo"]
  expect found(chart_of(style, ["- Ann:chatty", "Bo:chatty:1 -"])) == ["distance Ann Bo"]
  expect found(chart_of(style, ["Ann:chatty -", "- -", "- Bo:chatty:1"])) == []
  expect found(chart_of(style, ["Ann - - -", "- - Bo:1 -"])) == []
}

test "an aisle parts a diagonal, but only if it's between the two seats" {
  rows = each(["- Ann - -", "- - Bo:1 -"], ["- - Ann -", "- Bo:1 - -"])
  expect found(chart_of(:pairs, rows)) == []
  expect found(chart_of(:rows, rows, aisles: [1])) == []
  expect found(chart_of(:rows, rows, aisles: [0, 2])) == ["distance Ann Bo"]
}

test "a diagonal counts once at a table, and doesn't reach the table behind" {
  expect found(chart_of(:fours, ["Ann -", "- Bo:1"])) == ["distance Ann Bo"]
  expect found(chart_of(:fours, ["- -", "Ann -", "- Bo:1", "- -"])) == []
}

test "any one helper will do, but only as a partner, and the helper gains no need" {
  expect found(chart_of(:pairs, ["Ann:with2:with3 Bo Cy -"])) == []
  expect found(chart_of(:pairs, ["- Ann:with2:with3 Bo -", "- Cy - -"])) == ["helper Ann -"]
  expect found(chart_of(:rows, ["Ann:with3 Bo Cy"])) == ["helper Ann -"]
  expect found(chart_of(:sixes, ["Ann:with2 -", "- -", "- Bo"])) == []
}

test "a helper may help several pupils, and their other needs still count" {
  expect found(chart_of(:rows, ["Ann:with2:chatty Bo:chatty Cy:with2"])) == ["quiet Ann Bo"]
}

test "the list is as long as a plain count says, in full rooms and half-empty ones" (seed: u16) {
  for chart in [random_chart(seed), sparse_chart(seed)] {
    expect problems(chart).size == recount(chart)
    supported = with_support(chart, seed)
    expect problems(supported).size == recount(supported)
  }
}

fn protected_in(rows: [Str]) -> List<Need> {
  problems(chart_of(:pairs, rows)).filter(it => it.is_protected()).map(it => it.need)
}

test "chatting and keeping apart are protected if either pupil is, and count once" {
  (ann, bo) = each((":protected", ""), ("", ":protected"), (":protected", ":protected"))
  expect protected_in(["Ann:chatty{ann} Bo:chatty:1{bo}"]) == [:quiet, :distance]
}

test "being in the way, or being wanted as a helper, isn't a need of one's own" {
  expect protected_in(["Ann:tall:protected Bo:left:right_ear", "Cy:with1 -"]) == []
  expect protected_in(["Ann:tall Bo:left:right_ear:protected", "Cy:with1:protected -"])
    == [:partner_side, :sight, :elbows, :helper]
}

test "the protected needs come first, and are as many as a plain count says" (seed: u16) {
  chart = with_support(random_chart(seed), seed)
  protected = count_protected(chart)
  for i, problem in problems(chart) { expect problem.is_protected() == (i < protected) }
}
