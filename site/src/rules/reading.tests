import ./fixtures { as_earlier, chart_of, first_backup, random_chart, with_support }
import ./needs { problems }
import ./roster { enroll }

test "a backup from the first version is read whole" {
  chart = chart_of(:pairs, ["Ann:pinned Bo:left"])
  otters = Class { name: "Otters", chart, earlier: as_earlier([chart]) }
  expect read_backup(first_backup) == School { classes: [otters] }
}

test "a backup is refused if a chart, present or earlier, seats someone wrongly" {
  for (right, wrong) in [
    (`"column":1},"is_pinned"`, `"column":0},"is_pinned"`),
    (`"column":1},"is_pinned"`, `"column":2},"is_pinned"`),
    (`"id":2`, `"id":1`),
    (`"next_id":3`, `"next_id":2`),
    (`"column":1}}]`, `"column":0}}]`),
    (`"column":1}}]`, `"column":2}}]`),
    (`"pupil_id":2`, `"pupil_id":1`),
  ] {
    expect read_backup(first_backup.replace(right, wrong)) is none
  }
}

test "a backup is refused if two pupils share a name, or a newcomer would inherit partners" {
  expect read_backup(first_backup.replace(`"Bo"`, `"ANN"`)) is none
  expect read_backup(first_backup.replace(`"pupil_id":2`, `"pupil_id":3`)) is none
}

fn chart_in(text: Str) -> Chart {
  (read_backup(text) else panic("the backup was refused")).classes[0].chart
}

test "a backup's note to keep two apart outlasts a tick, though only one of them had it" {
  var chart = chart_in(first_backup.replace(`"keep_from":[]`, `"keep_from":[2]`))
  chart.describe(2, "Bo", Notes { ..chart.pupils[1].notes, is_chatty: true })
  expect problems(chart).map(problem => problem.need) == [:elbows, :distance]
}

test "a newcomer to a restored class isn't kept apart from anyone" {
  var chart = chart_in(first_backup.replace(`"keep_from":[]`, `"keep_from":[3]`))
  enroll(edit chart, ["Cy"])
  expect problems(chart).all(problem => problem.need != :distance)
}

test "a backup loses just the helpers who are kept apart from the pupil, or aren't classmates" {
  chart = chart_of(:rows, ["Ann:with4 Bo Cy Dev Ed:1:3"])
  text = json.encode(School { classes: [Class { name: "Otters", chart }] })
    .replace(`"keep_from":[5],"helpers":[4]`, `"keep_from":[2],"helpers":[1,2,3,4,5,6]`)
    .replace(`"keep_from":[5]`, `"keep_from":[1]`)
  ann = copy chart_in(text).pupils[0]
  expect ann.notes.helpers == [4] and ann.notes.keep_from == [2, 3, 5]
}

test "a backup is refused if it leaves no ids for newcomers" {
  expect read_backup(first_backup.replace(`"next_id":3`, `"next_id":9223372036854775807`)) is none
}

test "an older backup is read even if two of its names look the same" {
  text = first_backup.replace(`"Ann"`, `"Ann Lee"`).replace(`"Bo"`, "\"Ann\u{a0}Lee\"")
  expect read_backup(text) == json.decode<School>(text)
}

test "any class reads back from its backup, even after a pupil has left" (seed: u16) {
  var chart = each(random_chart(seed), with_support(random_chart(seed), seed))
  earlier = as_earlier([chart])
  chart.remove(chart.pupils.size)
  school = School { classes: [Class("Wrens"), Class { name: "Otters", chart, earlier }], open: 1 }
  expect read_backup(json.encode(school)) == school
}
