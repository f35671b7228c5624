import ./helpers { as_earlier, chart_of }

// The first version of the page wrote this.
const first_backup: Str = embed "first_backup.json"

test "a backup from the first version is read whole" {
  chart = chart_of(:pairs, ["Ann:pinned Bo:left"])
  otters = Class { name: "Otters", chart, earlier: as_earlier([chart]) }
  expect json.try_decode<School>(first_backup) == School { classes: [otters] }
}

test "a backup is refused if a chart, present or earlier, seats someone wrongly" {
  for (right, wrong) in [
    (`"column":1},"is_pinned"`, `"column":0},"is_pinned"`),
    (`"column":1},"is_pinned"`, `"column":2},"is_pinned"`),
    (`"id":2`, `"id":1`),
    (`"next_id":3`, `"next_id":2`),
    (`"column":1}}]`, `"column":0}}]`),
    (`"column":1}}]`, `"column":2}}]`),
    (`"pupil_id":2`, `"pupil_id":1`),
  ] {
    expect json.try_decode<School>(first_backup.replace(right, wrong)) is none
  }
}

test "a restored class has its notes, pins and earlier charts, under either name" {
  backup = json.decode<School>(first_backup)
  otters = backup.classes[0]
  (present, name) =
    each((Class("Wrens"), "Otters"), (Class { ..otters, earlier: [] }, "Otters (restored)"))
  var school = School { classes: [present] }
  school.restore(backup)
  expect school == School { classes: [present, Class { ..otters, name }], open: 1 }
}
