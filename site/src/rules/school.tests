import ./fixtures { first_backup }

test "a restored class has its notes, pins and earlier charts, under either name" {
  backup = json.decode<School>(first_backup)
  otters = backup.classes[0]
  (present, name) =
    each((Class("Wrens"), "Otters"), (Class { ..otters, earlier: [] }, "Otters (restored)"))
  var school = School { classes: [present] }
  school.restore(backup)
  expect school == School { classes: [present, Class { ..otters, name }], open: 1 }
}
