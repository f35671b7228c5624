import test_tabs { css, open_tab }

with test_tabs

test "a first visit shows the sample class at its desks" {
  tab = open_tab("/")
  expect tab.count(css("main .desk")) == 24
  expect tab.texts(css("main .name"))[..3] == ["Amara", "Ben", "Chloe"]
}
