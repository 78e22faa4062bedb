import test_tabs { open_tab, role }

test "the hoop shows a sprig on linen" with test_tabs {
  tab = open_tab("/")
  hoop = role(:img, "The front of the hoop")
  expect tab.color_at(hoop, 5.0, 5.0).a == 0
  expect tab.color_at(hoop, 300.0, 300.0).a == 255
}
