import test_tabs { open_tab, role }

with test_tabs

test "the page opens on the first ship" {
  tab = open_tab("/")
  expect tab.is_visible(role(:img, "The Morning Puffin in the dock, seen from the side"))
}
