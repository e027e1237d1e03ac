import test_tabs { css, open_tab }

test "the keys delete, undo and redo, but leave a field its own Delete" with test_tabs {
  tab = open_tab("/")
  tab.click(css("#stage-7"))
  tab.press_in("Name", "delete")
  expect tab.count(css(".stage")) == 7
  tab.press_in(css("#stage-7"), "delete")
  expect tab.count(css(".stage")) == 6
  tab.press("ctrl+z")
  expect tab.count(css(".stage")) == 7
  tab.press("ctrl+shift+z")
  expect tab.count(css(".stage")) == 6
  tab.click(css("#stage-1"))
  tab.press("backspace")
  expect tab.count(css(".stage")) == 5
}
