import test_tabs { BrowserTab, css, open_tab }

with test_tabs

test "the keys delete, undo and redo, but leave a field its own Delete" {
  tab = open_tab("/")
  tab.click(css("#stage-7"))
  tab.press_in("Name", "delete")
  expect tab.count(css(".stage")) == 7
  tab.press_in(css("#stage-7"), "delete")
  expect tab.count(css(".stage")) == 6
  tab.press("ctrl+z")
  expect tab.count(css(".stage")) == 7
  tab.press("ctrl+shift+z")
  expect tab.count(css(".stage")) == 6
  tab.click(css("#stage-1"))
  tab.press("backspace")
  expect tab.count(css(".stage")) == 5
}

const icon_wire = "Converters on Weather icon → Icon zoom"

fn open_mended() -> BrowserTab {
  tab = open_tab("/")
  tab.click("Insert all chains")
  tab
}

test "Backspace in a menu, or Delete on a converter, leaves the selected wire" {
  set_time_limit(120s)
  tab = open_mended()
  tab.click(icon_wire)
  tab.click("Add a converter by hand")
  tab.press("d")
  tab.press("backspace")
  expect tab.count(css(".wire")) == 6
  tab.press("escape")
  tab.press_in("Take out Premultiply", "delete")
  expect tab.count(css(".wire")) == 6 and tab.is_visible("Inserted converters cost 19")
}

test "the keys leave a stage alone from the list or a swatch, and delete a wire that's clicked" {
  set_time_limit(120s)
  tab = open_mended()
  tab.click(css("#stage-4"))
  tab.click("Converters")
  tab.press_in("Edit Premultiply", "delete")
  tab.press_in(css("[aria-label=Result]"), "backspace")
  expect tab.count(css(".stage")) == 7
  tab.click("Mismatches 0")
  tab.click(icon_wire)
  tab.press("delete")
  expect tab.count(css(".wire")) == 5 and tab.is_visible("Inserted converters cost 13")
  tab.press_in("Converters", "ctrl+z")
  expect tab.is_visible("Inserted converters cost 19")
}
