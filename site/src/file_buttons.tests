import test_tabs { css, open_tab }
import ./helpers { open_example }

test "a downloaded diagram opens again, and any other file is refused" with test_tabs {
  tab = open_tab("/")
  open_example(tab, "Hidden bottleneck")
  tab.click("Download")
  tab.add_file("mine.json", "application/json", tab.downloads()[0].body)
  tab.add_file("other.json", "application/json", "[1, 2]")
  open_example(tab, "Empty diagram")
  tab.type("Open", "mine.json")
  tab.type("Open", "other.json")
  expect tab.is_visible("That file isn't a diagram from this page.")
  expect tab.texts(css(".stage strong")) == ["Night photo", "Old scaler", "Monitor"]
}

test "Open keeps the focus once a file has been read" with test_tabs {
  tab = open_tab("/")
  tab.add_file("other.json", "application/json", "[1, 2]")
  tab.focus("Open")
  tab.type("Open", "other.json")
  expect tab.is_focused("Open")
}
