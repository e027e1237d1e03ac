import test_tabs { css, open_tab, role }

with test_tabs

test "the help opens and closes" {
  tab = open_tab("/")
  tab.click("Help")
  expect tab.has_text(role(:dialog), "Delete the selected stage or wire")
  expect tab.has_text(role(:dialog), "A chain that works and has no such converter is clean")
  expect tab.has_text(role(:dialog), "Mend more like this gives a copy of its chain")
  tab.click("Got it")
  expect tab.count(role(:dialog)) == 0
}

test "the page fits a phone" {
  tab = open_tab("/")
  tab.resize(390, 800)
  tab.click(css("#stage-5"))
  expect not tab.overflows_horizontally(css("html"))
    and not tab.overflows_horizontally(css("aside"))
}

test "the help opens at its top on a phone" {
  tab = open_tab("/")
  tab.resize(390, 700)
  tab.click("Help")
  expect tab.bounding_box(css("dialog h2")).y > 0.0
}

test "random use doesn't break the page" {
  // Any of the steps may draw every swatch again.
  set_time_limit(5m)

  open_tab("/").run_random_steps(60)
}
