import test_tabs { BrowserTab, css, open_tab, role }
import ./helpers { matches }

with test_tabs

// The tabs' counts, the cost and the verdict.
fn summary(tab: BrowserTab) -> List<Text> {
  tab.texts(css("[role=tab]:has(.badge), #inserted-cost")) + tab.texts(css("#verdict span"))
}

test "README.md's example runs as shown" {
  tab = open_tab("/")
  expect summary(tab) == [
    "Mismatches 3", "Depth losses 1", "Inserted converters cost 9",
    "4.0% too dark", "87.6% too bright", "off by up to 73 levels in 255",
  ]
  expect tab.texts(css(".finding:first-of-type :is(h3, .name, strong)")) == [
    "Weather icon → Icon zoom",
    "Unpremultiply",
    "sRGB sampler",
    "Premultiply",
    "Cheapest chain: 6",
  ]
  tab.click("Insert all chains")
  expect summary(tab) == ["Mismatches 0", "Depth losses 1", "Inserted converters cost 19", matches]
}

test "the help opens and closes" {
  tab = open_tab("/")
  tab.click("Help")
  expect tab.has_text(role(:dialog), "Delete the selected stage or wire")
  expect tab.has_text(role(:dialog), "A chain that works and has no such converter is clean")
  expect tab.has_text(role(:dialog), "Mend more like this gives a copy of its chain")
  tab.click("Got it")
  expect tab.count(role(:dialog)) == 0
}

test "the page fits a phone" {
  tab = open_tab("/")
  tab.resize(390, 800)
  tab.click(css("#stage-5"))
  expect not tab.overflows_horizontally(css("html"))
    and not tab.overflows_horizontally(css("aside"))
}

test "the help opens at its top on a phone" {
  tab = open_tab("/")
  tab.resize(390, 700)
  tab.click("Help")
  expect tab.bounding_box(css("dialog h2")).y > 0.0
}

test "random use doesn't break the page" {
  // Any of the steps may draw every swatch again.
  set_time_limit(5m)

  open_tab("/").run_random_steps(60)
}
