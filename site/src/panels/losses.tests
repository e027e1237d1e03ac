import test_tabs { css, open_tab }
import ../helpers { open_example }

with test_tabs

test "every loss is listed in a pipeline that ends as deep as it began" {
  tab = open_tab("/")
  open_example(tab, "Hidden bottleneck")
  expect tab.is_visible("Mismatches 0")
  expect tab.is_visible("Old scaler holds linear light in 8 bits, so shadows band.")
  tab.click("Depth losses 2")
  expect tab.texts(css(".depth-loss h3"))
    == ["Pack to 8-bit: 10-bit → 8-bit", "Old scaler: 16F → 8-bit"]
  expect tab.texts(css(".depth-loss p")) == [
    "On Night photo → Old scaler.",
    "sRGB sampler comes later, but its 16 bits can't bring back what's lost here.",
    "On Night photo → Old scaler.",
    "Pack to 10-bit comes later, but its 10 bits can't bring back what's lost here.",
  ]
  expect tab.count(css(".bits .lost")) == 2 + 8
  expect tab.texts(css(".lossy")) == ["Pack to 8-bit", "Old scaler"]
}

test "a pipeline of one depth has no losses" {
  tab = open_tab("/")
  open_example(tab, "Matched but wrong")
  tab.click("Depth losses 0")
  expect tab.is_visible("No stage or inserted converter reduces bit depth.")
}
