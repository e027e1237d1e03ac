import test_tabs { BrowserTab, TestColor, css, open_tab }
import ../helpers { open_example }

with test_tabs

fn corner_color(tab: BrowserTab, title: Str) -> TestColor {
  canvas = css("[aria-label={title}] canvas")
  tab.color_at(canvas, 8.0, tab.bounding_box(canvas).height - 0.5)
}

// The bottom row is all the wallpaper's near hill, which is 53, 64, 127. Taken for linear light and
// encoded again, that's 126, 137, 187.
fn probe_hill(tab: BrowserTab) {
  frame = css("[aria-label=Result]")
  tab.point_at(frame, 8.0, tab.bounding_box(frame).height - 1.0)
}

test "the swatches, the probe and the plot show a washed-out color beside the true one" {
  tab = open_tab("/")
  probe_hill(tab)
  expect tab.texts(css(".reading")) == ["R 126 G 137 B 187", "R 53 G 64 B 127", "+73"]
  expect corner_color(tab, "Result") == TestColor { r: 126, g: 137, b: 187, a: 255 }
  expect corner_color(tab, "Reference") == TestColor { r: 53, g: 64, b: 127, a: 255 }
  expect corner_color(tab, "Difference") == TestColor { r: 216, g: 144, b: 54, a: 255 }
  expect tab.texts(css("figure text")) == ["138", "66"]
  expect tab.attribute(css("polyline.result"), "points")?.starts_with("0.5,8.0 1.5,8.0") == true
  expect tab.attribute(css("polyline.reference"), "points")?.ends_with("127.5,64.0") == true
}

test "the result matches the reference once the chains are in" {
  tab = open_tab("/")
  tab.click("Insert all chains")
  probe_hill(tab)
  expect tab.texts(css(".reading")) == ["R 53 G 64 B 127", "R 53 G 64 B 127", "0"]
  expect tab.texts(css("#verdict span")) == ["Matches the reference to within 1 level in 255"]
}

test "an output's format changes the result, and leaves the reference alone" {
  tab = open_tab("/")
  tab.click(css("#stage-7"))
  tab.click("6-bit")
  tab.click("Insert all chains")
  probe_hill(tab)

  // In 6 bits the hill is 13, 16 and 31 out of 63.
  expect tab.texts(css(".reading")) == ["R 53 G 65 B 125", "R 53 G 64 B 127", "-2"]
}

test "an earlier stage can be tested, where a fringe is only ever too dark" {
  tab = open_tab("/")
  tab.type("Stage to test", "Icon zoom")
  verdict = tab.texts(css("#verdict span"))
  expect verdict[0] != "0.0% too dark" and verdict[1] == "0.0% too bright"
}

test "the arrow keys move the probe, which stops at the edge" {
  tab = open_tab("/")
  probe_hill(tab)
  tab.press_in(css("[aria-label=Result]"), "down")
  expect tab.is_visible("Row 71")
  tab.press("up")
  expect tab.is_visible("Row 70")
}

// At half size the lines fill a quarter of the picture. They average to 128, and should be 188.
test "the verdict gives the share of wrong pixels and the worst error" {
  tab = open_tab("/")
  open_example(tab, "Matched but wrong")
  tab.click(css("#stage-1"))
  tab.type("Test picture", "Fine lines")
  tab.click(css("#stage-3"))
  tab.type("Zoom", "50")
  expect tab.texts(css("#verdict span"))
    == ["25.0% too dark", "0.0% too bright", "off by up to 60 levels in 255"]
}
