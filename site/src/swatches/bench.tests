import test_tabs { BrowserTab, TestColor, css, open_tab }
import ../helpers { matches, open_diagram, open_example, select_wire }
import ../rules/format { Format }
import ../rules/helpers as diagrams {
  deep, first_wire, in_a_row, photo_to_monitor, screen, video_through_shrink,
}
import ../rules/stage { Stage }
import ../rules/stock { stock_chain }

with test_tabs

fn corner_color(tab: BrowserTab, title: Str) -> TestColor {
  canvas = css("[aria-label={title}] canvas")
  tab.color_at(canvas, 8.0, tab.bounding_box(canvas).height - 0.5)
}

// The bottom row is all the wallpaper's near hill, which is 53, 64, 127. Taken for linear light and
// encoded again, that's 126, 137, 187.
fn probe_hill(tab: BrowserTab) {
  frame = css("[aria-label=Result]")
  tab.point_at(frame, 8.0, tab.bounding_box(frame).height - 1.0)
}

test "the swatches, the probe and the plot show a washed-out color beside the true one" {
  tab = open_tab("/")
  probe_hill(tab)
  expect tab.texts(css(".reading")) == ["R 126 G 137 B 187", "R 53 G 64 B 127", "+73"]
  expect corner_color(tab, "Result") == TestColor { r: 126, g: 137, b: 187, a: 255 }
  expect corner_color(tab, "Reference") == TestColor { r: 53, g: 64, b: 127, a: 255 }
  expect corner_color(tab, "Difference") == TestColor { r: 216, g: 144, b: 54, a: 255 }
  expect tab.texts(css("figure text")) == ["138", "66"]
  expect tab.attribute(css("polyline.result"), "points")?.starts_with("0.5,8.0 1.5,8.0") == true
  expect tab.attribute(css("polyline.reference"), "points")?.ends_with("127.5,64.0") == true
}

test "the result matches the reference once the chains are in" {
  tab = open_tab("/")
  tab.click("Insert all chains")
  probe_hill(tab)
  expect tab.texts(css(".reading")) == ["R 53 G 64 B 127", "R 53 G 64 B 127", "0"]
  expect tab.texts(css("#verdict span")) == [matches]
}

test "an output's format changes the result, and leaves the reference alone" {
  tab = open_tab("/")
  tab.click(css("#stage-7"))
  tab.click("6-bit")
  tab.click("Insert all chains")
  probe_hill(tab)

  // In 6 bits the hill is 13, 16 and 31 out of 63.
  expect tab.texts(css(".reading")) == ["R 53 G 65 B 125", "R 53 G 64 B 127", "-2"]
}

test "an earlier stage can be tested, where a fringe is only ever too dark" {
  tab = open_tab("/")
  tab.type("Stage to test", "Icon zoom")
  verdict = tab.texts(css("#verdict span"))
  expect verdict[0] != "0.0% too dark" and verdict[1] == "0.0% too bright"
}

test "the arrow keys move the probe, which stops at the edge" {
  tab = open_tab("/")
  probe_hill(tab)
  tab.press_in(css("[aria-label=Result]"), "down")
  expect tab.is_visible("Row 71")
  tab.press("up")
  expect tab.is_visible("Row 70")
}

// At half size the lines fill a quarter of the picture. They average to 128, and should be 188.
test "the verdict gives the share of wrong pixels and the worst error" {
  tab = open_tab("/")
  open_example(tab, "Matched but wrong")
  tab.click(css("#stage-1"))
  tab.type("Test picture", "Fine lines")
  tab.click(css("#stage-3"))
  tab.type("Zoom", "50")
  expect tab.texts(css("#verdict span"))
    == ["25.0% too dark", "0.0% too bright", "off by up to 60 levels in 255"]
}

fn is_green(tab: BrowserTab) -> Bool { tab.texts(css("#verdict .good")) == [matches] }

fn hides_fault_on(tab: BrowserTab, wire: Str) -> Bool {
  tab.count(css("#verdict .good")) == 0
    and tab.texts(css("#verdict"))
      == ["The pixels match, but this picture doesn't show the fault on {wire}"]
}

test "the verdict isn't green over a misread depth, which the picture doesn't show" {
  floats = Format(:srgb, :half, :opaque)
  tab = open_diagram(in_a_row([(:buffer(:wallpaper), floats), (:output, screen)]))
  expect hides_fault_on(tab, "Window buffer → Output")
  tab.click("Insert all chains")
  expect is_green(tab)
}

test "neither the verdict nor the banner is green over a wire that's packed to 8 bits and back" {
  var diagram = photo_to_monitor(deep, deep)
  diagram.set_chain(first_wire, stock_chain(["Pack to 8-bit", "Pack to 10-bit"]))
  tab = open_diagram(diagram)
  expect tab.count(css(".all-clear")) == 0 and hides_fault_on(tab, "Photo → Monitor")
  tab.click("Insert all clean chains")
  expect is_green(tab) and tab.is_visible(css(".all-clear"))
}

test "a fault that doesn't show is named at each stage after it, and at no other" {
  tab = open_tab("/")
  expect tab.texts(css("#verdict span"))
    == ["4.0% too dark", "87.6% too bright", "off by up to 73 levels in 255"]
  tab.click("Insert all chains")
  select_wire(tab, "Weather icon → Icon zoom")
  for name in ["Unpremultiply", "sRGB sampler", "Premultiply"] { tab.click("Take out {name}") }
  for stage in ["Icon zoom", "Monitor"] {
    tab.type("Stage to test", stage)
    expect hides_fault_on(tab, "Weather icon → Icon zoom")
  }

  tab.type("Stage to test", "Desktop")
  expect is_green(tab)
}

test "of two faults that don't show, the verdict names the one that's first in Mismatches" {
  var diagram = video_through_shrink(Format(:srgb, :half, :opaque), deep, screen, card: :wallpaper)

  // Drawing the earlier wire again puts it last in the list.
  diagram.disconnect(first_wire)
  diagram.connect(1, first_wire)
  tab = open_diagram(diagram)
  expect tab.texts(css(".fault h3")) == ["Shrink → Monitor", "Video → Shrink"]
  expect hides_fault_on(tab, "Shrink → Monitor")
  tab.click("Insert chain on Shrink → Monitor")
  expect hides_fault_on(tab, "Video → Shrink")
}

test "a verdict that names a wire fits a phone, however long the names are" {
  var diagram = photo_to_monitor(Format(:srgb, :half, :opaque), screen)
  diagram.replace_stage(1, Stage { ..diagram.stage(1), name: "W".repeat(80) })
  tab = open_diagram(diagram)
  tab.resize(390, 800)
  expect hides_fault_on(tab, "{"W".repeat(80)} → Monitor")
  expect not tab.overflows_horizontally(css("html"))
}

test "the swatches wait for a stage, and are at the first one until there's an output" {
  tab = open_tab("/")
  open_example(tab, "Empty diagram")
  expect tab.is_visible("Test swatches appear here once there's a stage.")
  tab.click("Add Window buffer")
  tab.click("Add Window buffer")
  expect tab.texts(css(".stage strong")) == ["Window 1", "Window 2"]
  expect tab.value("Stage to test") == "1"
  tab.click("Add Output")
  expect tab.texts(css("#stage-3 strong")) == ["Output 1"] and tab.value("Stage to test") == "3"
}
