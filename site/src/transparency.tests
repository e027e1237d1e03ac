// Follows a see-through window to the stages that need its transparency, as the page shows it.
import test_tabs { BrowserTab, css, open_tab }
import ./helpers { open_diagram }
import ./rules/diagram { Socket }
import ./rules/diagram_file { write_diagram }
import ./rules/helpers as diagrams { window_to_screenshot }
import ./rules/stock { stock_chain }

with test_tabs

const matches = "Matches the reference to within 1 level in 255"

// The window doesn't reach the top right corner, so whatever is behind it shows there.
fn corner_readings(tab: BrowserTab) -> List<Text> {
  frame = css("[aria-label=Result]")
  tab.point_at(frame, tab.bounding_box(frame).width - 4.0, 4.0)
  tab.texts(css(".reading"))
}

fn expect_screenshot_proposals(tab: BrowserTab) {
  expect tab.texts(css(".fault h3")) == ["Window → Scaler", "Scaler → Screenshot"]
  expect tab.texts(css(".finding .name")) == [
    "Unpremultiply", "sRGB sampler", "Premultiply",
    "Unpremultiply", "Encode sRGB", "Pack to 8-bit loses depth",
  ]
  expect tab.texts(css(".finding strong")) == ["Cheapest chain: 6", "Cheapest chain: 8"]
}

test "the chains that lead to an output with alpha keep it, and the checkerboard shows there" {
  tab = open_diagram(window_to_screenshot())
  expect_screenshot_proposals(tab)
  expect tab.texts(css(".note"))[0]
    == "Drop alpha + sRGB sampler would cost 2, but drops transparency that an output needs."
  tab.click("Insert all chains")
  expect tab.is_visible("Mismatches 0") and tab.texts(css("#verdict span")) == [matches]
  expect corner_readings(tab) == ["R 149 G 149 B 149", "R 149 G 149 B 149", "0"]
}

test "a file's chains that drop an output's alpha are kept, and are mismatches until it's opaque" {
  var diagram = window_to_screenshot()
  diagram.set_chain(Socket(2, :main), stock_chain(["Drop alpha", "sRGB sampler"]))
  diagram.set_chain(Socket(3, :main), stock_chain(["Drop alpha", "Encode sRGB", "Pack to 8-bit"]))
  tab = open_tab("/")
  tab.add_file("solid.json", "application/json", write_diagram(diagram))
  tab.type("Open", "solid.json")
  expect tab.texts(css(".fitting"))
    == ["Drop alpha", "sRGB sampler", "Drop alpha", "Encode sRGB", "Pack to 8-bit"]
  expect tab.texts(css(".fault p"))
    == List.filled(2, "Drop alpha drops transparency that an output needs.")
  expect_screenshot_proposals(tab)
  expect tab.texts(css("#verdict span"))
    == ["89.8% too dark", "0.0% too bright", "off by up to 149 levels in 255"]
  tab.click(css("#stage-3"))
  tab.click(css("#inspector button", text: "opaque"))
  expect tab.is_visible("Mismatches 0") and tab.texts(css("#verdict span")) == [matches]
  expect corner_readings(tab) == ["R 0 G 0 B 0", "R 0 G 0 B 0", "0"]
}
