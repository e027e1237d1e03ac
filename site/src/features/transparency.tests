// Follows a see-through window to the stages that need its transparency, as the page shows it.
import test_tabs { BrowserTab, css, open_tab }
import ../helpers { matches, open_diagram, open_file }
import ../pixels/picture { height, width }
import ../rules/diagram { Socket }
import ../rules/format { Format }
import ../rules/helpers as diagrams {
  client, first_wire, straight, window_on_desktop, window_to_screenshot,
}
import ../rules/stage { Stage }
import ../rules/stock { stock_chain }

with test_tabs

// Returns the result, the reference and their difference at one pixel of the swatch.
fn readings_at(tab: BrowserTab, x: Int, y: Int) -> List<Text> {
  frame = css("[aria-label=Result]")
  box = tab.bounding_box(frame)
  tab.point_at(
    frame,
    box.width * (F64(x) + 0.5) / F64(width),
    box.height * (F64(y) + 0.5) / F64(height),
  )
  tab.texts(css(".reading"))
}

fn expect_screenshot_proposals(tab: BrowserTab) {
  expect tab.texts(css(".fault h3")) == ["Window → Scaler", "Scaler → Screenshot"]
  expect tab.texts(css(".finding .name")) == [
    "Unpremultiply", "sRGB sampler", "Premultiply",
    "Unpremultiply", "Encode sRGB", "Pack to 8-bit loses depth",
  ]
  expect tab.texts(css(".finding strong")) == ["Cheapest chain: 6", "Cheapest chain: 8"]
}

test "the chains that lead to an output with alpha keep it, and the checkerboard shows there" {
  tab = open_diagram(window_to_screenshot())
  expect_screenshot_proposals(tab)
  expect tab.texts(css(".note"))[0]
    == "Drop alpha + sRGB sampler would cost 2, but drops transparency that an output needs."
  tab.click("Insert all chains")
  expect tab.is_visible("Mismatches 0") and tab.texts(css("#verdict span")) == [matches]
  expect readings_at(tab, 127, 0) == ["R 149 G 149 B 149", "R 149 G 149 B 149", "0"]
}

test "a file's chains that drop an output's alpha are kept, and are mismatches until it's opaque" {
  var diagram = window_to_screenshot()
  diagram.set_chain(first_wire, stock_chain(["Drop alpha", "sRGB sampler"]))
  diagram.set_chain(Socket(3, :main), stock_chain(["Drop alpha", "Encode sRGB", "Pack to 8-bit"]))
  tab = open_tab("/")
  open_file(tab, diagram)
  expect tab.texts(css(".fitting"))
    == ["Drop alpha", "sRGB sampler", "Drop alpha", "Encode sRGB", "Pack to 8-bit"]
  expect tab.texts(css(".fault p"))
    == List.filled(2, "Drop alpha drops transparency that an output needs.")
  expect_screenshot_proposals(tab)
  expect tab.texts(css("#verdict span"))
    == ["89.8% too dark", "0.0% too bright", "off by up to 149 levels in 255"]
  tab.click(css("#stage-3"))
  tab.click(css("#inspector button", text: "opaque"))
  expect tab.is_visible("Mismatches 0") and tab.texts(css("#verdict span")) == [matches]
  expect readings_at(tab, 127, 0) == ["R 0 G 0 B 0", "R 0 G 0 B 0", "0"]
}

// Behind the glass here the sky is 200, 196, 217. The glass is 140 in each channel and in opacity,
// so it adds 140 to 115 / 255 of the sky.
test "a premultiplied window is drawn onto an opaque framebuffer, and the wallpaper shows through" {
  tab = open_diagram(window_on_desktop())
  expect tab.is_visible("Mismatches 0")
  expect tab.texts(css(".cautions p"))
    == ["Desktop mixes sRGB values instead of light, so mixtures come out dark."]
  expect readings_at(tab, 20, 24)[0] == "R 230 G 228 B 238"
  tab.type("Stage to test", "Wallpaper")
  expect readings_at(tab, 20, 24)[0] == "R 200 G 196 B 217"
}

test "straight alpha on top of an opaque blend is drawn too bright, until it's premultiplied" {
  tab = open_diagram(window_on_desktop(window_format: straight))
  expect tab.texts(css(".fault h3")) == ["Window → Desktop, top layer"]
  expect tab.texts(css(".fault p")) == [
    "Desktop takes sRGB 8-bit premultiplied, but gets sRGB 8-bit straight. Expect bright halos.",
  ]
  expect tab.texts(css(".finding .name")) == ["Premultiply"] and tab.is_visible("Cheapest chain: 2")
  expect readings_at(tab, 20, 24)[0] == "R 255 G 255 B 255"
  tab.click("Insert all chains")
  expect tab.is_visible("Mismatches 0") and readings_at(tab, 20, 24)[0] == "R 230 G 228 B 238"
}

test "an opaque scaler before an output with alpha gets no chain, and is to be declared with alpha" {
  tab = open_diagram(window_to_screenshot(scaler_format: Format(:linear, :half, :opaque)))
  expect tab.texts(css(".fault h3")) == ["Window → Scaler", "Scaler → Screenshot"]
  expect tab.texts(css(".finding .name")) == ["Encode sRGB", "Pack to 8-bit loses depth"]
  expect tab.texts(css(".note")) == [
    "Scaler is opaque, so no chain can keep the transparency that an output needs. Declare Scaler with alpha.",
  ]
}

test "a see-through bottom layer gets no chain, and its opaque blend is to be declared with alpha" {
  var diagram = window_on_desktop()
  cloud = Stage { ..diagram.stage(2), name: "Cloud", kind: :buffer(:icon), format: client }
  diagram.replace_stage(2, cloud)
  tab = open_diagram(diagram)
  expect tab.texts(css(".fault h3")) == ["Cloud → Desktop, bottom layer"]
  expect tab.is_visible("Mismatches 1") and tab.count(css(".finding .name")) == 0
  expect tab.texts(css(".note")) == [
    "Desktop is opaque, so no chain can keep the transparency that a blend needs. Declare Desktop with alpha.",
  ]
}
