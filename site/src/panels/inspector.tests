import test_tabs { css, open_tab }
import ../helpers { matches, open_diagram, open_example }
import ../rules/helpers as diagrams { window_on_desktop }

with test_tabs

test "a pipeline is built from nothing, without dragging" {
  tab = open_tab("/")
  open_example(tab, "Empty diagram")
  expect tab.is_visible("There are no wires to check yet.")
  tab.click("Add Window buffer")
  tab.type("Test picture", "Color bars")
  tab.click("PQ")
  tab.click("16F")
  tab.click("opaque")
  tab.click("Add Output")
  expect tab.is_visible("Output 1 has no wire to its input.")
  tab.type("Input", "Window 1")
  expect tab.texts(css(".finding .name"))
    == ["Decode PQ", "Encode sRGB", "Pack to 8-bit loses depth"]
  expect tab.is_visible("Cheapest chain: 12")
  tab.click("Insert all chains")
  expect tab.is_visible(matches)
  expect tab.texts(css(".reading"))[0] == "R 176 G 64 B 160"
  tab.type("Input", "Not wired")
  expect tab.count(css(".wire")) == 0
}

test "a stage is offered no source that would make a loop" {
  tab = open_tab("/")
  tab.click(css("#stage-4"))
  expect tab.texts(css("#inspector option"))
    == ["Not wired", "Weather icon", "Notes window", "Wallpaper", "Desktop"]
}

test "a name that's half typed is kept when another stage is picked, and is one step to undo" {
  tab = open_tab("/")
  tab.click(css("#stage-1"))
  tab.type("Name", "Cur")
  tab.type("Name", "Cursor")
  tab.click(css("#stage-2"))
  expect tab.value("Name") == "Notes window"
  tab.type("Name", " ")
  expect tab.texts(css(".stage strong"))[..2] == ["Cursor", "Window buffer"]
  tab.click("Undo")
  expect tab.texts(css(".stage strong"))[..2] == ["Cursor", "Notes window"]
  tab.click("Undo")
  expect tab.texts(css("#stage-1 strong")) == ["Weather icon"] and tab.is_disabled("Undo")
}

test "a scaler's zoom and its reading of other depths can be changed" {
  tab = open_tab("/")
  open_example(tab, "Hidden bottleneck")
  tab.click(css("#stage-2"))
  tab.type("Zoom", "50")
  expect tab.is_visible("Scale to 50%")
  tab.click("Also reads other depths")
  expect tab.texts(css(".finding p"))
    == ["Old scaler takes Linear 8-bit opaque, but gets Linear 16F opaque."]
}

test "a run of presses on a slider is one step to undo" {
  tab = open_tab("/")
  tab.click(css("#stage-4"))
  for _ in 0..3 { tab.press_in("Zoom", "right") }
  expect tab.texts(css("#stage-4 small")) == ["Scale to 215%"]
  tab.click("Undo")
  expect tab.texts(css("#stage-4 small")) == ["Scale to 200%"] and tab.is_disabled("Undo")
}

test "a deleted stage's wires go too, and a new stage doesn't inherit its swatches" {
  tab = open_tab("/")
  open_example(tab, "Hidden bottleneck")
  tab.type("Stage to test", "Old scaler")
  tab.click(css("#stage-2"))
  tab.click("Delete stage")
  expect tab.count(css(".wire")) == 0 and tab.count(css("#inspector")) == 0
  tab.click("Add Blend")
  tab.type("Opacity", "40")
  expect tab.is_visible("Blend at 40%") and tab.value("Stage to test") == "3"
  expect not tab.bounding_box(css("#stage-2")).overlaps(tab.bounding_box(css("#stage-3")))
}

test "an opaque blend says what each socket takes, in its settings, on the board and on a wire" {
  tab = open_diagram(window_on_desktop())
  expect tab.attribute(css("#socket-3-top"), "data-tip")
    == "The top layer takes sRGB 8-bit premultiplied"
  expect tab.attribute(css("#socket-3-bottom"), "data-tip")
    == "The bottom layer takes sRGB 8-bit opaque"
  tab.click(css("#socket-3-top"))
  expect tab.texts(css(".end-format span"))[2..] == ["Desktop takes", "sRGB 8-bit premultiplied"]
  tab.click(css("#stage-3"))
  expect tab.texts(css(".socket-formats p")) == [
    "The top layer takes sRGB 8-bit premultiplied or opaque.",
    "The bottom layer takes only sRGB 8-bit opaque.",
  ]
  tab.click("Also reads other depths")
  expect tab.texts(css(".socket-formats p")) == [
    "The top layer takes sRGB premultiplied or opaque.",
    "The bottom layer takes only sRGB opaque.",
  ]
  tab.click(css("#inspector button", text: "straight"))
  expect tab.count(css(".socket-formats")) == 0
}
