import test_tabs { BrowserTab, TestColor, css, open_tab }

with test_tabs

const hill = TestColor { r: 0x35, g: 0x40, b: 0x7f, a: 255 }

test "each stage is drawn with its format" {
  tab = open_tab("/")
  expect tab.texts(css(".stage strong"))
    == ["Weather icon", "Notes window", "Wallpaper", "Icon zoom", "Desktop", "Overlay", "Monitor"]
  expect tab.texts(css(".stage .format-tag"))[1..4]
    == ["sRGB 8-bit premul", "sRGB 8-bit opaque", "Linear 16F premul"]
}

test "a wire is drawn in the format that it has on each side of its converters" {
  tab = open_tab("/")
  before = tab.attribute(css(".wire:nth-child(6) .pipe:first-child"), "class")
  after = tab.attribute(css(".wire:nth-child(6) .pipe:last-child"), "class")
  expect before == "pipe curve-linear depth-half alpha-premultiplied"
  expect after == "pipe curve-srgb depth-eight alpha-opaque"
  expect tab.attribute(css(".wire:nth-child(3) .pipe:first-child .wall"), "d")
    == "M 144 380 C 164 380 150 353 170 353"
  expect tab.attribute(css(".wire:nth-child(3) .pipe:last-child .wall"), "d")
    == "M 278 353 C 298 353 284 326 304 326"
}

test "the sockets and the converter that are misfed are marked" {
  tab = open_tab("/")
  expect tab.count(css(".socket.faulty")) == 3
  expect tab.count(css("#socket-4-main.faulty, #socket-5-top.faulty, #socket-5-bottom.faulty")) == 3
  expect tab.texts(css(".fitting.faulty")) == ["sRGB sampler"]
}

test "a stage's thumbnail shows its own pixels, and follows a change" {
  tab = open_tab("/")

  // The near hill is #35407f, which is lifted to #7e89bb if it's taken for linear light.
  expect tab.color_at(css("#stage-3 canvas"), 90.0, 58.0) == hill
  expect tab.color_at(css("#stage-5 canvas"), 90.0, 58.0)
    == TestColor { r: 0x7e, g: 0x89, b: 0xbb, a: 255 }
  tab.click("Insert all chains")
  expect tab.color_at(css("#stage-5 canvas"), 90.0, 58.0) == hill
}

test "a blend's top layer has the upper socket" {
  tab = open_tab("/")
  expect tab.bounding_box("Desktop, top layer").y < tab.bounding_box("Desktop, bottom layer").y
}

// Returns which way each stage has gone, as -1, 0 or 1 across and down.
fn headings(tab: BrowserTab, act: fn()) -> List<(Int, Int)> {
  before = tab.bounding_boxes(css(".stage"))
  act()
  after = tab.bounding_boxes(css(".stage"))
  List.filled_by(before.size, i => {
    (across, down) = (after[i].x - before[i].x, after[i].y - before[i].y)
    (across.round().to_int_clamped(-1, 1), down.round().to_int_clamped(-1, 1))
  })
}

test "whichever way a drag moves a stage or the board, an arrow key does too" {
  tab = open_tab("/")
  target = css(each("#stage-5", "#board"))
  by_key =
    ["left", "right", "up", "down"].map(key => headings(tab, () => tab.press_in(target, key)))
  for (x, y) in [(10.0, 60.0), (50.0, 60.0), (30.0, 50.0), (30.0, 70.0)] {
    by_drag = headings(tab, () => {
      tab.point_at(target, 30.0, 60.0)
      tab.pointer_down()
      tab.point_at(target, x, y)
      tab.pointer_up()
    })

    expect by_drag.any(it => it != (0, 0)) and by_key.has(by_drag)
  }
}
