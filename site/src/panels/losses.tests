import test_tabs { css, open_tab }
import ../helpers { open_diagram, open_example, select_wire }
import ../rules/diagram { Socket }
import ../rules/format { Format }
import ../rules/helpers as diagrams {
  add_named, client, deep, first_wire, hdr, in_a_row, linear, screen, video_to_monitor,
}
import ../rules/stock { stock_chain }

with test_tabs

test "every loss is listed in a pipeline that ends as deep as it began" {
  tab = open_tab("/")
  open_example(tab, "Hidden bottleneck")
  expect tab.is_visible("Mismatches 0")
  expect tab.is_visible("Old scaler holds linear light in 8 bits, so shadows band.")
  tab.click("Depth losses 2")
  expect tab.texts(css(".depth-loss h3"))
    == ["Pack to 8-bit: 10-bit → 8-bit", "Old scaler: 16F → 8-bit"]
  expect tab.texts(css(".depth-loss p")) == [
    "On Night photo → Old scaler.",
    "sRGB sampler comes later, but its 16 bits can't bring back what's lost here.",
    "On Night photo → Old scaler.",
    "Pack to 10-bit comes later, but its 10 bits can't bring back what's lost here.",
  ]
  expect tab.count(css(".bits .lost")) == 2 + 8
  expect tab.texts(css(".lossy")) == ["Pack to 8-bit", "Old scaler"]
}

test "a loss says if its converter spoils, and a click anywhere on it selects its wire" {
  tab = open_tab("/")
  open_example(tab, "Hidden bottleneck")
  tab.click("Depth losses 2")
  expect tab.count(css(".depth-loss .spoils")) == 0
  tab.click(css("#stage-2"))
  tab.click("16F")
  expect tab.texts(css(".depth-loss h3"))
    == ["Pack to 8-bit: 10-bit → 8-bit", "Pack to 10-bit: 16F → 10-bit"]
  expect tab.texts(css(".depth-loss .spoils"))
    == ["Spoils: 8 bits, fewer than both ends", "Spoils: linear light in 10 bits"]
  tab.click("Close")
  tab.click(css(".depth-loss:first-of-type"))
  expect tab.texts(css("#inspector h2")) == ["Night photo → Old scaler"]
  tab.press_in("Pack to 10-bit: 16F → 10-bit", "enter")
  expect tab.texts(css("#inspector h2")) == ["Old scaler → Monitor"]
}

test "the board, a wire's settings and Depth losses agree on what each converter does" {
  chain: List<Text> = ["Decode sRGB", "Pack to 6-bit", "Pack to 10-bit"]
  var diagram = video_to_monitor(hdr, deep)
  diagram.set_chain(first_wire, stock_chain(chain))
  tab = open_diagram(diagram)
  expect tab.texts(css(".fitting.faulty")) == ["Decode sRGB"]
  expect tab.texts(css(".fitting.lossy")) == ["Pack to 6-bit"]
  expect tab.texts(css(".fitting:has(.spoil-mark)")) == chain
  select_wire(tab, "Video → Monitor")
  (banded, narrow) = ("Spoils: linear light in 10 bits", "Spoils: 6 bits, fewer than both ends")
  expect tab.texts(css("#inspector .spoils")) == [banded, narrow, banded]
  tab.click("Depth losses 1")
  expect tab.texts(css(".depth-loss h3")) == ["Pack to 6-bit: 10-bit → 6-bit"]
  expect tab.texts(css(".depth-loss .spoils")) == [narrow]
  expect tab.texts(css(".depth-loss p")) == [
    "On Video → Monitor.",
    "Pack to 10-bit comes later, but its 10 bits can't bring back what's lost here.",
  ]
}

test "a loss names the nearest step that widens it, though a further one was wired first" {
  var diagram = in_a_row(
    [
      (:buffer(:video), deep),
      (:scale(100), screen),
      (:scale(100), screen),
      (:output, Format(:srgb, :half, :opaque)),
    ],
    names: ["Video", "Shrink", "Zoom", "Monitor"],
  )

  diagram.connect(2, Socket(add_named(edit diagram, "TV", :output, deep), :main))
  tab = open_diagram(diagram)
  tab.click("Depth losses 1")
  expect tab.texts(css(".depth-loss h3")) == ["Shrink: 10-bit → 8-bit"]
  expect tab.texts(css(".depth-loss p"))
    == ["On Video → Shrink.", "TV comes later, but its 10 bits can't bring back what's lost here."]
}

test "a pipeline of one depth has no losses" {
  tab = open_tab("/")
  open_example(tab, "Matched but wrong")
  tab.click("Depth losses 0")
  expect tab.is_visible("No stage or inserted converter reduces bit depth.")
}

test "losses are listed on both of a blend's layers" {
  var diagram = in_a_row([(:buffer(:icon), linear), (:blend(100), client)])
  diagram.connect(1, Socket(2, :bottom))
  diagram.set_chain(Socket(2, :top), stock_chain(["Pack to 8-bit"]))
  diagram.set_chain(Socket(2, :bottom), stock_chain(["Pack to 10-bit"]))
  tab = open_diagram(diagram)
  tab.click("Depth losses 3")
  expect tab.texts(css(".depth-loss h3"))
    == ["Pack to 8-bit: 16F → 8-bit", "Pack to 10-bit: 16F → 10-bit", "Blend: 10-bit → 8-bit"]
  expect tab.texts(css(".depth-loss p")) == [
    "On Window buffer → Blend, top layer.",
    "On Window buffer → Blend, bottom layer.",
    "On Window buffer → Blend, bottom layer.",
  ]
  expect tab.texts(css(".lossy")) == ["Pack to 8-bit", "Pack to 10-bit", "Blend"]
}

test "each way to narrow is listed, on the way into every kind of socket" {
  var diagram = in_a_row([
    (:buffer(:icon), client),
    (:scale(200), client),
    (:blend(100), client),
    (:output, client),
  ])
  diagram.connect(1, Socket(3, :bottom))
  (half, ten, eight, six) = ("Widen to 16F", "Pack to 10-bit", "Pack to 8-bit", "Pack to 6-bit")
  chain = stock_chain([half, ten, eight, six, half, six, ten, six, half])
  for socket in diagram.wires.keys() { diagram.set_chain(socket, chain) }
  tab = open_diagram(diagram)
  tab.click("Depth losses 24")
  expect tab.texts(css(".depth-loss h3"))
    == ["Scale", "Blend", "Output", "Blend"].flat_map(stage => [
      "Pack to 10-bit: 16F → 10-bit",
      "Pack to 8-bit: 10-bit → 8-bit",
      "Pack to 6-bit: 8-bit → 6-bit",
      "Pack to 6-bit: 16F → 6-bit",
      "Pack to 6-bit: 10-bit → 6-bit",
      "{stage}: 16F → 8-bit",
    ])
}
