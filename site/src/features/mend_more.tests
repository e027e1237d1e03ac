// Builds a chain once, and gives it to the mismatches that are like its wire.
import test_tabs { BrowserTab, css, open_tab, role }
import ../helpers { chain_on, open_diagram, select_wire }
import ../rules/diagram { Diagram, Socket }
import ../rules/helpers as diagrams {
  fanned_out, first_wire, hdr, linear, screen, straight, three_windows,
}
import ../rules/stock { stock_chain }

with test_tabs

const by_hand: List<Text> = ["Widen to 16F", "Unpremultiply", "Decode sRGB", "Premultiply"]
const sampled: List<Text> = ["Unpremultiply", "sRGB sampler", "Premultiply"]
const mail = "Mail → Lower, top layer"
const chat = "Chat → Lower, bottom layer"
const notes = "Notes → Upper, top layer"

fn mend_button(tab: BrowserTab) -> List<Text> {
  tab.texts(css("#inspector button")).filter(it => it.starts_with("Mend"))
}

fn green_tabs(tab: BrowserTab) -> List<Text> { tab.texts(css("[role=tab]:has(.success)")) }

fn with_mail_built() -> Diagram {
  var diagram = three_windows()
  diagram.set_chain(Socket(4, :top), stock_chain(by_hand))
  diagram
}

test "a mismatch that's alike gets the chain in place of its own, and one that isn't is left" {
  tab = open_tab("/")
  tab.click("Insert chain on Notes window → Desktop, top layer")
  select_wire(tab, "Notes window → Desktop, top layer")
  expect tab.is_visible("Inserted converters cost 15")
  expect mend_button(tab) == ["Mend 1 more like this"]
  tab.click("Mend 1 more like this")
  expect chain_on(tab, "Weather icon → Icon zoom") == sampled
  expect tab.is_visible("Inserted converters cost 18") and tab.is_visible("Mismatches 1")
  expect tab.texts(css(".fault h3")) == ["Wallpaper → Desktop, bottom layer"]
  expect tab.texts(css("#inspector h2")) == ["Notes window → Desktop, top layer"]
  expect mend_button(tab) == []
}

test "a chain that's built by hand is copied in one step, and each copy is its wire's own" {
  tab = open_diagram(three_windows())
  tab.click(mail)
  for name in by_hand {
    expect mend_button(tab) == []
    tab.click("Add a converter by hand")
    tab.click(role(:menuitem, name))
  }

  expect tab.is_visible("Inserted converters cost 10")
  tab.click("Mend 2 more like this")
  expect tab.is_visible("Mismatches 0") and tab.is_visible("Inserted converters cost 30")
  expect tab.texts(css(".finding h3")) == [mail, chat, notes]
  expect tab.texts(css(".offer strong")) == List.filled(3, "Cheapest chain: 6")
  expect tab.texts(css(".offer .badge")) == List.filled(3, "clean")
  expect green_tabs(tab) == ["Mismatches 0", "Depth losses 0"]
  tab.click("Undo")
  expect tab.is_visible("Mismatches 2") and tab.is_visible("Inserted converters cost 10")
  expect mend_button(tab) == ["Mend 2 more like this"] and green_tabs(tab) == ["Depth losses 0"]
  tab.click("Redo")
  select_wire(tab, chat)
  tab.click("Take out Premultiply")
  expect chain_on(tab, chat) == ["Widen to 16F", "Unpremultiply", "Decode sRGB"]
  expect chain_on(tab, mail) == by_hand and chain_on(tab, notes) == by_hand
}

test "a wire that works is left alone, and one from another format isn't alike" {
  var diagram = with_mail_built()
  diagram.set_chain(Socket(4, :bottom), stock_chain(sampled))
  tab = open_diagram(diagram)
  select_wire(tab, mail)
  tab.click("Mend 1 more like this")
  expect chain_on(tab, chat) == sampled and chain_on(tab, notes) == by_hand
  expect tab.is_visible("Inserted converters cost 26")
  tab.click("Undo")
  tab.click(css("#stage-3"))
  tab.click("10-bit")
  select_wire(tab, mail)
  expect tab.is_visible("Mismatches 1") and mend_button(tab) == []
  tab.click(css("#socket-5-bottom"))
  expect tab.texts(css("#inspector h2")) == ["Lower → Upper, bottom layer"]
  expect mend_button(tab) == []
}

test "a socket that takes another format, or other depths too, isn't alike" {
  var diagram = fanned_out("Game", linear, [
    ("Left", :output, screen),
    ("Right", :output, screen),
    ("TV", :output, hdr),
  ])
  diagram.set_chain(first_wire, stock_chain(["Drop alpha", "Encode sRGB", "Pack to 8-bit"]))
  tab = open_diagram(diagram)
  select_wire(tab, "Game → Left")
  tab.click("Mend 1 more like this")
  expect tab.is_visible("Inserted converters cost 12")
  expect tab.texts(css(".fault h3")) == ["Game → TV"]
  tab.click("Depth losses 3")
  expect tab.texts(css(".depth-loss h3"))
    == ["Pack to 8-bit: 16F → 8-bit", "Pack to 8-bit: 16F → 8-bit", "TV: 16F → 10-bit"]
  tab.click("Undo")
  tab.click(css("#stage-3"))
  tab.click("Also reads other depths")
  select_wire(tab, "Game → Left")
  expect tab.is_visible("Mismatches 2") and mend_button(tab) == []
}

test "a chain that spoils is copied too, and the tab's 0 isn't green until both wires are clean" {
  var diagram = fanned_out("Photo", hdr, [("Left", :output, screen), ("Right", :output, screen)])
  diagram.set_chain(first_wire, stock_chain(["Decode PQ", "Encode sRGB", "Pack to 8-bit"]))
  tab = open_diagram(diagram)
  select_wire(tab, "Photo → Left")
  tab.click("Mend 1 more like this")
  expect tab.is_visible("Inserted converters cost 24") and tab.is_visible("Mismatches 0")
  expect tab.texts(css(".spoiled h3")) == ["Photo → Left", "Photo → Right"]
  expect tab.texts(css(".spoiled p")) == List.filled(
    2,
    "This wire works at a cost of 12, but Decode PQ spoils the picture by giving linear light in 10 bits.",
  )
  expect tab.texts(css("#clean-cost")) == ["With clean chains, the cost would be 26"]
  expect green_tabs(tab) == []
  tab.click("Insert all clean chains")
  expect tab.is_visible("Inserted converters cost 26") and green_tabs(tab) == ["Mismatches 0"]
}

test "a chain that drops alpha is neither offered nor given to a blend's wire" {
  var diagram = fanned_out("Window", straight, [
    ("Left", :output, screen),
    ("Right", :output, screen),
    ("Desktop", :blend(100), screen),
  ])
  diagram.connect(1, Socket(4, :bottom))
  diagram.set_chain(first_wire, stock_chain(["Drop alpha"]))
  tab = open_diagram(diagram)
  select_wire(tab, "Window → Left")
  tab.click("Mend 1 more like this")
  expect tab.texts(css(".fault h3"))
    == ["Window → Desktop, top layer", "Window → Desktop, bottom layer"]
  expect tab.is_visible("Inserted converters cost 2") and mend_button(tab) == []
}

test "the button fits a phone, works from the keyboard, and leaves the focus in the settings" {
  tab = open_diagram(with_mail_built())
  tab.resize(390, 800)
  tab.press_in("Converters on {mail}", "enter")
  expect not tab.overflows_horizontally(css("html"))
    and not tab.overflows_horizontally(css("aside"))
  tab.press_in("Add a converter by hand", "tab")
  expect tab.is_focused("Mend 2 more like this")
  tab.press("enter")
  expect tab.is_visible("Mismatches 0") and tab.is_focused(css("#inspector .chain-buttons"))
  tab.press("ctrl+z")
  expect mend_button(tab) == ["Mend 2 more like this"] and tab.is_disabled("Undo")
}
