// Follows chains that spoil the picture, and the clean ones that are offered, as the page shows
// them.
import test_tabs { BrowserTab, css, open_tab }
import ../helpers { matches, open_diagram, open_example, select_wire }
import ../rules/format { Format }
import ../rules/helpers as diagrams {
  deep, first_wire, hdr, old_photo, photo_to_monitor, photo_to_scaler, read_any_depth, screen,
  window_on_hdr_desktop,
}
import ../rules/stock { stock_chain }

with test_tabs

const clean_all = "Insert all clean chains"
const no_clean_chain = "Your list allows no clean chain."

// Returns each offer's converters and its price, as in "Decode 2.2; Cheapest chain: 3 clean".
fn offers(tab: BrowserTab) -> List<Text> {
  var found = List<Text>()
  for entry in 1..=tab.count(css(".finding")) {
    for offer in 1..=tab.count(css(".finding:nth-of-type({entry}) .offer")) {
      place = ".finding:nth-of-type({entry}) .offer:nth-of-type({offer})"
      names = tab.texts(css("{place} .name")).join(", ").replace(" loses depth", "")
      found.push("{names}; {tab.texts(css("{place} .spread > span"))[0]}")
    }
  }

  found
}

test "a converter that spoils is marked, whether it's proposed or inserted, and a mere loss isn't" {
  tab = open_diagram(photo_to_monitor(hdr, screen))
  expect tab.texts(css(".proposed .fitting")) == ["Decode PQ", "Encode sRGB", "Pack to 8-bit"]
  expect tab.texts(css(".fitting:has(.spoil-mark)")) == ["Decode PQ"]
  expect tab.texts(css(".finding li:has(.spoil-mark) .name")) == ["Decode PQ"]
  expect tab.texts(css(".finding .spoils")) == ["Spoils: linear light in 10 bits"]
  tab.click("Insert the missing converters on Photo → Monitor")
  select_wire(tab, "Photo → Monitor")
  expect tab.texts(css(".fitting:has(.spoil-mark)")) == ["Decode PQ"]
  expect tab.texts(css(".fitting.lossy")) == ["Pack to 8-bit"]
  expect tab.texts(css("#inspector li:has(.spoil-mark) .name")) == ["Decode PQ"]
  expect tab.texts(css("#inspector .spoils")) == ["Spoils: linear light in 10 bits"]
}

test "each converter that spoils is marked with its own reason, even in a mismatch" {
  var diagram = photo_to_scaler(deep)
  diagram.set_chain(first_wire, stock_chain(["Pack to 8-bit", "Decode sRGB", "Pack to 10-bit"]))
  tab = open_diagram(diagram)
  select_wire(tab, "Photo → Scaler")
  expect tab.is_visible("Mismatches 1") and tab.count(css(".fitting .spoil-mark")) == 3
  expect tab.texts(css("#inspector .spoils")) == [
    "Spoils: 8 bits, fewer than both ends",
    "Spoils: 8 bits, fewer than both ends",
    "Spoils: linear light in 10 bits",
  ]
}

test "a clean chain is offered beside a proposal that spoils, and draws the reference" {
  tab = open_diagram(photo_to_monitor(hdr, screen))
  expect offers(tab) == [
    "Decode PQ, Encode sRGB, Pack to 8-bit; Cheapest chain: 12",
    "Widen to 16F, Decode PQ, Encode sRGB, Pack to 8-bit; Cheapest clean chain: 13",
  ]
  expect not tab.is_visible(no_clean_chain)
  tab.click("Insert clean chain on Photo → Monitor")
  expect tab.count(css(".finding")) == 0
  expect tab.is_visible("Inserted converters cost 13")
    and tab.texts(css("#verdict span")) == [matches]
  tab.click("Depth losses 1")
  expect tab.texts(css(".depth-loss h3")) == ["Pack to 8-bit: 16F → 8-bit"]
  expect tab.count(css(".spoil-mark")) == 0
}

test "the page says if the list allows no clean chain, until it does" {
  tab = open_diagram(photo_to_monitor(old_photo, screen))
  tab.click("Converters")
  tab.click("Edit Widen to 16F")
  tab.click("Delete")
  tab.click("Mismatches 1")
  expect offers(tab) == ["Decode 2.2, Encode sRGB; Cheapest chain: 7"]
  expect tab.texts(css(".finding li:has(.spoil-mark) .name")) == ["Decode 2.2"]
  expect tab.is_visible(no_clean_chain) and not tab.is_visible(clean_all)
  tab.click("Undo")
  expect offers(tab) == [
    "Decode 2.2, Encode sRGB; Cheapest chain: 7",
    "Widen to 16F, Decode 2.2, Encode sRGB, Pack to 8-bit; Cheapest clean chain: 9",
  ]
  expect not tab.is_visible(no_clean_chain) and tab.is_visible(clean_all)
}

test "a new converter that makes a clean chain as cheap as the proposal takes its place" {
  tab = open_diagram(photo_to_monitor(old_photo, deep))
  expect offers(tab)[0] == "Pack to 10-bit, Decode 2.2, Encode sRGB; Cheapest chain: 8"
  tab.click("Converters")
  tab.click("New converter")
  tab.type("Converter name", "Table")
  tab.type("Cost to run", "7")
  tab.type("Takes curve", "Gamma 2.2")
  tab.type("Takes depth", "8-bit")
  tab.type("Takes alpha", "straight")
  tab.type("Gives curve", "sRGB")
  tab.click("Save")
  tab.click("Mismatches 1")
  expect offers(tab) == ["Table, Pack to 10-bit; Cheapest chain: 8 clean"]
  tab.click("Insert all chains")
  expect tab.texts(css(".fitting")) == ["Table", "Pack to 10-bit"]
}

test "a stage that reads other depths is an end in the format that it declares" {
  var diagram = photo_to_scaler(old_photo)
  read_any_depth(edit diagram, 2)
  tab = open_diagram(diagram)
  expect offers(tab)
    == ["Decode 2.2; Cheapest chain: 3", "Widen to 16F, Decode 2.2; Cheapest clean chain: 4"]
  expect tab.texts(css(".spoils")) == ["Spoils: linear light in 8 bits"]
  expect tab.count(css(".cautions")) == 0
  tab.click(css("#stage-2"))
  tab.click("8-bit")
  expect offers(tab) == ["Decode 2.2; Cheapest chain: 3 clean"]
  expect tab.count(css(".spoil-mark")) == 0
  expect tab.texts(css(".cautions p")) == ["Scaler holds linear light in 8 bits, so shadows band."]
}

test "a wire that works but spoils is listed, and is no mismatch" {
  tab = open_diagram(photo_to_monitor(hdr, screen))
  tab.click("Insert all chains")
  expect tab.is_visible("Inserted converters cost 12") and tab.is_visible("Mismatches 0")
  expect tab.texts(css("#verdict span"))[..2] == ["4.3% too dark", "3.5% too bright"]
  expect tab.texts(css(".finding p")) == [
    "This wire works at a cost of 12, but Decode PQ spoils the picture by giving linear light in 10 bits.",
  ]
  expect offers(tab)
    == ["Widen to 16F, Decode PQ, Encode sRGB, Pack to 8-bit; Cheapest clean chain: 13"]
  expect tab.count(css(".note, .no-clean-chain, .fault, .faulty")) == 0
  expect tab.texts(css(".cautions p")) == [
    "HDR highlights clip on Photo → Monitor, where they get a format that's neither PQ nor 16F.",
  ]
  tab.click("Use clean chain on Photo → Monitor")
  expect tab.is_visible("Inserted converters cost 13") and tab.count(css(".finding")) == 0
}

test "chains that suit a narrow stage spoil once it's declared deeper" {
  tab = open_tab("/")
  open_example(tab, "Hidden bottleneck")
  expect tab.count(css(".finding")) == 0
  expect tab.texts(css(".cautions p"))
    == ["Old scaler holds linear light in 8 bits, so shadows band."]
  tab.click(css("#stage-2"))
  tab.click("16F")
  expect tab.is_visible("Mismatches 0")
  expect tab.texts(css(".finding h3")) == ["Night photo → Old scaler", "Old scaler → Monitor"]
  expect tab.texts(css(".finding p")) == [
    "This wire works at a cost of 2, but Pack to 8-bit spoils the picture by giving 8 bits, fewer than both ends.",
    "This wire works at a cost of 5, but Pack to 10-bit spoils the picture by giving linear light in 10 bits.",
  ]
  expect offers(tab) == [
    "Widen to 16F, Decode sRGB; Cheapest clean chain: 5",
    "Encode sRGB, Pack to 10-bit; Cheapest clean chain: 5",
  ]
  expect tab.is_visible("Inserted converters cost 7")
  expect tab.is_visible("With clean chains, the cost would be 10")
  tab.click(clean_all)
  expect tab.is_visible("Inserted converters cost 10") and not tab.is_visible(clean_all)
  expect tab.texts(css("#verdict span")) == [matches]
}

fn open_by_hand(photo: Format, chain: [Str]) -> BrowserTab {
  var diagram = photo_to_scaler(photo)
  diagram.set_chain(first_wire, stock_chain(chain))
  open_diagram(diagram)
}

test "a clean wire is offered a cheaper clean chain, and never one that spoils" {
  tab = open_by_hand(deep, ["Widen to 16F", "Widen to 16F", "Decode sRGB"])
  expect tab.texts(css(".finding p")) == ["This wire works, but its chain costs 6."]
  expect offers(tab) == ["Widen to 16F, Decode sRGB; Cheapest clean chain: 5"]
  expect not tab.is_visible("Insert all chains") and not tab.is_visible(clean_all)
  tab.click("Use clean chain on Photo → Scaler")
  expect tab.is_visible("Inserted converters cost 5") and tab.count(css(".finding")) == 0
}

test "a costly wire that spoils is offered both prices, each with its own button" {
  (button, cost) = each(("Replace chain", 2), ("Use clean chain", 5))
  tab = open_by_hand(deep, ["Decode sRGB", "Widen to 16F", "Widen to 16F"])
  expect offers(tab) == [
    "Pack to 8-bit, sRGB sampler; Cheapest chain: 2",
    "Widen to 16F, Decode sRGB; Cheapest clean chain: 5",
  ]
  tab.click("{button} on Photo → Scaler")
  expect tab.is_visible("Inserted converters cost {cost}")
}

test "a chain that's both the cheapest and clean is offered once" {
  tab = open_by_hand(screen, ["Decode sRGB", "Widen to 16F"])
  expect offers(tab) == ["sRGB sampler; Cheapest chain: 1 clean"]
}

test "inserting all clean chains costs what it says, and is one step to undo" {
  tab = open_diagram(window_on_hdr_desktop())
  expect offers(tab) == [
    "Unpremultiply, Pack to 8-bit, sRGB sampler, Premultiply; Cheapest chain: 7",
    "Widen to 16F, Unpremultiply, Decode sRGB, Premultiply; Cheapest clean chain: 10",
    "sRGB sampler; Cheapest chain: 1 clean",
    "Drop alpha, Encode PQ, Pack to 10-bit; Cheapest chain: 9 clean",
  ]
  expect tab.texts(css(".fitting:has(.spoil-mark)")) == ["Pack to 8-bit"]
  expect tab.is_visible("With clean chains, the cost would be 20")
  tab.click(clean_all)
  expect tab.is_visible("Inserted converters cost 20") and tab.count(css(".finding")) == 0
  tab.click("Undo")
  expect tab.is_visible("Mismatches 3") and tab.is_disabled("Undo")
  tab.click("Insert all chains")
  expect tab.is_visible("Inserted converters cost 17")
  expect tab.is_visible("With clean chains, the cost would be 20")
}

test "Insert all clean chains is hidden where every proposal is clean" {
  tab = open_tab("/")
  expect tab.is_visible("Insert all chains") and not tab.is_visible(clean_all)
  expect tab.count(css(".offer .badge")) == 3 and tab.count(css(".offer")) == 3
  tab.click("Insert all chains")
  expect tab.is_visible("Inserted converters cost 19") and not tab.is_visible(clean_all)
}

test "both prices fit a phone, and either clean button works from the keyboard" {
  tab = open_diagram(photo_to_monitor(hdr, screen))
  tab.resize(390, 800)
  expect not tab.overflows_horizontally(css("html"))
    and not tab.overflows_horizontally(css("aside"))
  tab.press_in("Insert all chains", "tab")
  expect tab.is_focused(clean_all)
  tab.press("enter")
  expect tab.is_visible("Inserted converters cost 13") and tab.is_focused(css(".entries"))
  tab.click("Undo")
  tab.press_in("Insert chain on Photo → Monitor", "tab")
  expect tab.is_focused("Insert clean chain on Photo → Monitor")
  tab.press("enter")
  expect tab.is_visible("Inserted converters cost 13") and tab.is_focused(css(".entries"))
}

test "a wire that spoils and can't be made clean says just that, and is offered nothing" {
  var diagram = photo_to_monitor(old_photo, screen)
  diagram.remove_converter("Widen to 16F")
  diagram.set_chain(first_wire, stock_chain(["Decode 2.2", "Encode sRGB"]))
  tab = open_diagram(diagram)
  expect tab.is_visible("Mismatches 0") and tab.texts(css(".finding h3")) == ["Photo → Monitor"]
  expect tab.texts(css(".finding small")) == [no_clean_chain]
  expect offers(tab) == [] and not tab.is_visible(clean_all)
}
