// Follows chains that spoil the picture, and the clean ones that are offered, as the page shows
// them.
import test_tabs { css }
import ./helpers { open_diagram }
import ./rules/diagram { Socket }
import ./rules/format { Format }
import ./rules/helpers as diagrams { hdr, photo_to_monitor, photo_to_scaler, screen }
import ./rules/stock { stock_chain }

with test_tabs

const only_wire = Socket(2, :main)
const deep = Format(:srgb, :ten, :opaque)

test "a converter that spoils is marked, whether it's proposed or inserted, and a mere loss isn't" {
  tab = open_diagram(photo_to_monitor(hdr, screen))
  expect tab.texts(css(".proposed .fitting")) == ["Decode PQ", "Encode sRGB", "Pack to 8-bit"]
  expect tab.texts(css(".fitting:has(.spoil-mark)")) == ["Decode PQ"]
  expect tab.texts(css(".finding li:has(.spoil-mark) .name")) == ["Decode PQ"]
  expect tab.texts(css(".finding .spoils")) == ["Spoils: linear light in 10 bits"]
  tab.click("Insert the missing converters on Photo → Monitor")
  tab.click("Converters on Photo → Monitor")
  expect tab.texts(css(".fitting:has(.spoil-mark)")) == ["Decode PQ"]
  expect tab.texts(css(".fitting.lossy")) == ["Pack to 8-bit"]
  expect tab.texts(css("#inspector li:has(.spoil-mark) .name")) == ["Decode PQ"]
  expect tab.texts(css("#inspector .spoils")) == ["Spoils: linear light in 10 bits"]
}

test "each converter that spoils is marked with its own reason, even in a mismatch" {
  var diagram = photo_to_scaler(deep)
  diagram.set_chain(only_wire, stock_chain(["Pack to 8-bit", "Decode sRGB", "Pack to 10-bit"]))
  tab = open_diagram(diagram)
  tab.click("Converters on Photo → Scaler")
  expect tab.is_visible("Mismatches 1") and tab.count(css(".fitting .spoil-mark")) == 3
  expect tab.texts(css("#inspector .spoils")) == [
    "Spoils: 8 bits, fewer than both ends",
    "Spoils: 8 bits, fewer than both ends",
    "Spoils: linear light in 10 bits",
  ]
}
