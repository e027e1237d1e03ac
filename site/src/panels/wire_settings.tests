import test_tabs { css, open_tab, role }
import ../helpers { select_wire }

with test_tabs

test "a converter that's taken out by hand is missed, and can be put back" {
  tab = open_tab("/")
  select_wire(tab, "Overlay → Monitor")
  expect tab.texts(css(".end-format span"))
    == ["Overlay gives", "Linear 16F premul", "Monitor takes", "sRGB 8-bit opaque"]
  tab.click("Take out Encode sRGB")
  expect tab.is_visible("Mismatches 4")
  tab.click("Add a converter by hand")
  tab.click(role(:menuitem, "Encode sRGB"))
  expect tab.texts(css("#inspector .name"))
    == ["Drop alpha", "Pack to 8-bit loses depth", "Encode sRGB"]
  expect tab.is_visible("Mismatches 3")
  expect tab.is_visible(
    "This wire works at a cost of 6, but Pack to 8-bit spoils the picture by giving linear light in 8 bits."
  )
}

test "dropping alpha by hand before a blend is a mismatch, which is mended by removing it" {
  tab = open_tab("/")
  tab.click(css("#socket-6-top"))
  tab.click("Add a converter by hand")
  tab.click(role(:menuitem, "Drop alpha"))
  expect tab.is_visible("Drop alpha drops transparency that a later blend needs.")
  tab.click("Remove chain on Icon zoom → Overlay, top layer")
  expect tab.is_visible("Mismatches 3") and tab.count(css("#inspector .name")) == 0
}

test "a wire is selected on the board or from its mismatch, and deleted" {
  tab = open_tab("/")
  tab.click(css(".wire:nth-child(4) .grip"))
  expect tab.texts(css("#inspector h2")) == ["Icon zoom → Overlay, top layer"]
  tab.click("Notes window → Desktop, top layer")
  tab.click("Delete wire")
  expect tab.is_visible("Desktop has no wire to its top layer.")
    and tab.count(css("#inspector")) == 0
}
