import test_tabs { css, open_tab }
import ./helpers { open_example }
import ./rules/diagram_file { write_diagram }

with test_tabs

test "a change is kept after a reload, and so is its Undo" {
  tab = open_tab("/")
  tab.click("Replace chain on Weather icon → Icon zoom")
  tab.click("Insert all chains")
  tab.click("Undo")
  tab.reload()
  expect tab.is_visible("Mismatches 2")
}

test "a change is saved where it outlasts a crash" {
  tab = open_tab("/")
  tab.click("Add Blend")
  expect read_diagram(tab.stored(:unsent, "diagram") else "")?.stages.size == 8
}

test "what an earlier version saved is carried on, and stands in if the newer save is damaged" {
  earlier = write_diagram(Example.bottleneck.diagram())
  tab = open_tab("/")
  tab.store(:local, "diagram", earlier)
  tab.reload()
  tab.click("Add Blend")
  tab.reload()
  expect tab.texts(css(".stage strong")) == ["Night photo", "Old scaler", "Monitor", "Blend 1"]
  expect tab.stored(:local, "diagram") == earlier
  tab.store(:unsent, "diagram", "not JSON")
  tab.reload()
  expect tab.is_visible("The saved diagram couldn't be read, so this is an older one.")
  expect tab.count(css(".stage")) == 3
}

test "two tabs build on each other's changes, and neither can undo the other's" {
  (first, second) = (open_tab("/"), open_tab("/"))
  first.click("Replace chain on Weather icon → Icon zoom")
  first.click(css("#stage-3"))
  second.click(css("#stage-3"))
  second.click("Delete stage")
  expect first.is_visible("Mismatches 1") and second.is_visible("Mismatches 1")
  expect first.is_disabled("Undo") and first.count(css("#inspector")) == 0
}

test "the page works if what's saved is damaged, or if nothing can be saved" {
  tab = open_tab("/")
  tab.store(each(test_tabs.TabStorageArea.unsent, :local), "diagram", "not JSON")
  tab.reload()
  expect tab.is_visible("The saved diagram couldn't be read, so this is an example.")
  tab.set_storage_full(true)
  tab.click("Insert all chains")
  expect tab.is_visible("Mismatches 0")
}

test "a saved diagram with a forged converter is set aside" {
  // Only the wire's Premultiply is the last in its list.
  forged = write_diagram(Example.fringes.diagram())
    .replace(`{"alpha":"premultiplied"}}]`, `{"alpha":"opaque"}}]`)
  tab = open_tab("/")
  tab.store(:unsent, "diagram", forged)
  tab.reload()
  expect tab.is_visible("The saved diagram couldn't be read, so this is an example.")
  tab.click("Insert all chains")
  expect tab.stored(:unsent, "diagram.unread") == forged
}

test "an example that holds a deleted converter is kept, as is another that takes its name" {
  tab = open_tab("/")
  tab.click("Converters")
  tab.click("Edit Drop alpha")
  tab.click("Delete")
  open_example(tab, "Matched but wrong")
  tab.click("Replace")
  tab.reload()
  expect tab.is_visible("Inserted converters cost 1")
  tab.click("Converters")
  tab.click("Edit Decode PQ")
  tab.type("Converter name", " Drop alpha ")
  tab.click("Save")
  expect tab.is_visible("Mismatches 1")
  tab.reload()
  expect tab.is_visible("Inserted converters cost 7")
}
