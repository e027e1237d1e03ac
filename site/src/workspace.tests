import test_tabs { css, open_tab }
import ./helpers { open_example }
import ./rules/diagram_file { write_diagram }

with test_tabs

test "a change is kept after a reload, and so is its Undo" {
  tab = open_tab("/")
  tab.click("Replace chain on Weather icon → Icon zoom")
  tab.click("Insert all chains")
  tab.click("Undo")
  tab.reload()
  expect tab.is_visible("Mismatches 2")
}

test "two tabs build on each other's changes, and neither can undo the other's" {
  (first, second) = (open_tab("/"), open_tab("/"))
  first.click("Replace chain on Weather icon → Icon zoom")
  first.click(css("#stage-3"))
  second.click(css("#stage-3"))
  second.click("Delete stage")
  expect first.is_visible("Mismatches 1") and second.is_visible("Mismatches 1")
  expect first.is_disabled("Undo") and first.count(css("#inspector")) == 0
}

test "the page works if what's saved is damaged, or if nothing can be saved" {
  tab = open_tab("/")
  tab.store(:local, "diagram", "not JSON")
  tab.reload()
  expect tab.is_visible("The saved diagram couldn't be read, so this is an example.")
  tab.set_storage_full(true)
  tab.click("Insert all chains")
  expect tab.is_visible("Mismatches 0")
}

test "a saved diagram with a forged converter is set aside" {
  // Only the wire's Premultiply is the last in its list.
  forged = write_diagram(Example.fringes.diagram())
    .replace(`{"alpha":"premultiplied"}}]`, `{"alpha":"opaque"}}]`)
  tab = open_tab("/")
  tab.store(:local, "diagram", forged)
  tab.reload()
  expect tab.is_visible("The saved diagram couldn't be read, so this is an example.")
  tab.click("Insert all chains")
  expect tab.stored(:local, "diagram.unread") == forged
}

test "an example that holds a deleted converter is kept, as is another that takes its name" {
  set_time_limit(120s)
  tab = open_tab("/")
  tab.click("Converters")
  tab.click("Edit Drop alpha")
  tab.click("Delete")
  open_example(tab, "Matched but wrong")
  tab.reload()
  expect tab.is_visible("Inserted converters cost 1")
  tab.click("Converters")
  tab.click("Edit Decode PQ")
  tab.type("Converter name", " Drop alpha ")
  tab.click("Save")
  expect tab.is_visible("Mismatches 1")
  tab.reload()
  expect tab.is_visible("Inserted converters cost 7")
}

test "a diagram isn't lost to a look at an example, and then a reload" {
  tab = open_tab("/")
  tab.click("Add Blend")
  open_example(tab, "Hidden bottleneck")
  tab.reload()
  expect tab.texts(css(".stage strong")).has("Blend 1")
}
