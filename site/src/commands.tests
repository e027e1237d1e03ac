import test_tabs { BrowserTab, css, open_blank_tab, open_tab }
import ./helpers { open_diagram, open_mended }
import ./rules/helpers as diagrams { first_wire, hdr, photo_to_monitor, screen }
import ./rules/stock { stock_chain }

with test_tabs

test "the keys delete, undo and redo, but leave a field its own Delete" {
  tab = open_tab("/")
  tab.click(css("#stage-7"))
  tab.press_in("Name", "delete")
  expect tab.count(css(".stage")) == 7
  tab.press_in(css("#stage-7"), "delete")
  expect tab.count(css(".stage")) == 6
  tab.press("ctrl+z")
  expect tab.count(css(".stage")) == 7
  tab.press("ctrl+shift+z")
  expect tab.count(css(".stage")) == 6
  tab.click(css("#stage-1"))
  tab.press("backspace")
  expect tab.count(css(".stage")) == 5
}

test "F shows everything and Escape deselects, from the side panel too" {
  tab = open_tab("/")
  as_opened = tab.bounding_boxes(css(".stage"))
  tab.click(css("#stage-4"))
  tab.click("Zoom in")
  tab.click("Converters")
  expect tab.bounding_boxes(css(".stage")) != as_opened
  tab.press("f")
  expect tab.bounding_boxes(css(".stage")) == as_opened and tab.is_visible(css("#inspector"))
  tab.press("escape")
  expect tab.count(css("#inspector")) == 0
}

const icon_wire = "Converters on Weather icon → Icon zoom"

test "Backspace in a menu, or Delete on a converter, leaves the selected wire" {
  tab = open_mended()
  tab.click(icon_wire)
  tab.click("Add a converter by hand")
  tab.press("d")
  tab.press("backspace")
  expect tab.count(css(".wire")) == 6
  tab.press("escape")
  tab.press_in("Take out Premultiply", "delete")
  expect tab.count(css(".wire")) == 6 and tab.is_visible("Inserted converters cost 19")
}

test "the keys leave a stage alone from the list or a swatch, and delete a wire that's clicked" {
  tab = open_mended()
  tab.click(css("#stage-4"))
  tab.click("Converters")
  tab.press_in("Edit Premultiply", "delete")
  tab.press_in(css("[aria-label=Result]"), "backspace")
  expect tab.count(css(".stage")) == 7
  tab.click("Mismatches 0")
  tab.click(icon_wire)
  tab.press("delete")
  expect tab.count(css(".wire")) == 5 and tab.is_visible("Inserted converters cost 13")
  tab.press_in("Converters", "ctrl+z")
  expect tab.is_visible("Inserted converters cost 19")
}

fn count_parts(tab: BrowserTab) -> Int { tab.count(css(".stage, .wire")) }

test "wherever Tab takes the focus off the board, neither key deletes the selection" {
  // Three keys are pressed at each of more than twenty stops.
  set_time_limit(5m)

  (part, topic) = each(
    ("#stage-2", "Mismatches 1"),
    ("#socket-2-main", "Depth losses 1"),
    ("#socket-2-main", "Converters"),
  )

  var diagram = photo_to_monitor(hdr, screen)
  diagram.set_chain(first_wire, stock_chain(["Pack to 8-bit"]))
  tab = open_diagram(diagram)
  tab.click(css(part))
  tab.click(topic)
  tab.focus("Examples")
  var stops = 0
  while stops == 0 or not tab.is_focused("Examples") {
    if tab.count(css("#board:focus-within")) == 0 {
      for key in ["delete", "backspace"] { tab.press(key) }
      expect count_parts(tab) == 3 and tab.is_visible(css("#inspector"))
    }

    tab.press("tab")
    stops += 1
  }

  expect stops > 20
}

test "after any click or tap on a stage or a wire, either key deletes it, wherever the focus was" {
  // Each of a run's eight deletions, and its Undo, draws every swatch again.
  set_time_limit(5m)

  (is_phone, key) = each((false, "delete"), (true, "backspace"))
  tab = open_blank_tab()
  if is_phone { tab.add_touch_screen() }
  tab.visit("/")
  if is_phone { tab.resize(390, 700) }
  for (part, left) in [
    (css("#stage-7"), 11),
    (css("#socket-4-main"), 12),
    (copy icon_wire, 12),
    (css(".wire:nth-child(4) .grip"), 12),
  ] {
    for (selected, control) in [("#stage-1", "Name"), ("#socket-7-main", "Take out Drop alpha")] {
      tab.click(css(selected))
      tab.focus(control)
      if is_phone { tab.tap(part) } else { tab.click(part) }
      tab.press(key)
      expect (part, control, count_parts(tab)) == (part, control, left)
      tab.click("Undo")
    }
  }
}
