import test_tabs { BrowserTab, css, open_blank_tab, open_tab }
import ../helpers { open_diagram }
import ../rules/examples { Example }
import ../rules/stage { Stage }

with test_tabs

// Icon zoom is at 304, 0, and its socket has a wire from Weather icon.
fn open_with_desktop_at(x: F64, y: F64) -> BrowserTab {
  var diagram = Example.fringes.diagram()
  diagram.replace_stage(5, Stage { ..diagram.stage(5), place: Point { x, y } })
  open_diagram(diagram)
}

fn hold_over(tab: BrowserTab, from: Str, to: Str) {
  tab.point_at(css(from), 6.0, 6.0)
  tab.pointer_down()
  tab.point_at(css(to), 40.0, 40.0)
}

test "a stage follows the pointer, the others stay, and one Undo puts it back" {
  tab = open_tab("/")
  (before, other) = (tab.bounding_box(css("#stage-1")), tab.bounding_box(css("#stage-7")))
  hold_over(tab, "#stage-1", "#stage-7")
  tab.pointer_up()
  after = tab.bounding_box(css("#stage-1"))
  expect after.x.is_near(other.x + 34.0, 1.0) and after.y.is_near(other.y + 34.0, 1.0)
  expect tab.bounding_box(css("#stage-7")) == other
  tab.click("Undo")
  expect tab.bounding_box(css("#stage-1")) == before and tab.is_disabled("Undo")
}

test "a wire is drawn from either end, and replaces the socket's old one" {
  tab = open_tab("/")
  tab.drag(css("#outlet-3"), css("#socket-6-bottom"))
  tab.drag(css("#socket-6-top"), css("#outlet-2"))
  expect tab.texts(css(".finding h3"))[3..]
    == ["Notes window → Overlay, top layer", "Wallpaper → Overlay, bottom layer"]
  expect tab.count(css(".wire")) == 6
}

test "a wire that would loop is refused, and one that's dropped on a buffer does nothing" {
  tab = open_tab("/")
  tab.drag(css("#outlet-6"), css("#stage-1"))
  tab.drag(css("#outlet-6"), css("#socket-4-main"))
  expect tab.is_visible("That wire would feed a stage its own output.")
  expect tab.is_disabled("Undo")
}

test "a click on a socket keeps its wire, though another stage is beside it" {
  tab = open_with_desktop_at(138.0, 50.0)
  tab.click("Icon zoom, input")
  expect tab.texts(css("#inspector h2")) == ["Weather icon → Icon zoom"]
}

test "a wire that's dropped anywhere on a stage goes to it, and not to its neighbor" {
  tab = open_with_desktop_at(each(146.0, 462.0), 0.0)
  for (id, socket) in [(4, "Icon zoom"), (5, "Desktop, top layer")] {
    target = css("#stage-{id}")
    box = tab.bounding_box(target)
    for across in [3.0, box.width / 2.0, box.width - 3.0] {
      tab.point_at(css("#outlet-3"), 6.0, 6.0)
      tab.pointer_down()
      tab.point_at(target, across, 20.0)
      tab.pointer_up()
      expect tab.texts(css(".finding h3")).has("Wallpaper → {socket}")
      tab.click("Undo")
    }
  }
}

test "a wire that's dropped off the board doesn't go to a stage that's hidden there" {
  tab = open_tab("/")
  tab.click("Zoom in")
  tab.click("Zoom in")
  (hidden, panel) = (tab.bounding_box(css("#stage-7")), tab.bounding_box(css("aside")))
  expect hidden.x > panel.x
  tab.point_at(css("#outlet-5"), 6.0, 6.0)
  tab.pointer_down()
  tab.point_at(css("aside"), hidden.x - panel.x + 40.0, hidden.y - panel.y + 40.0)
  tab.pointer_up()
  expect tab.is_disabled("Undo")
}

test "Escape drops a wire that's being drawn" {
  tab = open_tab("/")
  hold_over(tab, "#outlet-3", "#stage-7")
  expect tab.count(css(".loose")) == 1
  tab.press("escape")
  expect tab.count(css(".loose")) == 0
  tab.pointer_up()
  expect tab.is_disabled("Undo")
}

test "a stage that's deleted while its wire is held leaves no wire" {
  tab = open_tab("/")
  tab.click(css("#stage-3"))
  hold_over(tab, "#outlet-3", "#stage-7")
  tab.press("delete")
  tab.pointer_up()
  expect tab.count(css(".stage")) == 6 and tab.count(css(".wire")) == 5
}

test "a touch that the browser cancels moves nothing" {
  tab = open_blank_tab()
  tab.add_touch_screen()
  tab.visit("/")
  before = tab.bounding_box(css("#stage-1"))
  tab.finger_down(css("#stage-1"), 20.0, 20.0)
  tab.finger_move(css("#stage-6"), 20.0, 20.0)
  expect tab.bounding_box(css("#stage-1")) != before
  tab.cancel_touch()
  expect tab.bounding_box(css("#stage-1")) == before and tab.is_disabled("Undo")
}

test "the arrow keys move the stage that has the focus, and one Undo puts it back" {
  tab = open_tab("/")
  (before, other) = (tab.bounding_box(css("#stage-1")), tab.bounding_box(css("#stage-7")))
  tab.focus(css("#stage-1"))
  for key in ["left", "left", "down"] { tab.press(key) }
  after = tab.bounding_box(css("#stage-1"))
  expect after.x < before.x and after.y > before.y and tab.bounding_box(css("#stage-7")) == other
  tab.press_in(css("#stage-7"), "up")
  tab.click("Undo")
  expect tab.bounding_box(css("#stage-1")) == after
  tab.click("Undo")
  expect tab.bounding_box(css("#stage-1")) == before and tab.is_disabled("Undo")
}
