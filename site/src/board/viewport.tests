import test_tabs { BrowserTab, css, open_tab }
import ../helpers { open_diagram }
import ../rules/diagram { Diagram }
import ../rules/stage { Stage, new_stages }

fn shows_every_stage(tab: BrowserTab) -> Bool {
  board = tab.bounding_box(css("#board"))
  tab.bounding_boxes(css(".stage")).all(box => {
    board.x <= box.x <= board.x + board.width - box.width
      and board.y <= box.y <= board.y + board.height - box.height
  })
}

test "the whole diagram is in view at first, in a smaller window, and after Show everything"
    with test_tabs {
  tab = open_tab("/")
  expect shows_every_stage(tab)
  tab.resize(1000, 700)
  expect shows_every_stage(tab)
  tab.click("Zoom in")
  expect not shows_every_stage(tab)
  tab.click("Show everything")
  expect shows_every_stage(tab)
}

fn open_with_stages_at(places: [Point]) -> BrowserTab {
  var diagram = Diagram()
  for place in places { _ = diagram.add_stage(Stage { ..new_stages[0], place }) }
  open_diagram(diagram)
}

test "Show everything shows stages that are twenty columns apart" with test_tabs {
  tab = open_with_stages_at([Point {}, Point { x: 6080.0 }])
  tab.click("Show everything")
  expect shows_every_stage(tab)
  tab.click("Zoom in")
  tab.click("Zoom out")
  expect shows_every_stage(tab)
}

type Side = Int where 300 <= it <= 4000

test "a fitted view holds every stage" (corners: List<(i16, i16)>, across: Side, down: Side) {
  places = corners.map(((x, y)) => Point { x: F64(x), y: F64(y) })
  shown = fitted(bounds_of(places), F64(across), F64(down))
  (left, top) = shown.point_under(0.0, 0.0)
  (right, bottom) = shown.point_under(F64(across), F64(down))
  expect places.all(it => left <= it.x and it.x + layout.stage_width <= right)
  expect places.all(it => top <= it.y and it.y + layout.stage_height <= bottom)
}

test "dragging the background pans the diagram" with test_tabs {
  tab = open_tab("/")
  before = tab.bounding_box(css("#outlet-1"))
  tab.point_at(css("#board"), 5.0, 5.0)
  tab.pointer_down()
  tab.point_at(css("#board"), 65.0, 35.0)
  tab.pointer_up()
  after = tab.bounding_box(css("#outlet-1"))
  expect after.x.is_near(before.x + 60.0, 0.1) and after.y.is_near(before.y + 30.0, 0.1)
}
