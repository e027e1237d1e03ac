import ../rules/diagram { Socket }
import ../rules/examples { Example }
import ../rules/helpers { client, in_a_row, screen, set_format, window_on_desktop }
import ../rules/mending { insert_offer }
import ../rules/stock { stock_chain }

const gray = Color(100, 100, 100)

test "a pixel's error is its worst channel's, and one level is let off" {
  first_row = [Color(101, 99, 100), Color(103, 70, 100), Color(100, 100, 102), Color(105, 100, 100)]
  swatch = Swatch {
    result: Image.drawn_by((x, y) => if y == 0 and x < 4 { first_row[x] } else { gray }),
    reference: Image.drawn_by((_, _) => gray),
  }

  expect swatch.errors() == Errors { too_dark: 1, too_bright: 2, worst: 30 }
  expect swatch.difference().colors[..3] == [Color(0, 0, 0), Color(43, 86, 130), Color(74, 49, 18)]
}

test "the first example is wrong both ways, and matches at every stage once it's mended" {
  var diagram = Example.fringes.diagram()
  before = make_swatches(diagram).get(7)?.errors() else panic("the monitor")
  expect before.too_dark > 0 and before.too_bright > 0
  for socket in diagram.wires.keys() { insert_offer(edit diagram, socket, :cheapest) }
  for _, swatch in make_swatches(diagram) { expect swatch.errors().worst <= 1 }
}

test "clear pixels are shown over checkers up to the last stage that needs them, then over black" {
  (output, corners) = each((screen, [129, 129, 0, 0]), (client, [129, 129, 129, 129]))
  swatches = make_swatches(in_a_row([
    (:buffer(:icon), client),
    (:blend(100), client),
    (:scale(200), client),
    (:output, output),
  ]))
  expect swatches.values().map(it => it.result.at(0, 0).red) == corners
  expect swatches.values().map(it => it.reference.at(0, 0).red) == corners
}

test "an opaque blend shows what a premultiplied one does with Drop alpha after it" {
  var roundabout = window_on_desktop()
  set_format(edit roundabout, 3, client)
  roundabout.set_chain(Socket(4, :main), stock_chain(["Drop alpha"]))
  both = Swatch {
    result: make_swatches(window_on_desktop()).get(4)?.result else panic("the monitor"),
    reference: make_swatches(roundabout).get(4)?.result else panic("the monitor"),
  }

  expect both.errors().worst <= 1
}
