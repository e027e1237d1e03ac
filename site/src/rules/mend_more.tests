import ./format { Format }
import ./helpers { chains, client, fanned_out, first_wire, linear, read_any_depth, screen }
import ./stock { stock_chain }

const decoding = stock_chain(["Unpremultiply", "sRGB sampler", "Premultiply"])

test "a chain that drops alpha isn't given to a wire that needs it, however much later" {
  var diagram = fanned_out("Window", client, [
    ("Model", :scale(100), linear),
    ("Spare", :scale(100), linear),
    ("Blend", :blend(100), linear),
    ("Before a blend", :scale(100), linear),
    ("Screenshot", :output, linear),
    ("Has it already", :blend(100), linear),
  ])
  diagram.connect(5, Socket(4, :bottom))
  dropping = stock_chain(["Drop alpha", "sRGB sampler"])
  diagram.set_chain(first_wire, dropping)
  diagram.set_chain(Socket(4, :top), stock_chain(["Premultiply"]))
  diagram.set_chain(Socket(7, :top), dropping)
  expect mismatches_like(diagram, first_wire) == [Socket(3, :main)]
  expect mismatches_like(diagram, Socket(7, :top)) == []
  mend_more_like(edit diagram, first_wire)
  dropped = "Drop alpha, sRGB sampler"
  expect chains(diagram) == [dropped, dropped, "Premultiply", "", "", dropped, ""]

  // A chain that keeps transparency mends all the rest.
  diagram.set_chain(first_wire, decoding)
  expect mismatches_like(diagram, first_wire).map(it => it.stage) == [4, 5, 6, 7]
}

test "an opaque blend's top socket is like a premultiplied one, and its bottom socket isn't" {
  var diagram = fanned_out("Window", client, [
    ("Model", :scale(100), linear),
    ("Desktop", :blend(100), Format(:linear, :half, :opaque)),
  ])
  diagram.connect(1, Socket(3, :bottom))
  diagram.set_chain(first_wire, decoding)
  expect mismatches_like(diagram, first_wire) == [Socket(3, :top)]
}

test "stages that read other depths are alike whatever depths they declare, and unlike the rest" {
  var diagram = fanned_out("Window", client, [
    ("Model", :scale(100), linear),
    ("Narrow", :scale(100), Format(:linear, :ten, :premultiplied)),
    ("Strict", :scale(100), linear),
  ])
  for id in [2, 3] { read_any_depth(edit diagram, id) }
  diagram.set_chain(first_wire, decoding)
  expect mismatches_like(diagram, first_wire) == [Socket(3, :main)]
}

test "a wire that has no converters, or has gone, mends nothing" {
  model = each(first_wire, Socket(9, :main))
  var diagram = fanned_out("Photo", screen, [("Left", :output, screen), ("Right", :output, screen)])
  diagram.set_chain(Socket(3, :main), stock_chain(["Pack to 6-bit"]))
  expect mismatches_like(diagram, model) == []
  mend_more_like(edit diagram, model)
  expect chains(diagram) == ["", "Pack to 6-bit"]
}

test "a stock converter that the list lacks is copied with the rest of its chain" {
  var diagram =
    fanned_out("Window", client, [("Model", :scale(100), linear), ("Like", :scale(100), linear)])
  diagram.remove_converter("sRGB sampler")
  diagram.set_chain(first_wire, decoding)
  mend_more_like(edit diagram, first_wire)
  expect diagram.wires.get(Socket(3, :main))?.chain == decoding
}
