import ./findings { check_wires }
import ./format { Format }
import ./helpers {
  Picks, Sketch, chains, client, deep, fanned_out, first_wire, hdr, in_a_row, linear,
  read_any_depth, remove_picked, screen,
}
import ./report { Report }
import ./stock { stock_chain }

test "inserting all chains goes on past a wire that has none, and leaves a costly one that works" {
  var diagram = in_a_row([
    (:buffer(:icon), client),
    (:scale(200), screen),
    (:blend(100), linear),
    (:output, screen),
  ])
  diagram.set_chain(Socket(3, :top), stock_chain(["Widen to 16F", "Decode sRGB"]))
  insert_all_chains(edit diagram)
  expect chains(diagram)
    == ["", "Widen to 16F, Decode sRGB", "Drop alpha, Encode sRGB, Pack to 8-bit"]
  expect check_wires(diagram).map(it => it.state) == [:mismatch(:socket_misreads), :clean]
}

test "inserting all clean chains leaves a wire that can't be clean, and a costly one that is" {
  var diagram = in_a_row([
    (:buffer(:night), hdr),
    (:scale(200), screen),
    (:scale(200), deep),
    (:scale(200), deep),
    (:output, screen),
  ])
  diagram.remove_converter("Widen to 16F")
  diagram.set_chain(Socket(3, :main), stock_chain(["Pack to 8-bit", "Pack to 10-bit"]))
  diagram.set_chain(Socket(4, :main), stock_chain(["Pack to 8-bit", "Pack to 10-bit"]))
  expect Report(diagram).clean_cost == 3
  insert_all_clean_chains(edit diagram)
  expect chains(diagram) == ["", "Pack to 8-bit, Pack to 10-bit", "", "Pack to 8-bit"]
}

test "Insert all clean chains is priced, unless it would do nothing or the same as the other" (
  sketch: Sketch,
  missing: Picks,
  is_mended_first: Bool,
) {
  var diagram = sketch.diagram()
  remove_picked(edit diagram, missing)
  if is_mended_first { insert_all_chains(edit diagram) }
  var mended = copy diagram, cleaned = copy diagram
  insert_all_chains(edit mended)
  insert_all_clean_chains(edit cleaned)
  if cleaned == diagram or cleaned == mended {
    expect Report(diagram).clean_cost is none
  } else {
    expect Report(diagram).clean_cost
      == cleaned.wires.values().flat_map(wire => wire.chain).sum(it => Int(it.cost))
  }
}

const decoding = stock_chain(["Unpremultiply", "sRGB sampler", "Premultiply"])

test "a chain that drops alpha isn't given to a wire that needs it, however much later" {
  var diagram = fanned_out("Window", client, [
    ("Model", :scale(100), linear),
    ("Spare", :scale(100), linear),
    ("Blend", :blend(100), linear),
    ("Before a blend", :scale(100), linear),
    ("Screenshot", :output, linear),
    ("Has it already", :blend(100), linear),
  ])
  diagram.connect(5, Socket(4, :bottom))
  dropping = stock_chain(["Drop alpha", "sRGB sampler"])
  diagram.set_chain(first_wire, dropping)
  diagram.set_chain(Socket(4, :top), stock_chain(["Premultiply"]))
  diagram.set_chain(Socket(7, :top), dropping)
  expect mismatches_like(diagram, first_wire) == [Socket(3, :main)]
  expect mismatches_like(diagram, Socket(7, :top)) == []
  mend_more_like(edit diagram, first_wire)
  dropped = "Drop alpha, sRGB sampler"
  expect chains(diagram) == [dropped, dropped, "Premultiply", "", "", dropped, ""]

  // A chain that keeps transparency mends all the rest.
  diagram.set_chain(first_wire, decoding)
  expect mismatches_like(diagram, first_wire).map(it => it.stage) == [4, 5, 6, 7]
}

test "an opaque blend's top socket is like a premultiplied one, and its bottom socket isn't" {
  var diagram = fanned_out("Window", client, [
    ("Model", :scale(100), linear),
    ("Desktop", :blend(100), Format(:linear, :half, :opaque)),
  ])
  diagram.connect(1, Socket(3, :bottom))
  diagram.set_chain(first_wire, decoding)
  expect mismatches_like(diagram, first_wire) == [Socket(3, :top)]
}

test "stages that read other depths are alike whatever depths they declare, and unlike the rest" {
  var diagram = fanned_out("Window", client, [
    ("Model", :scale(100), linear),
    ("Narrow", :scale(100), Format(:linear, :ten, :premultiplied)),
    ("Strict", :scale(100), linear),
  ])
  for id in [2, 3] { read_any_depth(edit diagram, id) }
  diagram.set_chain(first_wire, decoding)
  expect mismatches_like(diagram, first_wire) == [Socket(3, :main)]
}

test "a wire that has no converters, or has gone, mends nothing" {
  model = each(first_wire, Socket(9, :main))
  var diagram = fanned_out("Photo", screen, [("Left", :output, screen), ("Right", :output, screen)])
  diagram.set_chain(Socket(3, :main), stock_chain(["Pack to 6-bit"]))
  expect mismatches_like(diagram, model) == []
  mend_more_like(edit diagram, model)
  expect chains(diagram) == ["", "Pack to 6-bit"]
}

test "a stock converter that the list lacks is copied with the rest of its chain" {
  var diagram =
    fanned_out("Window", client, [("Model", :scale(100), linear), ("Like", :scale(100), linear)])
  diagram.remove_converter("sRGB sampler")
  diagram.set_chain(first_wire, decoding)
  mend_more_like(edit diagram, first_wire)
  expect diagram.wires.get(Socket(3, :main))?.chain == decoding
}
