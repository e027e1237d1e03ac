import ./findings { check_wires }
import ./helpers {
  Picks, Sketch, chains, client, deep, hdr, in_a_row, linear, remove_picked, screen,
}
import ./report { Report }
import ./stock { stock_chain }

test "inserting all chains goes on past a wire that has none, and leaves a costly one that works" {
  var diagram = in_a_row([
    (:buffer(:icon), client),
    (:scale(200), screen),
    (:blend(100), linear),
    (:output, screen),
  ])
  diagram.set_chain(Socket(3, :top), stock_chain(["Widen to 16F", "Decode sRGB"]))
  insert_all_chains(edit diagram, :cheapest)
  expect chains(diagram)
    == ["", "Widen to 16F, Decode sRGB", "Drop alpha, Encode sRGB, Pack to 8-bit"]
  expect check_wires(diagram).map(it => it.state) == [:mismatch(:socket_misreads), :clean]
}

test "inserting all clean chains leaves a wire that can't be clean, and a costly one that is" {
  var diagram = in_a_row([
    (:buffer(:night), hdr),
    (:scale(200), screen),
    (:scale(200), deep),
    (:scale(200), deep),
    (:output, screen),
  ])
  diagram.remove_converter("Widen to 16F")
  diagram.set_chain(Socket(3, :main), stock_chain(["Pack to 8-bit", "Pack to 10-bit"]))
  diagram.set_chain(Socket(4, :main), stock_chain(["Pack to 8-bit", "Pack to 10-bit"]))
  expect Report(diagram).clean_cost == 3
  insert_all_chains(edit diagram, :clean)
  expect chains(diagram) == ["", "Pack to 8-bit, Pack to 10-bit", "", "Pack to 8-bit"]
}

test "Insert all clean chains is priced, unless it would do nothing or the same as the other" (
  sketch: Sketch,
  missing: Picks,
  is_mended_first: Bool,
) {
  var diagram = sketch.diagram()
  remove_picked(edit diagram, missing)
  if is_mended_first { insert_all_chains(edit diagram, :cheapest) }
  var mended = copy diagram, cleaned = copy diagram
  insert_all_chains(edit mended, :cheapest)
  insert_all_chains(edit cleaned, :clean)
  if cleaned == diagram or cleaned == mended {
    expect Report(diagram).clean_cost is none
  } else {
    expect Report(diagram).clean_cost
      == cleaned.wires.values().flat_map(wire => wire.chain).sum(it => Int(it.cost))
  }
}
