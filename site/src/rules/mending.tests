import ./findings { check_wires }
import ./helpers { client, in_a_row, linear, screen }
import ./stock { stock_chain }

test "inserting all chains goes on past a wire that has none, and leaves a costly one that works" {
  var diagram = in_a_row([
    (:buffer(:icon), client),
    (:scale(200), screen),
    (:blend(100), linear),
    (:output, screen),
  ])
  diagram.set_chain(Socket(3, :top), stock_chain(["Widen to 16F", "Decode sRGB"]))
  insert_all_chains(edit diagram)
  expect diagram.wires.map((_, wire) => wire.chain.map(it => it.name).join(", "))
    == ["", "Widen to 16F, Decode sRGB", "Drop alpha, Encode sRGB, Pack to 8-bit"]
  expect check_wires(diagram).map(it => it.fault) == [some(:socket_misreads), none]
}
