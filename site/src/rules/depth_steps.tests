import ./helpers { add_named, client, deep, first_wire, in_a_row, linear, screen }
import ./stock { stock_chain }

fn described(diagram: Diagram) -> List<Text> {
  depth_losses(diagram).map(loss => {
    widener = later_widening(diagram, loss)?.name(diagram) else "nothing"
    (from, to) = (loss.effect.input.depth, loss.effect.output.depth)
    "{loss.name(diagram)} {from.bits} to {to.bits}, widened by {widener}"
  })
}

test "widening isn't a loss" {
  expect described(in_a_row([(:buffer(:icon), client), (:scale(200), linear)])) == []
}

test "a narrow stage is listed though the pipeline ends deeper than it began" {
  diagram = in_a_row([
    (:buffer(:night), deep),
    (:scale(200), screen),
    (:blend(100), client),
    (:output, linear),
  ])
  expect described(diagram) == ["Scale 10 to 8, widened by Output"]
}

test "each narrow converter is listed though its own wire widens again" {
  var diagram = in_a_row([(:buffer(:night), deep), (:output, deep)])
  chain = stock_chain(["Widen to 16F", "Pack to 8-bit", "Pack to 6-bit", "Pack to 10-bit"])
  diagram.set_chain(first_wire, chain)
  expect described(diagram) == [
    "Pack to 8-bit 16 to 8, widened by Pack to 10-bit",
    "Pack to 6-bit 8 to 6, widened by Pack to 10-bit",
  ]
}

test "a blend is listed for each layer that it narrows" {
  var diagram = in_a_row([(:buffer(:icon), linear), (:blend(100), client)])
  bottom = add_named(edit diagram, "", :buffer(:night), deep)
  diagram.connect(bottom, Socket(2, :bottom))
  expect described(diagram)
    == ["Blend 16 to 8, widened by nothing", "Blend 10 to 8, widened by nothing"]
}
