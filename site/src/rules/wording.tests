import ./findings { check_wire, check_wires }
import ./helpers {
  Picks, Sketch, client, first_wire, in_a_row, linear, remove_picked, screen, set_format,
}
import ./mending { insert_all_chains, insert_offer }
import ./stage { Kind }
import ./stock { stock_chain }

test "a difference in depth alone has no symptom" {
  expect misreading("Panel", Pattern { depth: :six }, screen)
    == "Panel takes 6-bit, but gets sRGB 8-bit opaque."
}

test "a wire that drops needed transparency says so, and why nothing is proposed" {
  var diagram = in_a_row([(:buffer(:icon), client), (:scale(200), screen), (:blend(100), client)])
  diagram.set_chain(first_wire, stock_chain(["Drop alpha"]))
  finding = check_wires(diagram)[0]
  expect problem_text(diagram, finding) == "Drop alpha drops transparency that a later blend needs."
  advice = "Scale is opaque, so no chain can keep the transparency that a blend needs. Declare Scale with alpha."
  expect proposal_note(diagram, finding) == advice
  diagram.remove_converter("Drop alpha")
  expect proposal_note(diagram, check_wires(diagram)[0]) == advice
}

test "a converter is advised if the list lacks one that keeps transparency, or any that fits" {
  var diagram = in_a_row([(:buffer(:icon), client), (:output, linear)])
  diagram.remove_converter("Unpremultiply")
  expect proposal_note(diagram, check_wires(diagram)[0])
    == "Every chain that fits drops transparency that an output needs. Change a format, or add a converter."
  diagram.remove_converter("Drop alpha")
  expect proposal_note(diagram, check_wires(diagram)[0])
    == "No chain from your list fits. Change a format, or add a converter."
}

test "whatever needs the transparency is named, and an opaque output doesn't" {
  (middle, output, who) = each(
    (Kind.scale(200), client, "an output needs"),
    (Kind.blend(100), client, "a later blend and an output need"),
    (Kind.blend(100), screen, "a later blend needs"),
  )

  var diagram = in_a_row([(:buffer(:icon), client), (middle, client), (:output, output)])
  diagram.set_chain(diagram.wires.keys()[0], stock_chain(["Drop alpha"]))
  expect problem_text(diagram, check_wires(diagram)[0])
    == "Drop alpha drops transparency that {who}."
}

test "a socket is said to get what comes out of the wire's last converter" {
  var diagram = in_a_row([(:buffer(:icon), linear), (:output, screen)])
  diagram.set_chain(first_wire, stock_chain(["Drop alpha"]))
  expect problem_text(diagram, check_wires(diagram)[0])
    == "Output takes sRGB 8-bit opaque, but gets Linear 16F opaque. Expect murky midtones."
}

// Adds a converter that turns anything into just what the socket takes, so no other could do more.
fn can_a_converter_help(diagram: Diagram, socket: Socket) -> Bool {
  var helped = copy diagram
  wanted = diagram.stage(socket.stage).takes(socket.inlet)
  helped.put_converter("Direct", Converter("Direct", 0, Pattern {}, wanted))
  finding = check_wire(helped, socket) else return true
  finding.proposal() is not none
}

test "where there's no chain, the advice is to add a converter just if one could help" (
  sketch: Sketch,
  missing: Picks,
) {
  var diagram = sketch.diagram()
  remove_picked(edit diagram, missing)
  for finding in check_wires(diagram)
      .filter(it => it.state is :mismatch(_) and it.proposal() is none) {
    (socket, note) = (finding.socket, proposal_note(diagram, finding) else "")
    expect note.contains("add a converter") == can_a_converter_help(diagram, socket)
    if note.contains("add a converter") { continue }

    // The other advice has to lead somewhere too.
    stage = diagram.stage(socket.stage)
    expect stage.format.alpha == :opaque and note.ends_with("Declare {stage.title()} with alpha.")
    for alpha in [Alpha.straight, :premultiplied] {
      var declared = copy diagram
      set_format(edit declared, socket.stage, Format { ..stage.format, alpha })
      expect can_a_converter_help(declared, socket)
    }
  }
}

test "a wire that works is never told that no chain fits" (sketch: Sketch, missing: Picks) {
  var diagram = sketch.diagram()
  insert_all_chains(edit diagram, :cheapest)
  wires = copy diagram.wires
  remove_picked(edit diagram, missing)

  // As in an example, the wires hold stock converters that the list may lack.
  for socket, wire in wires { diagram.set_chain(socket, wire.chain) }
  for finding in check_wires(diagram).filter(it => it.state is not :mismatch(_)) {
    expect (proposal_note(diagram, finding) is none) == (finding.passed_over is none)
  }
}

test "a wire that works is told of a chain that drops transparency only beside the cheapest" {
  deep_client = Format(:srgb, :ten, :premultiplied)
  var diagram = in_a_row([(:buffer(:icon), deep_client), (:output, linear)])
  diagram.set_chain(first_wire, stock_chain([
    "Unpremultiply", "Decode sRGB", "Premultiply", "Widen to 16F",
  ]))
  expect proposal_note(diagram, check_wires(diagram)[0])
    == "Drop alpha + Pack to 8-bit + sRGB sampler would cost 3, but drops transparency that an output needs."
  insert_offer(edit diagram, first_wire, :cheapest)
  expect proposal_note(diagram, check_wires(diagram)[0]) is none
}
