import ./cautions { cautions }
import ./format { Format }
import ./helpers { Sketch, hdr, in_a_row, linear, screen, set_format, window_on_hdr_desktop }
import ./stage { Inlet }
import ./stock { stock_chain }
import ./wording { wire_name }

// A slow model. It follows HDR pixels out of a stage along every path, to where they clip.
fn clips_after(diagram: Diagram, id: Int) -> List<Socket> {
  var found = List<Socket>()
  for socket, wire in diagram.wires {
    if wire.from != id { continue }
    var format = diagram.stage(id).format
    var given: List<Format> = [diagram.stage(socket.stage).format]
    for converter in wire.chain {
      format = converter.output(format)
      given.push(format)
    }

    is_kept = given.all(it => it.curve == :pq or it.depth == :half)
    found += if is_kept { clips_after(diagram, socket.stage) } else { [socket] }
  }

  found
}

test "each wire on which HDR pixels clip is named once, and no other" (sketch: Sketch, picks: u8) {
  var diagram = sketch.diagram()

  // Few drawn diagrams would carry HDR far, so most stages are given PQ and a shorter chain.
  for id, stage in copy diagram.stages {
    if (picks >> id) % 2 == 1 { continue }
    set_format(edit diagram, id, Format { ..stage.format, curve: :pq })
    for socket, wire in copy diagram.wires {
      if socket.stage == id { diagram.set_chain(socket, wire.chain[..wire.chain.size / 4]) }
    }
  }

  var clipping = List<Socket>()
  for id, stage in diagram.stages {
    if stage.kind is :buffer(_) and stage.format.curve == :pq {
      clipping += clips_after(diagram, id)
    }
  }

  names = diagram.wires.keys().filter(it => clipping.has(it)).map(it => wire_name(diagram, it))
  said = cautions(diagram).filter_map(it => it.strip_prefix("HDR highlights clip on "))
  expect said.map(it => copy it.cut_text(", where").0) == names
}

test "a blend is HDR by either layer, even if the other has clipped" {
  inlet = each(Inlet.top, Inlet.bottom)
  var diagram = window_on_hdr_desktop()
  for id in [1, 2] { set_format(edit diagram, id, hdr) }
  set_format(edit diagram, 4, screen)
  diagram.set_chain(Socket(3, inlet), stock_chain(["Decode PQ", "Widen to 16F"]))
  expect clipping_wires(diagram) == [Socket(3, inlet), Socket(4, :main)]
}

test "only a PQ buffer starts HDR, and not one in 16F, or a later PQ stage" {
  expect clipping_wires(in_a_row([
    (:buffer(:video), linear),
    (:scale(100), hdr),
    (:output, screen),
  ])) == []
}
