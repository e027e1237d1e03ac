// Follows the bit depth through every converter and stage, to list those that reduce it.
import ./converter { format_after }
import ./diagram { Diagram, Socket, Wire }
import ./format { Depth, Format }
import ./meaning { carried, narrows, spoilage }
import ./spoiling { Spoiler, declared_ends, ends_of }

// What one converter or stage does to the depth. `position` counts along the chain of the wire
// into `socket`, and the position just past the last converter is the socket's own stage.
pub data Step { socket: Socket, position: Int, from: Depth, to: Depth }

fn steps_along(diagram: Diagram, socket: Socket, wire: Wire) -> List<Step> {
  start = diagram.stage(wire.from).format
  end = diagram.stage(socket.stage).format
  List.filled_by(wire.chain.size + 1, position => {
    input = format_after(start, wire.chain[..position])
    output = wire.chain.get(position)?.output(input) else end
    Step { socket, position, from: input.depth, to: output.depth }
  })
}

// The depth after this many steps along a wire, of which the last is the stage at its end.
spec fn depth_after(start: Format, wire: Wire, end: Format, steps: Int) -> Depth {
  if 0 <= steps <= wire.chain.size { carried(start, wire.chain[..steps]).depth } else { end.depth }
}

spec fn lists_all(losses: [Step], diagram: Diagram, socket: Socket) -> Bool {
  wire = diagram.wires.get(socket) else return false
  start = diagram.stages.get(wire.from)?.format else return false
  end = diagram.stages.get(socket.stage)?.format else return false
  every position in 0..=wire.chain.size {
    from = depth_after(start, wire, end, position)
    to = depth_after(start, wire, end, position + 1)
    if narrows(from, to) { losses.has(Step { socket, position, from, to }) }
  }
}

spec fn is_loss(step: Step, diagram: Diagram) -> Bool {
  wire = diagram.wires.get(step.socket) else return false
  start = diagram.stages.get(wire.from)?.format else return false
  end = diagram.stages.get(step.socket.stage)?.format else return false
  0 <= step.position <= wire.chain.size
    and step.from == depth_after(start, wire, end, step.position)
    and step.to == depth_after(start, wire, end, step.position + 1)
    and narrows(step.from, step.to)
}

// The third rule: every converter and stage that reduces bit depth is listed, whatever follows. So
// that a list of everything won't do, nothing else is, and none twice.
pub spec fn are_the_losses(losses: [Step], diagram: Diagram) -> Bool {
  (every socket, _ in diagram.wires { lists_all(losses, diagram, socket) })
    and losses.all_distinct(loss => loss)
    and every loss in losses { is_loss(loss, diagram) }
}

pub fn depth_losses(diagram: Diagram) -> List<Step> {
  claim are_the_losses(result, diagram)

  var losses = List<Step>()
  for socket, wire in diagram.wires {
    invariant every loss in losses { is_loss(loss, diagram) and not _rest.has(loss.socket) }
    invariant losses.all_distinct(loss => loss)
    invariant every seen, _ in diagram.wires { _rest.has(seen) or lists_all(losses, diagram, seen) }

    losses += steps_along(diagram, socket, wire).filter(step => step.to.bits < step.from.bits)
  }

  losses
}

pub fn Step.is_stage(self, diagram: Diagram) -> Bool {
  diagram.wires.get(@socket)?.chain.size == @position
}

// Returns the name of the step's converter or stage.
pub fn Step.name(self, diagram: Diagram) -> Text {
  diagram.wires.get(@socket)?.chain.get(@position)?.name else diagram.stage(@socket.stage).title()
}

// Returns none unless the step is a converter that spoils the picture.
pub fn Step.spoiler(self, diagram: Diagram) -> Spoiler? {
  claim if diagram.wires.get(@socket) is some(wire)
      and declared_ends(diagram, @socket) is some(ends)
      and 0 <= @position < wire.chain.size {
    result?.reason == spoilage(carried(ends.source, wire.chain[..@position + 1]), ends)
  } else {
    result is none
  }

  chain = try diagram.wires.get(@socket)?.chain
  ends = ends_of(diagram, @socket)
  gives = (try chain.get(@position)).output(format_after(ends.source, chain[..@position]))
  Spoiler { at: @position, gives, reason: try ends.reason_against(gives) }
}

// Returns the nearest later step that widens the pixels again, and so disguises the loss.
pub fn later_widening(diagram: Diagram, loss: Step) -> Step? {
  var sockets: List<Socket> = [loss.socket], next = 0
  while next < sockets.size {
    socket = sockets[next]
    next += 1
    for step in steps_along(diagram, socket, try diagram.wires.get(socket)) {
      is_later = socket != loss.socket or step.position > loss.position
      if is_later and step.to.bits > step.from.bits { return step }
    }

    for onward, wire in diagram.wires {
      if wire.from == socket.stage and not sockets.has(onward) { sockets.push(onward) }
    }
  }

  none
}
