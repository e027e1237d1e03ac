// Follows the bit depth through every converter and stage, to list those that reduce it.
import ./diagram { Diagram, Socket, Wire }
import ./effects { Effect, effect_at, effects_along }
import ./meaning { narrows }
import ./spoiling { declared_ends, ends_of }

// One converter or stage. `position` counts along the chain of the wire into `socket`, and the
// position just past the last converter is the socket's own stage.
pub data Step { socket: Socket, position: Int, effect: Effect }

fn steps_along(diagram: Diagram, socket: Socket, wire: Wire) -> List<Step> {
  effects = effects_along(ends_of(diagram, socket), wire.chain)
  List.filled_by(effects.size, position => Step { socket, position, effect: effects[position] })
}

spec fn lists_all(losses: [Step], diagram: Diagram, socket: Socket) -> Bool {
  wire = diagram.wires.get(socket) else return false
  ends = declared_ends(diagram, socket) else return false
  every position in 0..=wire.chain.size {
    effect = effect_at(ends, wire.chain, position)
    if narrows(effect.input.depth, effect.output.depth) {
      losses.has(Step { socket, position, effect })
    }
  }
}

spec fn is_loss(step: Step, diagram: Diagram) -> Bool {
  wire = diagram.wires.get(step.socket) else return false
  ends = declared_ends(diagram, step.socket) else return false
  0 <= step.position <= wire.chain.size
    and step.effect == effect_at(ends, wire.chain, step.position)
    and narrows(step.effect.input.depth, step.effect.output.depth)
}

// The third rule: every converter and stage that reduces bit depth is listed, whatever follows. So
// that a list of everything won't do, nothing else is, and none twice.
pub spec fn are_the_losses(losses: [Step], diagram: Diagram) -> Bool {
  (every socket, _ in diagram.wires { lists_all(losses, diagram, socket) })
    and losses.all_distinct(loss => loss)
    and every loss in losses { is_loss(loss, diagram) }
}

pub fn depth_losses(diagram: Diagram) -> List<Step> {
  claim are_the_losses(result, diagram)

  var losses = List<Step>()
  for socket, wire in diagram.wires {
    invariant every loss in losses { is_loss(loss, diagram) and not _rest.has(loss.socket) }
    invariant losses.all_distinct(loss => loss)
    invariant every seen, _ in diagram.wires { _rest.has(seen) or lists_all(losses, diagram, seen) }

    losses += steps_along(diagram, socket, wire).filter(step => step.effect.loses_depth())
  }

  losses
}

pub fn Step.is_stage(self, diagram: Diagram) -> Bool {
  diagram.wires.get(@socket)?.chain.size == @position
}

// Returns the name of the step's converter or stage.
pub fn Step.name(self, diagram: Diagram) -> Text {
  diagram.wires.get(@socket)?.chain.get(@position)?.name else diagram.stage(@socket.stage).title()
}

// Returns the nearest later step that widens the pixels again, and so disguises the loss.
pub fn later_widening(diagram: Diagram, loss: Step) -> Step? {
  var sockets: List<Socket> = [loss.socket], next = 0
  while next < sockets.size {
    socket = sockets[next]
    next += 1
    for step in steps_along(diagram, socket, try diagram.wires.get(socket)) {
      is_later = socket != loss.socket or step.position > loss.position
      if is_later and step.effect.gains_depth() { return step }
    }

    for onward, wire in diagram.wires {
      if wire.from == socket.stage and not sockets.has(onward) { sockets.push(onward) }
    }
  }

  none
}
