// A wire, and the converters that are stacked on it.
import ../rules/converter { Converter, format_after }
import ../rules/diagram { Socket, Wire }
import ../rules/effects { effects_along }
import ../rules/findings { Finding }
import ../rules/spoiling { Ends }
import ../rules/stage { Point }
import ../rules/wording { wire_name }
import ../spoil_mark { SpoilMark }
import ../workspace
import ./layout { fitting_height, fitting_width, pipe_path, stack_corner, stack_ends }
import ./pipe { Pipe }

// A wire as it lies on the board.
pub data Run {
  key socket: Socket,
  wire: Wire,
  ends: Ends,
  start: Point,
  end: Point,
  finding: Finding?,
}

// A bare wire shows the chain that's proposed for it, in outline.
fn Run.shown_chain(self) -> List<Converter> {
  if @wire.chain.is_empty() { @finding?.proposal() else [] } else { @wire.chain }
}

// Returns the position of the converter that makes the wire a mismatch, if one does.
fn Run.faulty_converter(self) -> Int? {
  match try @finding?.state {
    :mismatch(:converter_misreads(at) | :drops_transparency(at)) => at
    else => none
  }
}

pub view Pipes(run: Run) {
  count = run.shown_chain().size

  <g
    class="wire"
    class.selected={workspace.selection == :wire(run.socket)}
    on.pointerdown={workspace.select(:wire(run.socket))}
  >
    if count == 0 {
      <Pipe path={pipe_path(run.start, run.end)} format={run.ends.source}/>
    } else {
      (entry, exit) = stack_ends(run.start, run.end, count)
      <Pipe path={pipe_path(run.start, entry)} format={run.ends.source}/>
      <Pipe path={pipe_path(exit, run.end)} format={format_after(run.ends.source, run.wire.chain)}/>
    }
  </g>
}

pub view Fittings(run: Run) {
  chain = run.shown_chain()

  if chain.is_empty() { return }

  is_proposed = run.wire.chain.is_empty()
  effects = effects_along(run.ends, chain)
  name = wire_name(workspace.diagram, run.socket)
  corner = stack_corner(run.start, run.end, chain.size)

  <button
    class="plain fittings"
    class.selected={workspace.selection == :wire(run.socket)}
    class.proposed={is_proposed}
    aria-label={
      if is_proposed { "Insert the missing converters on {name}" } else { "Converters on {name}" }
    }
    data-tip={if is_proposed { some("Missing. Click to insert.") } else { none }}
    style.left="{corner.x}px"
    style.top="{corner.y}px"
    style.width="{fitting_width}px"
    on.click={
      if is_proposed {
        workspace.insert_offer(run.socket, :cheapest)
      } else {
        workspace.select(:wire(run.socket))
      }
    }
  >
    for at, converter in chain key at {
      effect = effects[at]
      spoils = effect.spoils is not none
      <span
        class="fitting curve-{effect.output.curve.name}"
        class.faulty={run.faulty_converter() == at}
        class.lossy={effect.loses_depth()}
        class.spoiling={spoils}
        style.height="{fitting_height}px"
      >
        if spoils { <SpoilMark/> }
        {converter.name}
      </span>
    }
  </button>
}
