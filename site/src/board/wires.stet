// A wire, and the converters that are stacked on it.
import ../rules/converter { format_after }
import ../rules/diagram { Socket, Wire }
import ../rules/format { Format }
import ../rules/stage { Point }
import ../workspace
import ./layout { fitting_height, fitting_width, pipe_path, stack_corner, stack_ends }
import ./pipe { Pipe }

// A wire as it lies on the board. `format` is what its source puts into it.
pub data Run { key socket: Socket, wire: Wire, format: Format, start: Point, end: Point }

pub view Pipes(run: Run) {
  chain = run.wire.chain

  <g class="wire">
    if chain.is_empty() {
      <Pipe path={pipe_path(run.start, run.end)} format={run.format}/>
    } else {
      (entry, exit) = stack_ends(run.start, run.end, chain.size)
      <Pipe path={pipe_path(run.start, entry)} format={run.format}/>
      <Pipe path={pipe_path(exit, run.end)} format={format_after(run.format, chain)}/>
    }
  </g>
}

pub view Fittings(run: Run) {
  chain = run.wire.chain

  if chain.is_empty() { return }

  fault = workspace.findings.first_where(it => it.socket == run.socket)?.fault
  corner = stack_corner(run.start, run.end, chain.size)

  <div
    class="fittings"
    style.left="{corner.x}px"
    style.top="{corner.y}px"
    style.width="{fitting_width}px"
  >
    for at, converter in chain key at {
      <span
        class="fitting curve-{format_after(run.format, chain[..at + 1]).curve.name}"
        class.faulty={fault == :converter_misreads(at) or fault == :drops_transparency(at)}
        style.height="{fitting_height}px"
      >
        {converter.name}
      </span>
    }
  </div>
}
