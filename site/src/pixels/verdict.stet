// What the page says of the stage that's being tested.
import ../rules/diagram { Diagram, Socket }
import ../rules/findings { Finding, check_wires }
import ../rules/flow { flows }
import ../rules/wire_meaning { is_clean }
import ./swatch { Errors, tolerance }

// Only `matches` is green. With `hides_fault` the pixels match too, but the wire into that socket
// is a mismatch or spoils.
pub type Verdict = matches | hides_fault(Socket) | differs

// It takes the findings so that the page needn't check the wires again.
pub fn verdict_at(diagram: Diagram, findings: [Finding], id: Int, errors: Errors) -> Verdict {
  claim (result == :differs) == (errors.worst > tolerance)

  // The harm: the all-clear is never given downstream of a fault. Nor is it kept back otherwise.
  claim if findings == check_wires(diagram) {
    (result == :matches)
      == (errors.worst <= tolerance and every socket, _ in diagram.wires {
        if flows(diagram.wires, socket.stage, id) { is_clean(diagram, socket) }
      })
  }

  claim if findings == check_wires(diagram) and errors.worst <= tolerance and result != :matches {
    result is :hides_fault(socket)
      and diagram.wires.has(socket)
      and flows(diagram.wires, socket.stage, id)
      and not is_clean(diagram, socket)
  }

  if errors.worst > tolerance { return :differs }
  upstream = diagram.leading_to([id])
  for finding in findings {
    if finding.state != :clean and upstream.has(finding.socket.stage) {
      return :hides_fault(finding.socket)
    }
  }

  :matches
}
