// What the page says of a diagram. No other module can build a Report or change its lists, so what
// the views are given is what's proved here.
import ./depth_steps { Step, are_the_losses, depth_losses }
import ./diagram { Diagram }
import ./findings { Finding, check_wires, works }

pub type Report {
  pub readonly findings: List<Finding>,
  pub readonly mismatch_count: Int,
  pub readonly losses: List<Step>,
}

pub fn Report.new(diagram: Diagram) -> Report {
  claim result.findings == check_wires(diagram)
  claim result.mismatch_count == result.findings.count(it => not works(diagram, it.socket))
  claim are_the_losses(result.losses, diagram)

  // The harm: the page never gives the all-clear while a wire is broken.
  claim (result.mismatch_count == 0) == every socket, _ in diagram.wires { works(diagram, socket) }
  claim terminates

  findings = check_wires(diagram)
  mismatch_count = findings.count(it => it.fault is not none)
  Report { findings, mismatch_count, losses: depth_losses(diagram) }
}
