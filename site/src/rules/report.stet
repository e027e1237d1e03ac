// What the page says of a diagram. No other module can build a Report or change its lists, so what
// the views are given is what's proved here.
import ./depth_steps { Step, are_the_losses, depth_losses }
import ./diagram { Diagram }
import ./findings { Finding, check_wires }
import ./mending { is_cleaning_worth_offering, with_all_chains }
import ./wire_meaning { is_clean, works }

pub type Report {
  pub readonly findings: List<Finding>,
  pub readonly mismatch_count: Int,
  // No wire is a mismatch, and none spoils.
  pub readonly is_all_clean: Bool,
  pub readonly losses: List<Step>,
  // What all inserted converters would cost after Insert all clean chains, if that's offered.
  pub readonly clean_cost: Int?,
}

pub fn Report.new(diagram: Diagram) -> Report {
  claim result.findings == check_wires(diagram)
  claim result.mismatch_count == result.findings.count(it => not works(diagram, it.socket))
  claim are_the_losses(result.losses, diagram)
  claim if result.clean_cost is some(cost) {
    cost == with_all_chains(diagram, check_wires(diagram), :clean).inserted_cost()
  }

  // The harm: the page never gives the all-clear while a wire is broken.
  claim (result.mismatch_count == 0) == every socket, _ in diagram.wires { works(diagram, socket) }
  claim result.is_all_clean == every socket, _ in diagram.wires { is_clean(diagram, socket) }
  claim terminates

  findings = check_wires(diagram)
  mismatch_count = findings.count(it => it.state is :mismatch(_))
  is_all_clean = findings.all(it => it.state == :clean)
  clean_cost = if is_cleaning_worth_offering(findings) {
    some(with_all_chains(diagram, findings, :clean).inserted_cost())
  } else {
    none
  }

  Report { findings, mismatch_count, is_all_clean, losses: depth_losses(diagram), clean_cost }
}
