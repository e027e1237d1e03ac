// The diagram that's open, and what's worked out from it.
import ./rules/examples { Example }
import ./rules/findings { check_wires }

pub var diagram = Example.fringes.diagram()
pub live findings = check_wires(@diagram)
