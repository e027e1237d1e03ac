// The changes that put something else in place of a whole diagram or list.
import ./diagram { Diagram }
import ./examples { Example }
import ./stock { as_listed, stock_converters }

pub type Replacement = example(Example) | file(Diagram) | stock

pub fn Replacement.apply(self, edit diagram: Diagram) {
  match self {
    :example(example) => diagram = example.diagram(converters: diagram.converters)
    :file(other) => diagram = other
    :stock => for converter in stock_converters { diagram.put_converter(converter.name, converter) }
  }
}

pub data Question { title: Text, detail: Text }

const promise = "You can download what this replaces, with its converters, until you leave the page or press Replace again."
const warning = "What you replaced before will no longer be offered."

// Returns what to ask first, or none if nothing of the maintainer's own would be lost.
pub fn Replacement.question(self, diagram: Diagram, has_replaced_before: Bool) -> Question? {
  has_own_drawing = Example.all.all(it => it.diagram(converters: diagram.converters) != diagram)
  title: Text = match self {
    :example(_) if has_own_drawing => "Replace your diagram?"
    :file(_) if has_own_drawing or diagram.converters != stock_converters =>
      "Replace your diagram and your converters?"
    :stock if stock_converters.any(it => as_listed(it, diagram.converters) != it) =>
      "Replace the stock converters that you've changed?"
    else => return none
  }

  Question { title, detail: if has_replaced_before { "{promise} {warning}" } else { promise } }
}
