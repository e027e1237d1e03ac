import ./diagram { Diagram, Socket }
import ./format { Format }
import ./stage { Kind, Stage }

pub const client = Format(:srgb, :eight, :premultiplied)
pub const linear = Format(:linear, :half, :premultiplied)
pub const screen = Format(:srgb, :eight, :opaque)

// Wires the stages one after another, each into its first socket. Their ids count from 1.
pub fn in_a_row(stages: [(Kind, Format)]) -> Diagram {
  var diagram = Diagram()
  for (kind, format) in stages {
    id = diagram.add_stage(Stage { name: "", kind, format })
    if kind.inlets().first() is some(inlet) { diagram.connect(id - 1, Socket(id, inlet)) }
  }

  diagram
}
