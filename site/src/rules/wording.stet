// Puts a wire and its finding into words.
import ./converter { Converter, format_after, total_cost }
import ./diagram { Diagram, Socket }
import ./findings { Fault, Finding }
import ./format { Alpha, Curve, Format, Pattern }
import ./spoiling { Reason }

pub fn wire_name(diagram: Diagram, socket: Socket) -> Text {
  wire = diagram.wires.get(socket) else return "No wire"
  ends = "{diagram.stage(wire.from).title()} → {diagram.stage(socket.stage).title()}"
  if socket.inlet == :main { ends } else { "{ends}, {socket.inlet.label}" }
}

table curve_symptom(actual: Curve, assumed: Curve) -> Str? {
  :srgb or :gamma22            | :linear                      => "washed-out colors"
  :pq                          | :linear or :srgb or :gamma22 => "washed-out colors"
  :linear                      | :srgb or :gamma22            => "murky midtones"
  :srgb                        | :gamma22                     => "crushed shadows"
  :gamma22                     | :srgb                        => "lifted shadows"
  :linear or :srgb or :gamma22 | :pq                          => "blown highlights"
  _                            | _                            => none
}

table alpha_symptom(actual: Alpha, assumed: Alpha) -> Str? {
  :premultiplied              | :straight      => "dark fringes"
  :straight                   | :premultiplied => "bright halos"
  :straight or :premultiplied | :opaque        => "opacity to be ignored"
  _                           | _              => none
}

fn misreading(reader: Str, takes: Pattern, given: Format) -> Text {
  assumed = takes.reading_of(given)
  possible = [curve_symptom(given.curve, assumed.curve), alpha_symptom(given.alpha, assumed.alpha)]
  symptoms = possible.filter_map(it => it).join(" and ")
  fact = "{reader} takes {takes.label()}, but gets {given.label()}."
  if symptoms.is_empty() { fact } else { "{fact} Expect {symptoms}." }
}

// Says what needs the transparency of a socket's wire, given that something does.
fn needed_transparency(diagram: Diagram, socket: Socket, blend: Str = "a blend") -> Text {
  readers = diagram.alpha_readers()
  blends = readers.filter(id => diagram.stage(id).kind != :output)
  outputs = readers.filter(id => diagram.stage(id).kind == :output)
  if not diagram.leading_to(outputs).has(socket.stage) {
    "transparency that {blend} needs"
  } else if diagram.leading_to(blends).has(socket.stage) {
    "transparency that {blend} and an output need"
  } else {
    "transparency that an output needs"
  }
}

// Says what's wrong with the format that a converter gives.
pub fn reason_text(reason: Reason, gives: Format) -> Text {
  match reason {
    :fewer_bits => "{gives.depth.bits} bits, fewer than both ends"
    :linear_light => "linear light in {gives.depth.bits} bits"
  }
}

pub fn problem_text(diagram: Diagram, finding: Finding) -> Text {
  chain = finding.wire.chain
  match finding.state {
    :mismatch(fault) => fault_text(diagram, finding, fault)
    :spoils(first) => {
      (name, reason) = (chain[first.at].name, reason_text(first.reason, first.gives))
      "This wire works at a cost of {total_cost(chain)}, but {name} spoils the picture by giving {reason}."
    }
    :clean => "This wire works, but its chain costs {total_cost(chain)}."
  }
}

fn fault_text(diagram: Diagram, finding: Finding, fault: Fault) -> Text {
  (start, chain) = (finding.job.start, finding.wire.chain[..])
  match fault {
    :socket_misreads => {
      reader = diagram.stage(finding.socket.stage).title()
      misreading(reader, finding.job.socket, format_after(start, chain))
    }
    :converter_misreads(at) =>
      misreading(chain[at].name, chain[at].takes, format_after(start, chain[..at]))
    :drops_transparency(at) => {
      needed = needed_transparency(diagram, finding.socket, blend: "a later blend")
      "{chain[at].name} drops {needed}."
    }
  }
}

// Says why a mismatch has no proposal, or why a proposal isn't the very cheapest chain.
pub fn proposal_note(diagram: Diagram, finding: Finding) -> Text? {
  if finding.state is not :mismatch(_) and finding.proposal() is none { return none }
  if finding.job.must_keep_transparency() and finding.job.socket.alpha == :opaque {
    stage = diagram.stage(finding.socket.stage).title()
    needed = needed_transparency(diagram, finding.socket)
    return "{stage} is opaque, so no chain can keep the {needed}. Declare {stage} with alpha."
  }

  match (finding.proposal(), finding.passed_over) {
    (some(_), none) => none
    (some(_), some(chain)) => {
      needed = needed_transparency(diagram, finding.socket)
      "{names(chain)} would cost {total_cost(chain)}, but drops {needed}."
    }
    (none, some(_)) => {
      needed = needed_transparency(diagram, finding.socket)
      "Every chain that fits drops {needed}. Change a format, or add a converter."
    }
    (none, none) => "No chain from your list fits. Change a format, or add a converter."
  }
}

fn names(chain: [Converter]) -> Text { chain.map(converter => converter.name).join(" + ") }
