// Puts a finding into words.
import ./converter { Converter, format_after, total_cost }
import ./diagram { Diagram, Socket }
import ./findings { Finding }
import ./format { Alpha, Curve, Format, Pattern }

pub fn wire_name(diagram: Diagram, socket: Socket) -> Text {
  wire = diagram.wires.get(socket) else return "No wire"
  ends = "{diagram.stage(wire.from).title()} → {diagram.stage(socket.stage).title()}"
  if socket.inlet == :main { ends } else { "{ends}, {socket.inlet.label}" }
}

table curve_symptom(actual: Curve, assumed: Curve) -> Str? {
  :srgb or :gamma22            | :linear                      => "washed-out colors"
  :pq                          | :linear or :srgb or :gamma22 => "washed-out colors"
  :linear                      | :srgb or :gamma22            => "murky midtones"
  :srgb                        | :gamma22                     => "crushed shadows"
  :gamma22                     | :srgb                        => "lifted shadows"
  :linear or :srgb or :gamma22 | :pq                          => "blown highlights"
  _                            | _                            => none
}

table alpha_symptom(actual: Alpha, assumed: Alpha) -> Str? {
  :premultiplied              | :straight      => "dark fringes"
  :straight                   | :premultiplied => "bright halos"
  :straight or :premultiplied | :opaque        => "opacity to be ignored"
  _                           | _              => none
}

fn misreading(reader: Str, takes: Pattern, given: Format) -> Text {
  assumed = takes.reading_of(given)
  possible = [curve_symptom(given.curve, assumed.curve), alpha_symptom(given.alpha, assumed.alpha)]
  symptoms = possible.filter_map(it => it).join(" and ")
  fact = "{reader} takes {takes.label()}, but gets {given.label()}."
  if symptoms.is_empty() { fact } else { "{fact} Expect {symptoms}." }
}

pub fn problem_text(diagram: Diagram, finding: Finding) -> Text {
  (start, chain) = (finding.job.start, finding.wire.chain[..])
  fault = finding.fault else return "This wire works, but its chain costs {total_cost(chain)}."
  match fault {
    :socket_misreads => {
      reader = diagram.stage(finding.socket.stage).title()
      misreading(reader, finding.job.socket, format_after(start, chain))
    }
    :converter_misreads(at) =>
      misreading(chain[at].name, chain[at].takes, format_after(start, chain[..at]))
    :drops_transparency(at) => "{chain[at].name} drops transparency that a later blend needs."
  }
}

// Says why there's no proposal, or why it isn't the very cheapest chain.
pub fn proposal_note(finding: Finding) -> Text? {
  match (finding.proposal, finding.passed_over) {
    (some(_), none) => none
    (some(_), some(chain)) =>
      "{names(chain)} would cost {total_cost(chain)}, but drops transparency that a blend needs."
    (none, some(_)) => "Every chain that fits drops transparency that a blend needs. Change a format, or add a converter."
    (none, none) => "No chain from your list fits. Change a format, or add a converter."
  }
}

fn names(chain: [Converter]) -> Text { chain.map(converter => converter.name).join(" + ") }
