// The formats and diagrams that tests share. Those that drive the page are in ../helpers.tests.
import ./converter { Converter }
import ./diagram { Diagram, Socket }
import ./format { Alpha, Curve, Depth, Format, Pattern }
import ./stage { Card, Kind, Point, Stage, column_width }
import ./stock { stock_converters }

pub const client = Format(:srgb, :eight, :premultiplied)
pub const straight = Format(:srgb, :eight, :straight)
pub const linear = Format(:linear, :half, :premultiplied)
pub const screen = Format(:srgb, :eight, :opaque)
pub const deep = Format(:srgb, :ten, :opaque)
pub const hdr = Format(:pq, :ten, :opaque)
pub const old_photo = Format(:gamma22, :eight, :opaque)

// The wire into the second stage of a row or a fan, unless that stage is a blend.
pub const first_wire = Socket(2, :main)

// Ids count from 1, and each stage gets a column of its own, so that a page test can click it.
pub fn add_named(edit diagram: Diagram, name: Str, kind: Kind, format: Format) -> Int {
  place = Point { x: F64(diagram.stages.size) * column_width }
  diagram.add_stage(Stage { name, kind, format, place })
}

// Wires the stages one after another, each into its first socket. The page calls a stage that's
// given no name by its kind.
pub fn in_a_row(stages: [(Kind, Format)], names: [Str] = []) -> Diagram {
  var diagram = Diagram()
  for i, (kind, format) in stages {
    id = add_named(edit diagram, names.get(i) else "", kind, format)
    if kind.inlets().first() is some(inlet) { diagram.connect(id - 1, Socket(id, inlet)) }
  }

  diagram
}

pub fn window_to_screenshot(scaler_format: Format = linear) -> Diagram {
  in_a_row([(:buffer(:window), client), (:scale(125), scaler_format), (:output, straight)], names: [
    "Window", "Scaler", "Screenshot",
  ])
}

pub fn photo_to_monitor(photo: Format, monitor: Format) -> Diagram {
  in_a_row([(:buffer(:night), photo), (:output, monitor)], names: ["Photo", "Monitor"])
}

pub fn photo_to_scaler(photo: Format) -> Diagram {
  in_a_row([(:buffer(:night), photo), (:scale(125), linear)], names: ["Photo", "Scaler"])
}

pub fn video_to_monitor(video: Format, monitor: Format) -> Diagram {
  in_a_row([(:buffer(:video), video), (:output, monitor)], names: ["Video", "Monitor"])
}

pub fn video_through_shrink(
  video: Format,
  shrink: Format,
  monitor: Format,
  card: Card = :video,
) -> Diagram {
  in_a_row([(:buffer(card), video), (:scale(100), shrink), (:output, monitor)], names: [
    "Video", "Shrink", "Monitor",
  ])
}

// Desktop is an opaque blend, and its id is 3.
pub fn window_on_desktop(window_format: Format = client) -> Diagram {
  var diagram = Diagram()
  window = add_named(edit diagram, "Window", :buffer(:window), window_format)
  wallpaper = add_named(edit diagram, "Wallpaper", :buffer(:wallpaper), screen)
  desktop = add_named(edit diagram, "Desktop", :blend(100), screen)
  monitor = add_named(edit diagram, "Monitor", :output, screen)
  diagram.connect(window, Socket(desktop, :top))
  diagram.connect(wallpaper, Socket(desktop, :bottom))
  diagram.connect(desktop, Socket(monitor, :main))
  diagram
}

// The same wiring, with a 10-bit window, a blend in linear light and an HDR monitor.
pub fn window_on_hdr_desktop() -> Diagram {
  var diagram = window_on_desktop(window_format: Format(:srgb, :ten, :premultiplied))
  set_format(edit diagram, 3, linear)
  set_format(edit diagram, 4, hdr)
  diagram
}

// Mail, Chat and Notes have the ids 1 to 3, and the blends Lower and Upper 4 and 5.
pub fn three_windows() -> Diagram {
  var diagram = Diagram()
  mail = add_named(edit diagram, "Mail", :buffer(:window), client)
  chat = add_named(edit diagram, "Chat", :buffer(:window), client)
  notes = add_named(edit diagram, "Notes", :buffer(:window), client)
  lower = add_named(edit diagram, "Lower", :blend(100), linear)
  upper = add_named(edit diagram, "Upper", :blend(100), linear)
  diagram.connect(mail, Socket(lower, :top))
  diagram.connect(chat, Socket(lower, :bottom))
  diagram.connect(notes, Socket(upper, :top))
  diagram.connect(lower, Socket(upper, :bottom))

  // In a row, Notes would hide the converters on Chat's wire.
  for (id, column, row) in [
    (notes, 0, 0),
    (mail, 0, 2),
    (chat, 0, 4),
    (lower, 1, 3),
    (upper, 2, 1),
  ] {
    place = Point { x: F64(column) * column_width, y: F64(row * 90) }
    diagram.replace_stage(id, Stage { ..diagram.stage(id), place })
  }

  diagram
}

// The source's id is 1, and each of the stages after it has the source in its first socket.
pub fn fanned_out(name: Str, format: Format, stages: [(Str, Kind, Format)]) -> Diagram {
  var diagram = Diagram()
  source = add_named(edit diagram, name, :buffer(:window), format)
  for (title, kind, declared) in stages {
    diagram.connect(
      source,
      Socket(add_named(edit diagram, title, kind, declared), kind.inlets()[0]),
    )
  }

  diagram
}

pub fn set_format(edit diagram: Diagram, id: Int, format: Format) {
  diagram.replace_stage(id, Stage { ..diagram.stage(id), format })
}

pub fn read_any_depth(edit diagram: Diagram, id: Int) {
  diagram.replace_stage(id, Stage { ..diagram.stage(id), reads_any_depth: true })
}

// Returns each wire's converters, as in "Drop alpha, sRGB sampler".
pub fn chains(diagram: Diagram) -> List<Text> {
  diagram.wires.map((_, wire) => wire.chain.map(it => it.name).join(", "))
}

// Generated numbers pick among the earlier stages and the stock converters, so that every sketch is
// of a diagram, and most are well wired.
pub type Picks = List<u8> where it.size <= 5
pub data WireSketch { from: u8, chain: Picks }
pub data StageSketch { kind: Kind, format: Format, reads_any_depth: Bool, wires: [WireSketch; 2] }
pub type StageSketches = List<StageSketch> where it.size <= 4
pub data Sketch { window: Format, blend: Format, layers: [WireSketch; 2], later: StageSketches }

// It starts with a window and a blend, so there's always a picture, and a wire into each layer.
pub fn Sketch.diagram(self) -> Diagram {
  var diagram = in_a_row([(:buffer(:window), @window)])
  blend = StageSketch { kind: :blend(70), format: @blend, reads_any_depth: false, wires: @layers }
  for sketch in [blend] + @later { add_sketched(edit diagram, sketch) }
  diagram
}

fn add_sketched(edit diagram: Diagram, sketch: StageSketch) {
  earlier = diagram.stages.size
  id = diagram.add_stage(Stage {
    name: "Stage {earlier + 1}",
    kind: sketch.kind,
    format: sketch.format,
    reads_any_depth: sketch.reads_any_depth,
  })

  for i, inlet in sketch.kind.inlets() {
    (wire, socket) = (sketch.wires[i], Socket(id, inlet))

    // An output has no outlet, so picking one leaves the socket empty.
    diagram.connect(earlier - wire.from % earlier, socket) catch _ { continue }
    diagram.set_chain(socket, picked(wire.chain))
  }
}

fn picked(picks: Picks) -> List<Converter> {
  picks.map(pick => stock_converters[pick % stock_converters.size])
}

pub fn remove_picked(edit diagram: Diagram, picks: Picks) {
  for converter in picked(picks) { diagram.remove_converter(converter.name) }
}

// Every pattern that the converter form can describe.
pub fn all_patterns() -> List<Pattern> {
  var patterns = List<Pattern>()
  for curve in Curve.all.map(it => some(it)) + [none] {
    for depth in Depth.all.map(it => some(it)) + [none] {
      for alpha in Alpha.all.map(it => some(it)) + [none] {
        patterns.push(Pattern { curve, depth, alpha })
      }
    }
  }

  patterns
}

// The harm: the page would trust one shader to change the curve of straight pixels and of
// premultiplied ones, though those need different sums.
pub fn could_hide_fringes(converter: Converter) -> Bool {
  Curve.all.any(curve => Depth.all.any(depth => [Alpha.straight, :premultiplied].all(alpha => {
    given = Format(curve, depth, alpha)
    converter.takes.accepts(given) and converter.output(given).curve != curve
  })))
}
