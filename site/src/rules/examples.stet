// Diagrams to start from. Each has one of the mistakes that compositors make.
import ./converter { Converter }
import ./diagram { Diagram, Socket }
import ./format { Format }
import ./stage { Inlet, Kind, Point, Stage, column_width }
import ./stock { as_listed, stock_chain }

pub table Example | title: Str          | summary: Str {
  fringes         | "Dark fringes"      | "A forgotten unpremultiply, and two missing decodes"
  video           | "Washed-out video"  | "HDR video that's taken for linear light"
  bottleneck      | "Hidden bottleneck" | "10 bits in and 10 bits out, and yet it bands"
  matching        | "Matched but wrong" | "Every wire fits, and the stages are at fault"
  blank           | "Empty diagram"     | "Start from nothing"
}

const client = Format(:srgb, :eight, :premultiplied)
const linear = Format(:linear, :half, :premultiplied)
const screen = Format(:srgb, :eight, :opaque)
const deep_screen = Format(:srgb, :ten, :opaque)

pub fn Example.diagram(self, converters: [Converter] = stock.stock_converters) -> Diagram {
  var diagram = Diagram(converters: converters)
  match self {
    :fringes => add_fringes(edit diagram)
    :video => add_video(edit diagram)
    :bottleneck => add_bottleneck(edit diagram)
    :matching => add_matching(edit diagram)
    :blank => {}
  }

  diagram
}

fn add_fringes(edit diagram: Diagram) {
  icon = diagram.add_stage(stage_at(0, 0, "Weather icon", :buffer(:icon), client))
  window = diagram.add_stage(stage_at(0, 2, "Notes window", :buffer(:window), client))
  wallpaper = diagram.add_stage(stage_at(0, 4, "Wallpaper", :buffer(:wallpaper), screen))
  zoom = diagram.add_stage(stage_at(1, 0, "Icon zoom", :scale(200), linear))
  desktop = diagram.add_stage(stage_at(1, 3, "Desktop", :blend(100), linear))
  overlay = diagram.add_stage(stage_at(2, 2, "Overlay", :blend(100), linear))
  monitor = diagram.add_stage(stage_at(3, 2, "Monitor", :output, screen))
  join(edit diagram, icon, zoom, :main, ["sRGB sampler", "Premultiply"])
  join(edit diagram, window, desktop, :top, [])
  join(edit diagram, wallpaper, desktop, :bottom, [])
  join(edit diagram, zoom, overlay, :top, [])
  join(edit diagram, desktop, overlay, :bottom, [])
  join(edit diagram, overlay, monitor, :main, ["Drop alpha", "Encode sRGB", "Pack to 8-bit"])
}

fn add_video(edit diagram: Diagram) {
  hdr = Format(:pq, :ten, :opaque)
  old_panel = Format(:gamma22, :six, :opaque)
  video = diagram.add_stage(stage_at(0, 0, "HDR video", :buffer(:video), hdr))
  wallpaper = diagram.add_stage(stage_at(1, 3, "Wallpaper", :buffer(:wallpaper), screen))
  shrink = diagram.add_stage(stage_at(1, 0, "Shrink", :scale(60), linear))
  desktop = diagram.add_stage(stage_at(2, 1, "Desktop", :blend(100), linear))
  panel = diagram.add_stage(stage_at(3, 1, "Laptop panel", :output, old_panel))
  join(edit diagram, video, shrink, :main, [])
  join(edit diagram, shrink, desktop, :top, [])
  join(edit diagram, wallpaper, desktop, :bottom, ["Widen to 16F", "Decode sRGB"])
  to_panel = ["Drop alpha", "Encode 2.2", "Pack to 8-bit", "Pack to 6-bit"]
  join(edit diagram, desktop, panel, :main, to_panel)
}

fn add_bottleneck(edit diagram: Diagram) {
  narrow = stage_at(1, 0, "Old scaler", :scale(125), Format(:linear, :eight, :opaque))
  photo = diagram.add_stage(stage_at(0, 0, "Night photo", :buffer(:night), deep_screen))
  scaler = diagram.add_stage(Stage { ..narrow, reads_any_depth: true })
  monitor = diagram.add_stage(stage_at(2, 0, "Monitor", :output, deep_screen))
  join(edit diagram, photo, scaler, :main, ["Pack to 8-bit", "sRGB sampler"])
  join(edit diagram, scaler, monitor, :main, ["Pack to 10-bit", "Encode sRGB"])
}

fn add_matching(edit diagram: Diagram) {
  straight = Format(:srgb, :eight, :straight)
  icon = diagram.add_stage(stage_at(0, 0, "Weather icon", :buffer(:icon), straight))
  wallpaper = diagram.add_stage(stage_at(1, 3, "Wallpaper", :buffer(:wallpaper), screen))
  zoom = diagram.add_stage(stage_at(1, 0, "Icon zoom", :scale(200), straight))
  desktop = diagram.add_stage(stage_at(2, 1, "Desktop", :blend(100), straight))
  monitor = diagram.add_stage(stage_at(3, 1, "Monitor", :output, screen))
  join(edit diagram, icon, zoom, :main, [])
  join(edit diagram, zoom, desktop, :top, [])
  join(edit diagram, wallpaper, desktop, :bottom, [])
  join(edit diagram, desktop, monitor, :main, ["Drop alpha"])
}

// A row is half as high as a stage needs, so that one can sit between two others.
fn stage_at(column: Int, row: Int, name: Str, kind: Kind, format: Format) -> Stage {
  Stage { name, kind, format, place: Point { x: F64(column) * column_width, y: F64(row * 76) } }
}

fn join(edit diagram: Diagram, from: Int, to: Int, inlet: Inlet, chain: [Str]) {
  diagram.connect(from, Socket(to, inlet)) catch _ { panic("an example's wires are sound") }
  converters = stock_chain(chain).map(it => as_listed(it, diagram.converters))
  diagram.set_chain(Socket(to, inlet), converters)
}
