// One of a compositor's drawing stages.
import json { Json }
import ./format { Format, Pattern }

// The test picture that a window buffer holds.
pub table Card | label: Str {
  wallpaper    | "Wallpaper"
  window       | "Glass window"
  icon         | "Cloud icon"
  video        | "Color bars"
  lines        | "Fine lines"
  night        | "Dark gradient"
}

// Both of these are percentages.
pub type Zoom = Int where 25 <= it <= 400
pub type Opacity = Int where 0 <= it <= 100

pub type Kind = buffer(Card) | scale(Zoom) | blend(Opacity) | output

pub table Inlet | label: Str {
  main          | "input"
  top           | "top layer"
  bottom        | "bottom layer"
}

pub Card is Json
pub Kind is Json
pub Inlet is Json

pub fn Kind.label(self) -> Str {
  match self {
    :buffer(_) => "Window buffer"
    :scale(_) => "Scale"
    :blend(_) => "Blend"
    :output => "Output"
  }
}

pub fn Kind.inlets(self) -> List<Inlet> {
  match self {
    :buffer(_) => []
    :blend(_) => [:top, :bottom]
    :scale(_) | :output => [:main]
  }
}

pub fn Kind.has_outlet(self) -> Bool { self != :output }

pub fn Kind.has_ports_of(self, other: Kind) -> Bool {
  @inlets() == other.inlets() and @has_outlet() == other.has_outlet()
}

pub data Point is Json { x: F64 = 0.0, y: F64 = 0.0 }

pub fn Point.moved(self, right: F64, down: F64) -> Point { Point { x: @x + right, y: @y + down } }

// The examples and the buttons that add a stage use the same columns, so that their stages line up.
pub const column_width = 304.0

// A stage works in and writes its one format, and reads as `format_read_at` says. With
// `reads_any_depth` it reads other depths too, as a texture sampler does, and still writes its own.
pub data Stage is Json {
  name: Text,
  kind: Kind,
  format: Format,
  reads_any_depth: Bool = false,
  place: Point = Point {},
}

pub fn Stage.title(self) -> Text {
  if @name.is_blank() { @kind.label() } else { @name.trim() }
}

pub fn Stage.is_opaque_blend(self) -> Bool { @kind is :blend(_) and not @format.has_transparency() }

// What the stage takes the numbers at a socket to be. That's its own format, except that an opaque
// blend needs its top layer's opacity to lay it over the bottom one.
pub fn Stage.format_read_at(self, inlet: Inlet) -> Format {
  if @is_opaque_blend() and inlet == :top {
    Format { ..@format, alpha: :premultiplied }
  } else {
    @format
  }
}

// What one of the stage's sockets accepts.
pub fn Stage.takes(self, inlet: Inlet) -> Pattern {
  expected = @format_read_at(inlet)
  depth = if @reads_any_depth { none } else { some(expected.depth) }
  Pattern { curve: expected.curve, depth, alpha: expected.alpha }
}

// Each kind of stage as it starts out.
pub const new_stages: List<Stage> = [
  Stage { name: "Window", kind: :buffer(:window), format: Format(:srgb, :eight, :premultiplied) },
  Stage { name: "Scale", kind: :scale(150), format: Format(:linear, :half, :premultiplied) },
  Stage { name: "Blend", kind: :blend(100), format: Format(:linear, :half, :premultiplied) },
  Stage { name: "Output", kind: :output, format: Format(:srgb, :eight, :opaque) },
]
