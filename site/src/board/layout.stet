// Where things are on the board, before it's panned or zoomed.
import ../rules/stage { Inlet, Point }

pub const stage_width = 144.0
pub const stage_height = 138.0
pub const fitting_width = 108.0
pub const fitting_height = 21.0

pub table inlet_offset(inlet: Inlet) -> F64 {
  :top    => 54.0
  :main   => 76.0
  :bottom => 98.0
}

pub fn inlet_point(stage: Point, inlet: Inlet) -> Point { stage.moved(0.0, inlet_offset(inlet)) }

pub fn outlet_point(stage: Point) -> Point { stage.moved(stage_width, inlet_offset(:main)) }

// A wire's converters are stacked at its middle. Returns the stack's top left corner.
pub fn stack_corner(start: Point, end: Point, count: Int) -> Point {
  Point {
    x: (start.x + end.x - fitting_width) / 2.0,
    y: (start.y + end.y - fitting_height * F64(count)) / 2.0,
  }
}

// Returns where a wire enters the first converter of its stack, and where it leaves the last.
pub fn stack_ends(start: Point, end: Point, count: Int) -> (Point, Point) {
  entry = stack_corner(start, end, count).moved(0.0, fitting_height / 2.0)
  (entry, entry.moved(fitting_width, fitting_height * F64(count - 1)))
}

// Returns an SVG path that leaves and arrives heading right.
pub fn pipe_path(start: Point, end: Point) -> Text {
  reach = max((end.x - start.x).abs() / 2.0, 20.0)
  "M {start.x} {start.y} C {start.x + reach} {start.y} {end.x - reach} {end.y} {end.x} {end.y}"
}

pub data Bounds { left: F64, top: F64, width: F64, height: F64 }

// Returns the smallest box that holds stages at these places.
pub fn bounds_of(places: [Point]) -> Bounds {
  left = places.min_by(it => it.x)?.x else 0.0
  top = places.min_by(it => it.y)?.y else 0.0
  right = places.max_by(it => it.x)?.x else 0.0
  bottom = places.max_by(it => it.y)?.y else 0.0
  Bounds { left, top, width: right - left + stage_width, height: bottom - top + stage_height }
}

// Returns how far a point is to the left or right of a stage.
pub fn gap_to_stage(point: Point, stage: Point) -> F64 {
  (point.x - point.x.clamp(stage.x, stage.x + stage_width)).abs()
}

// Whether a point is on a stage, or close enough to be on one of its ports.
pub fn is_near_stage(point: Point, stage: Point) -> Bool {
  reach = 24.0
  gap_to_stage(point, stage) <= reach and 0.0 <= point.y - stage.y <= stage_height
}
