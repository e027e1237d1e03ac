// Which part of the board is in view.
import extra/gestures { Motion, Placement }
import ../rules/stage { Point }
import ../workspace
import ./layout { Bounds, bounds_of }

const margin = 16.0
const tray_height = 36.0
const least_scale = 0.15
const greatest_scale = 2.5
const least_fitted_scale = 0.001
const greatest_fitted_scale = 1.25

var width = 1000.0
var height = 500.0

// The whole diagram is kept in view until the view is moved by hand.
var moved_to: Placement? = none

live whole_view = fitted(diagram_bounds(), @width, @height)
pub live placement = @moved_to else @whole_view

fn diagram_bounds() -> Bounds {
  bounds_of(workspace.diagram.stages.map((_, stage) => stage.place))
}

fn fitted(bounds: Bounds, across: F64, down: F64) -> Placement {
  room =
    min((across - 2.0 * margin) / bounds.width, (down - tray_height - 2.0 * margin) / bounds.height)
  scale = room.clamp(least_fitted_scale, greatest_fitted_scale)
  x = across / 2.0 - (bounds.left + bounds.width / 2.0) * scale
  y = (down + tray_height) / 2.0 - (bounds.top + bounds.height / 2.0) * scale
  Placement { x, y, scale }
}

pub fn resize(across: F64, down: F64) {
  @width = across
  @height = down
}

pub fn show_all() { @moved_to = none }

// Stops fitting the view, so that a stage stays where it's dropped.
pub fn hold_still() { @moved_to = @placement }

pub fn follow(motion: Motion) {
  var next = @placement
  furthest_out = min(least_scale, @whole_view.scale)
  next.follow(motion, min_scale: furthest_out, max_scale: greatest_scale)
  @moved_to = next
}

pub fn press(event: KeyEvent) {
  follow(gestures.key(event, @width, @height) else return)
  event.prevent_default()
}

pub fn zoom(factor: F64) {
  follow(Motion { x: @width / 2.0, y: @height / 2.0, scale: factor })
}

// Returns the point of the diagram that's drawn this far from the board's top left corner.
pub fn point_under(across: F64, down: F64) -> Point {
  (x, y) = @placement.point_under(across, down)
  Point { x, y }
}
