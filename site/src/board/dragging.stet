// A stage or a wire that's being dragged. The diagram changes only when it's let go, so a drag
// that's interrupted leaves nothing behind.
import page
import ../rules/diagram { Socket }
import ../rules/stage { Point }
import ../workspace
import ./layout { gap_to_stage, inlet_point, is_near_stage, outlet_point }
import ./viewport

// A press that strays by less than this many pixels is a click.
const slack = 4.0

pub type Grip = stage(Int) | outlet(Int) | socket(Socket)

data Drag {
  grip: Grip,
  pointer: Int,
  start: Point,
  now: Point,
  has_moved: Bool = false,
  is_on_board: Bool = true,
}

var drag: Drag? = none

// The wire that letting go now would make.
live new_wire = if @drag is some(drag) { wire_for(drag) } else { none }

pub live is_active = @drag is not none

pub fn grab(grip: Grip, event: PointerEvent) {
  if event.button != 0 { return }
  start = pointer_place(event) else return
  @drag = Drag { grip, pointer: event.id, start, now: start }
}

pub fn follow(event: PointerEvent) {
  if edit @drag is some(drag) and drag.pointer == event.id {
    drag.now = pointer_place(event) else return
    drag.is_on_board = is_on_board(event)
    distance = (drag.now.x - drag.start.x).hypot(drag.now.y - drag.start.y)
    if distance * viewport.placement.scale >= slack { drag.has_moved = true }
  }
}

pub fn let_go(event: PointerEvent) {
  if @drag?.pointer != event.id { return }
  if @new_wire is some((from, socket)) { workspace.connect(from, socket) }
  if @drag is some(Drag { grip: :stage(id), has_moved: true, .. }) {
    viewport.hold_still()
    workspace.edit_stage(id, it => it.place = place_of(id, it.place))
  }

  cancel()
}

pub fn cancel() { @drag = none }

// Returns where to draw a stage, which is under the pointer if it's being dragged.
pub fn place_of(id: Int, saved: Point) -> Point {
  if @drag is some(drag) and drag.grip == :stage(id) and drag.has_moved {
    saved.moved((drag.now.x - drag.start.x).round(), (drag.now.y - drag.start.y).round())
  } else {
    saved
  }
}

// Returns the ends of the wire that's being drawn, which snaps to the port that it would join.
pub fn loose_wire() -> (Point, Point)? {
  if @new_wire is some((from, socket)) { return (try outlet_of(from), try inlet_of(socket)) }
  held = try @drag
  match held.grip {
    :stage(_) => none
    :outlet(id) => (try outlet_of(id), held.now)
    :socket(socket) => (held.now, try inlet_of(socket))
  }
}

// A wire can be dropped anywhere on a stage, and goes to the nearest of its sockets.
fn wire_for(held: Drag) -> (Int, Socket)? {
  if not held.has_moved or not held.is_on_board { return none }
  id = try stage_at(held.now)
  stage = workspace.diagram.stage(id)
  match held.grip {
    :outlet(from) if from != id => {
      inlet =
        try stage.kind.inlets().min_by(it => (inlet_point(stage.place, it).y - held.now.y).abs())
      (from, Socket(id, inlet))
    }
    :socket(socket) if socket.stage != id and stage.kind.has_outlet() => (id, socket)
    else => none
  }
}

// Of two stages that overlap, the later one is on top.
fn stage_at(point: Point) -> Int? {
  diagram = workspace.diagram
  near = diagram.stages.keys().filter(it => is_near_stage(point, diagram.stage(it).place))
  near.reversed().min_by(it => gap_to_stage(point, diagram.stage(it).place))
}

// A key press can remove a stage in the middle of a drag.
fn outlet_of(id: Int) -> Point? { outlet_point(try workspace.diagram.stages.get(id)?.place) }

fn inlet_of(socket: Socket) -> Point? {
  inlet_point(try workspace.diagram.stages.get(socket.stage)?.place, socket.inlet)
}

fn is_on_board(event: PointerEvent) -> Bool {
  board = page.rect("#board") else return false
  0.0 <= event.client_x - board.x <= board.width and 0.0 <= event.client_y - board.y <= board.height
}

fn pointer_place(event: PointerEvent) -> Point? {
  board = try page.rect("#board")
  viewport.point_under(event.client_x - board.x, event.client_y - board.y)
}
