// The buttons that add a stage.
import icons { Icon }
import ../rules/stage { Point, Stage, column_width, new_stages }
import ../workspace
import ./layout { stage_height, stage_width }
import ./viewport

const gap = 14.0

pub view Palette() {
  <div role="group" aria-label="Add a stage">
    for column, stage in new_stages key column {
      <button class="ghost" aria-label="Add {stage.kind.label()}" on.click={add(stage, column)}>
        <Icon name={icons.plus}/>{stage.kind.label()}
      </button>
    }
  </div>
}

fn add(stage: Stage, column: Int) {
  others = workspace.diagram.stages.values()
  workspace.add_stage(Stage {
    ..stage,
    name: free_name(others, stage.name),
    place: free_place(others, column),
  })

  viewport.show_all()
}

fn free_name(stages: [Stage], stem: Str) -> Text {
  var number = 1
  while stages.any(it => it.name == "{stem} {number}") { number += 1 }
  "{stem} {number}"
}

// Each kind has its own column, so that a new pipeline runs from left to right.
fn free_place(stages: [Stage], column: Int) -> Point {
  var place = Point { x: F64(column) * column_width }
  while stages.any(it => are_crowded(it.place, place)) { place.y += (stage_height + gap) / 2.0 }
  place
}

fn are_crowded(a: Point, b: Point) -> Bool {
  (a.x - b.x).abs() < stage_width + gap and (a.y - b.y).abs() < stage_height + gap
}
