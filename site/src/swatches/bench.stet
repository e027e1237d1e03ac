// The test swatches: one stage's result, its reference and their difference, with a probe.
import ../pixels/image { Color, Image }
import ../pixels/picture { height, width }
import ../pixels/swatch { Errors, Swatch, tolerance }
import ../pixels/verdict { verdict_at }
import ../rules/wording { wire_name }
import ../workspace
import ./image_canvas { ImageCanvas }
import ./scanline { Scanline }

// The probe starts on the edge of the first example's cloud.
var probe_x = 75
var probe_y = 31

// Until a stage is chosen, the first output is shown.
live watched = {
  stages = workspace.diagram.stages
  if workspace.tested_stage is some(id) {
    some(id)
  } else {
    stages.keys().min_by(id => if workspace.diagram.stage(id).kind == :output { 0 } else { 1 })
  }
}

pub view Bench() {
  <section class="bench" aria-label="Test swatches">
    if @watched is some(id) and workspace.swatches.get(id) is some(swatch) {
      <header>
        <h2>"Test swatches at"</h2>
        <select aria-label="Stage to test" value={id} on.change={workspace.test_stage(value)}>
          for other, stage in workspace.diagram.stages key other {
            <option value={other}>{stage.title()}</option>
          }
        </select>
        <Verdict id={id} errors={swatch.errors()}/>
      </header>
      <Figures swatch={swatch}/>
    } else {
      <p class="muted">"Test swatches appear here once there's a stage."</p>
    }
  </section>
}

view Verdict(id: Int, errors: Errors) {
  <p id="verdict" role="status">
    match verdict_at(workspace.diagram, workspace.report.findings, id, errors) {
      :matches => <span class="good">
        "Matches the reference to within {tolerance} level in 255"
      </span>
      :hides_fault(socket) => <span class="hidden-fault">
        "The pixels match, but this picture doesn't show the fault on "
        {wire_name(workspace.diagram, socket)}
      </span>
      :differs => {
        <span class="too-dark">"{share(errors.too_dark)} too dark"</span>
        <span class="too-bright">"{share(errors.too_bright)} too bright"</span>
        <span>"off by up to {errors.worst} levels in 255"</span>
      }
    }
  </p>
}

// A few bad pixels mustn't be rounded down to none.
fn share(pixels: Int) -> Text {
  percent = F64(pixels * 100) / F64(width * height)
  if 0.0 < percent < 0.1 { "under 0.1%" } else { "{percent.to_fixed(1)}%" }
}

expect share(0) == "0.0%" and share(1) == "under 0.1%" and share(1152) == "12.5%"

view Figures(swatch: Swatch) {
  live difference = swatch.difference()
  live error = swatch.error_at(@probe_x, @probe_y)

  <div class="figures">
    <Figure
      title="Result"
      image={swatch.result}
      reading={levels(swatch.result.at(@probe_x, @probe_y))}
    />
    <Figure
      title="Reference"
      image={swatch.reference}
      reading={levels(swatch.reference.at(@probe_x, @probe_y))}
    />
    <Figure
      title="Difference"
      image={@difference}
      reading={if @error > 0 { "+{@error}" } else { "{@error}" }}
    />
    <Scanline swatch={swatch} column={@probe_x} row={@probe_y}/>
  </div>
}

fn levels(color: Color) -> Text { "R {color.red} G {color.green} B {color.blue}" }

view Figure(title: Str, image: Image, reading: Str) {
  <figure>
    <div
      class="frame"
      role="img"
      aria-label={title}
      tabindex="0"
      on.pointermove={aim_probe(event)}
      on.pointerdown={aim_probe(event)}
      on.keydown.left.prevent={move_probe(-1, 0)}
      on.keydown.right.prevent={move_probe(1, 0)}
      on.keydown.up.prevent={move_probe(0, -1)}
      on.keydown.down.prevent={move_probe(0, 1)}
    >
      <ImageCanvas image={image}/>
      <svg viewBox="0 0 {width} {height}">
        <circle cx={F64(@probe_x) + 0.5} cy={F64(@probe_y) + 0.5} r="2.5"/>
      </svg>
    </div>
    <figcaption><strong>{title}</strong><span class="reading">{reading}</span></figcaption>
  </figure>
}

fn aim_probe(event: PointerEvent) {
  @probe_x = (event.x / event.width * F64(width)).floor().to_int_clamped(0, width - 1)
  @probe_y = (event.y / event.height * F64(height)).floor().to_int_clamped(0, height - 1)
}

fn move_probe(right: Int, down: Int) {
  @probe_x = (@probe_x + right).clamp(0, width - 1)
  @probe_y = (@probe_y + down).clamp(0, height - 1)
}
