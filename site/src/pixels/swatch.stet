// A stage's result beside its reference, and how far apart they are.
import ../rules/diagram { Diagram }
import ../rules/format { Format }
import ./image { Backdrop, Color, Image, appearance }
import ./picture { height, width }
import ./render { render }
import ./pixel

// Errors are in levels of an 8-bit screen. Rounding to 8 bits can cause this much by itself.
pub const tolerance = 1

pub data Swatch { result: Image, reference: Image }

pub fn make_swatches(diagram: Diagram) -> Map<Int, Swatch> {
  claim every id, frame in render(diagram) {
    backdrop = backdrop_for(diagram, id)
    result.get(id) is some(swatch)
      and swatch.reference
        == appearance(frame.reference, Format(:linear, :half, :premultiplied), backdrop)
  }

  var swatches = Map<Int, Swatch>()
  for id, frame in render(diagram) {
    backdrop = backdrop_for(diagram, id)
    swatches[id] = Swatch {
      result: appearance(frame.stored, diagram.stage(id).format, backdrop),
      reference: appearance(frame.reference, pixel.light, backdrop),
    }
  }

  swatches
}

// Where nothing needs transparency it's fair to drop alpha, so pictures there are compared over
// black, as a monitor would show them.
fn backdrop_for(diagram: Diagram, id: Int) -> Backdrop {
  // The harm: black would hide a loss of transparency that a later stage needs.
  claim (result == :checkers)
    == (diagram.has_path_to_alpha_reader(id) or diagram.stages.get(id)?.kind is some(:buffer(_)))

  if diagram.needs_transparency(id) or diagram.stage(id).kind is :buffer(_) {
    :checkers
  } else {
    :black
  }
}

// Returns the error in the pixel's worst channel, which is negative if the result is too dark.
pub fn Swatch.error_at(self, x: Int, y: Int) -> Int {
  (got, wanted) = (@result.at(x, y), @reference.at(x, y))
  worse(worse(got.red - wanted.red, got.green - wanted.green), got.blue - wanted.blue)
}

fn worse(error: Int, other: Int) -> Int {
  if other.abs() > error.abs() { other } else { error }
}

// The first two are counts of pixels.
pub data Errors { too_dark: Int = 0, too_bright: Int = 0, worst: Int = 0 }

pub fn Swatch.errors(self) -> Errors {
  var errors = Errors {}
  for y in 0..height {
    for x in 0..width {
      error = @error_at(x, y)
      if error < -tolerance { errors.too_dark += 1 }
      if error > tolerance { errors.too_bright += 1 }
      errors.worst = max(errors.worst, error.abs())
    }
  }

  errors
}

// Blue is too dark, and amber is too bright. Small errors are exaggerated, so that bands show.
pub fn Swatch.difference(self) -> Image {
  Image.drawn_by((x, y) => {
    error = @error_at(x, y)
    if error.abs() <= tolerance { return Color(0, 0, 0) }
    glow = min(70 + 2 * error.abs(), 255)
    if error < 0 {
      Color(glow / 3, glow * 2 / 3, glow)
    } else {
      Color(glow, glow * 2 / 3, glow / 4)
    }
  })
}
