// A small picture, and the arithmetic that stages do on one.
import ./pixel { Pixel }

pub const width = 128
pub const height = 72

pub data Picture { pixels: List<Pixel> } where pixels.size == width * height

pub fn Picture.drawn_by(pixel_at: fn(Int, Int) -> Pixel) -> Picture {
  Picture { pixels: List.filled_by(width * height, i => pixel_at(i % width, i / width)) }
}

pub fn Picture.filled(pixel: Pixel) -> Picture { Picture.drawn_by((_, _) => pixel) }

// Past an edge, the nearest pixel is repeated.
pub fn Picture.at(self, x: Int, y: Int) -> Pixel {
  @pixels[y.clamp(0, height - 1) * width + x.clamp(0, width - 1)]
}

pub fn Picture.map(self, change: fn(Pixel) -> Pixel) -> Picture {
  Picture { pixels: @map_to_list(change) }
}

// Most pixels are the same as the one before, so `change` is called just once for each run.
pub fn Picture.map_to_list<T: Copy>(self, change: fn(Pixel) -> T) -> List<T> {
  var changed = List<T>()
  for i, pixel in @pixels {
    is_repeat = i > 0 and pixel == @pixels[i - 1]
    changed.push(if is_repeat { changed[i - 1] } else { change(pixel) })
  }

  changed
}

pub fn Picture.paired_with(self, other: Picture, combine: fn(Pixel, Pixel) -> Pixel) -> Picture {
  Picture { pixels: List.filled_by(width * height, i => combine(@pixels[i], other.pixels[i])) }
}

// Zooms about the middle with a bilinear filter. Like a GPU's, it mixes the numbers as they're
// stored, whatever they mean. A picture that shrinks has clear pixels round it.
pub fn Picture.scaled(self, percent: Int) -> Picture {
  Picture.drawn_by((x, y) => {
    across = position_before_zoom(x, width, percent) else return Pixel {}
    down = position_before_zoom(y, height, percent) else return Pixel {}
    @sample(across, down)
  })
}

fn position_before_zoom(position: Int, size: Int, percent: Int) -> F64? {
  middle = F64(size - 1) / 2.0
  offset = (F64(position) - middle) * 100.0 / F64(percent)
  if offset.abs() <= middle + 0.5 { middle + offset } else { none }
}

fn Picture.sample(self, x: F64, y: F64) -> Pixel {
  left = x.floor().to_int_clamped(-1, width)
  top = y.floor().to_int_clamped(-1, height)
  upper = @at(left, top).toward(@at(left + 1, top), x - F64(left))
  lower = @at(left, top + 1).toward(@at(left + 1, top + 1), x - F64(left))
  upper.toward(lower, y - F64(top))
}
