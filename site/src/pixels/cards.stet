// The test pictures, as light. Each is chosen to show up one kind of mistake.
import ../rules/stage { Card }
import ./curves { to_light }
import ./picture { Picture, height, width }
import ./pixel { Pixel }

pub fn draw_card(card: Card) -> Picture {
  Picture.drawn_by((column, row) => {
    (x, y) = (F64(column) + 0.5, F64(row) + 0.5)
    match card {
      :wallpaper => wallpaper(x, y)
      :window => glass_window(x, y)
      :icon => cloud(x, y)
      :video => color_bars(column, row)
      :lines => fine_lines(column, row)
      :night => night(x, y)
    }
  })
}

const white = paint(0xffffff)
const black = paint(0x000000)
const sky = paint(0x7cc0ff)
const horizon = paint(0xffc9a0)
const far_hill = paint(0x8a6fc8)
const near_hill = paint(0x35407f)
const title_bar = paint(0x1f9e8f)
const ink = paint(0x2b3350)
const red = paint(0xff0000)
const green = paint(0x00ff00)
const moonlight = paint(0x3a4a78)

const bars: List<Pixel> = [
  0xc0c0c0, 0xd0b830, 0x30b0c0, 0x40a040, 0xb040a0, 0xc03830, 0x3048b0, 0x202020,
].map(color => paint(color))

// Takes a color as CSS writes it.
fn paint(color: Int) -> Pixel {
  Pixel(channel(color >> 16), channel(color >> 8), channel(color), 1.0)
}

fn channel(bits: Int) -> F64 { to_light(:srgb, F64(bits & 0xff) / 255.0) }

// Returns how much of a pixel a shape covers, given how far outside the shape it is.
fn coverage(distance: F64) -> F64 { (0.5 - distance).clamp(0.0, 1.0) }

// The box is centered on the origin.
fn distance_to_box(x: F64, y: F64, half_width: F64, half_height: F64, radius: F64) -> F64 {
  across = max(x.abs() - half_width + radius, 0.0)
  down = max(y.abs() - half_height + radius, 0.0)
  length(across, down) - radius
}

fn length(x: F64, y: F64) -> F64 { (x * x + y * y).sqrt() }

// A pale sky, against which a dark fringe stands out.
fn wallpaper(x: F64, y: F64) -> Pixel {
  far = far_hill.times(coverage(54.0 + 4.0 * (x / 13.0).sin() - y))
  near = near_hill.times(coverage(63.0 + 4.0 * (x / 19.0 + 2.5).sin() - y))
  near.over(far).over(sky.toward(horizon, min(y / 52.0, 1.0)))
}

// The glass and the shadow are partly clear, so they show a wrong alpha convention.
fn glass_window(x: F64, y: F64) -> Pixel {
  shade = (1.0 - distance_to_box(x - 38.0, y - 38.0, 27.0, 21.0, 5.0) / 8.0).clamp(0.0, 1.0)
  inside = coverage(distance_to_box(x - 38.0, y - 35.0, 29.0, 23.0, 5.0))
  black.times(0.45 * shade * shade).toward(window_contents(x, y), inside)
}

fn window_contents(x: F64, y: F64) -> Pixel {
  if y < 21.0 {
    button = if 12.0 < x < 30.0 { length(x.floor_mod(6.0) - 3.0, y - 16.5) - 1.8 } else { 1.0 }
    return white.times(coverage(button)).over(title_bar)
  }

  is_text = 27.0 < y < 48.0 and (y - 27.0).floor_mod(6.0) < 2.0 and 15.0 < x < 78.0 - 0.7 * y
  if is_text { ink } else { white.times(0.55) }
}

// It's white with clear black round it, which bleeds in if straight alpha is scaled.
fn cloud(x: F64, y: F64) -> Pixel {
  base = distance_to_box(x - 81.0, y - 34.6, 11.5, 3.9, 3.9)
  puffs = min(length(x - 76.5, y - 30.7) - 4.2, length(x - 83.5, y - 29.3) - 5.8)
  white.times(coverage(min(base, puffs)))
}

// Middle tones move the most when a curve is misread.
fn color_bars(column: Int, row: Int) -> Pixel {
  if row < height * 2 / 3 { return bars[column * bars.size / width] }
  paint(0x010101 * (column * 255 / (width - 1)))
}

// These average too dark if they're shrunk while encoded.
fn fine_lines(column: Int, row: Int) -> Pixel {
  (even, odd) = if column < width / 2 { (white, black) } else { (red, green) }
  if row % 2 == 0 { even } else { odd }
}

// A dim glow, which breaks into bands if linear light is given too few bits.
fn night(x: F64, y: F64) -> Pixel {
  distance = length(x - 92.0, y - 22.0)
  glow = black.toward(moonlight, (-distance / 24.0).exp())
  white.times(coverage(distance - 5.0)).over(glow)
}
