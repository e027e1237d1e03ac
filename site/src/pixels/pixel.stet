// One pixel's four numbers, which mean nothing until a format is named for them.
import ../rules/format { Depth, Format }
import ./curves { from_light, to_light }

// The format in which mixing numbers is the same as mixing light.
pub const light = Format(:linear, :half, :premultiplied)

const largest_half = 65504.0

pub data Pixel { red: F64 = 0.0, green: F64 = 0.0, blue: F64 = 0.0, alpha: F64 = 0.0 }

pub fn Pixel.new(red: F64, green: F64, blue: F64, alpha: F64) -> Pixel {
  Pixel { red, green, blue, alpha }
}

pub fn Pixel.times(self, factor: F64) -> Pixel {
  Pixel(@red * factor, @green * factor, @blue * factor, @alpha * factor)
}

pub fn Pixel.plus(self, other: Pixel) -> Pixel {
  Pixel(@red + other.red, @green + other.green, @blue + other.blue, @alpha + other.alpha)
}

pub fn Pixel.toward(self, other: Pixel, share: F64) -> Pixel {
  @times(1.0 - share).plus(other.times(share))
}

// Both pixels are premultiplied.
pub fn Pixel.over(self, below: Pixel) -> Pixel { @plus(below.times(1.0 - @alpha)) }

fn Pixel.with_color(self, change: fn(F64) -> F64) -> Pixel {
  Pixel(change(@red), change(@green), change(@blue), @alpha)
}

fn Pixel.premultiplied(self) -> Pixel { @with_color(color => color * @alpha) }

// A clear pixel's color can't be recovered, so it comes out black.
fn Pixel.unpremultiplied(self) -> Pixel {
  if @alpha > 0.0 { @with_color(color => color / @alpha) } else { Pixel {} }
}

// Changes the curve and the alpha convention, without rounding. To make a pixel opaque, it's laid
// over black.
pub fn Pixel.recoded(self, from: Format, to: Format) -> Pixel {
  as_read = if from.has_transparency() { self } else { Pixel { ..self, alpha: 1.0 } }
  if from.curve == to.curve and from.alpha == to.alpha { return as_read }
  var straight = if from.alpha == :premultiplied { as_read.unpremultiplied() } else { as_read }
  coverage = if to.has_transparency() { 1.0 } else { as_read.alpha }
  if from.curve != to.curve or coverage < 1.0 {
    straight =
      straight.with_color(code => from_light(to.curve, to_light(from.curve, code) * coverage))
  }

  match to.alpha {
    :straight => straight
    :premultiplied => straight.premultiplied()
    :opaque => Pixel { ..straight, alpha: 1.0 }
  }
}

// The harm: a reader that expects opaque pixels is never drawn as if it had honored their opacity.
pub proof fn opaque_readers_ignore_opacity(pixel: Pixel, from: Format, to: Format) {
  require from.alpha == :opaque
  claim identical(pixel.recoded(from, to), Pixel { ..pixel, alpha: 1.0 }.recoded(from, to))
  claim pixel.recoded(from, to).alpha == 1.0
}

// Returns the nearest pixel that a buffer of this depth can hold.
pub fn Pixel.rounded(self, depth: Depth) -> Pixel {
  Pixel(round(@red, depth), round(@green, depth), round(@blue, depth), round(@alpha, depth))
}

fn round(value: F64, depth: Depth) -> F64 {
  if depth == :half { return round_to_half(value.clamp(0.0, largest_half)) }
  largest = F64((1 << depth.bits) - 1)
  (value.clamp(0.0, 1.0) * largest).round() / largest
}

// A 16-bit float has 11 significant bits, and no step finer than 2^-24.
fn round_to_half(value: F64) -> F64 {
  (_, exponent) = value.frexp()
  step = max(exponent - 11, -24)
  value.ldexp(-step).round_half_even().ldexp(step)
}
