// A picture as this page shows it, in 8-bit sRGB with no transparency.
import ../rules/format { Format }
import ./curves { from_light }
import ./picture { Picture, height, width }
import ./pixel { Pixel, light }

pub data Color { red: Int, green: Int, blue: Int }

pub fn Color.new(red: Int, green: Int, blue: Int) -> Color { Color { red, green, blue } }

pub data Image { colors: List<Color> } where colors.size == width * height

pub fn Image.drawn_by(color_at: fn(Int, Int) -> Color) -> Image {
  Image { colors: List.filled_by(width * height, i => color_at(i % width, i / width)) }
}

pub fn Image.at(self, x: Int, y: Int) -> Color { @colors[y * width + x] }

pub type Backdrop = black | checkers

const checker_size = 8

fn Backdrop.at(self, x: Int, y: Int) -> Pixel {
  level = match self {
    :black => 0.0
    :checkers => if (x / checker_size + y / checker_size) % 2 == 0 { 0.22 } else { 0.3 }
  }

  Pixel(level, level, level, 1.0)
}

// Shows a picture as a reader that knows its format would. Light brighter than white is clipped.
pub fn appearance(picture: Picture, format: Format, backdrop: Backdrop) -> Image {
  as_light = picture.map(pixel => pixel.recoded(format, light))
  seen = Picture.drawn_by((x, y) => as_light.at(x, y).over(backdrop.at(x, y)))
  Image {
    colors: seen.map_to_list(it => Color(level_of(it.red), level_of(it.green), level_of(it.blue))),
  }
}

fn level_of(amount: F64) -> Int {
  (from_light(:srgb, amount) * 255.0).round().to_int_clamped(0, 255)
}
