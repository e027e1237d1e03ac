// What the numbers in a pixel mean, and which of those meanings a reader accepts.
import json { Json }
import ./meaning { fits }

pub table Curve | label: Str {
  linear        | "Linear"
  srgb          | "sRGB"
  gamma22       | "Gamma 2.2"
  pq            | "PQ"
}

// `half` is a 16-bit float, and the others are whole numbers.
pub table Depth | bits: Int | label: Str {
  six           | 6         | "6-bit"
  eight         | 8         | "8-bit"
  ten           | 10        | "10-bit"
  half          | 16        | "16F"
}

pub table Alpha | label: Str      | short_label: Str {
  straight      | "straight"      | "straight"
  premultiplied | "premultiplied" | "premul"
  opaque        | "opaque"        | "opaque"
}

pub Curve is Json
pub Depth is Json
pub Alpha is Json

pub data Format is Json { curve: Curve, depth: Depth, alpha: Alpha }

pub fn Format.new(curve: Curve, depth: Depth, alpha: Alpha) -> Format {
  Format { curve, depth, alpha }
}

pub fn Format.has_transparency(self) -> Bool { @alpha != :opaque }

// Whole numbers have too few steps for the shadows of linear light.
pub fn Format.will_band(self) -> Bool { @curve == :linear and @depth != :half }

// Only PQ and floats have numbers for anything brighter than white.
pub fn Format.has_headroom(self) -> Bool { @curve == :pq or @depth == :half }

pub fn Format.label(self) -> Text { "{@curve.label} {@depth.label} {@alpha.label}" }

// A format in which any part may be left open.
pub data Pattern is Json { curve: Curve? = none, depth: Depth? = none, alpha: Alpha? = none }

// Opaque pixels suit either convention, since multiplying by an opacity of 1 changes nothing.
pub fn Pattern.accepts(self, format: Format) -> Bool {
  claim result == fits(format, self)

  @reading_of(format) == format
}

// Returns the format with every part that this pattern names replaced.
pub fn Pattern.laid_over(self, format: Format) -> Format {
  Format(@curve else format.curve, @depth else format.depth, @alpha else format.alpha)
}

// Returns what a reader that expects this pattern takes the pixels to be, rightly or not.
pub fn Pattern.reading_of(self, format: Format) -> Format {
  expected = @laid_over(format)
  if format.has_transparency() { expected } else { Format { ..expected, alpha: :opaque } }
}

pub fn Pattern.label(self) -> Text {
  parts = [@curve?.label, @depth?.label, @alpha?.label].filter_map(part => part)
  if parts.is_empty() { "anything" } else { parts.join(" ") }
}
