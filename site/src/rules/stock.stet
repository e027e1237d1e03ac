// The list of converters that the page starts with. As in a real shader, a curve can only be
// changed on color that isn't premultiplied. A saved wire may hold one of these that its own list
// lacks, and couldn't be read if that one were altered here.
import ./converter { Converter }
import ./format { Curve, Pattern }

pub const stock_converters: List<Converter> = [
  Converter("Premultiply", 2, Pattern { alpha: :straight }, Pattern { alpha: :premultiplied }),
  Converter("Unpremultiply", 3, Pattern { alpha: :premultiplied }, Pattern { alpha: :straight }),
  Converter("Drop alpha", 1, Pattern {}, Pattern { alpha: :opaque }),
  Converter("Widen to 16F", 1, Pattern {}, Pattern { depth: :half }),
  Converter("Pack to 10-bit", 1, Pattern {}, Pattern { depth: :ten }),
  Converter("Pack to 8-bit", 1, Pattern {}, Pattern { depth: :eight }),
  Converter("Pack to 6-bit", 1, Pattern { depth: :eight }, Pattern { depth: :six }),
  Converter(
    "sRGB sampler",
    1,
    Pattern { curve: :srgb, depth: :eight, alpha: :straight },
    Pattern { curve: :linear, depth: :half },
  ),
  curve_converter("Decode sRGB", 4, :srgb, :linear),
  curve_converter("Encode sRGB", 4, :linear, :srgb),
  curve_converter("Decode 2.2", 3, :gamma22, :linear),
  curve_converter("Encode 2.2", 3, :linear, :gamma22),
  curve_converter("Decode PQ", 7, :pq, :linear),
  curve_converter("Encode PQ", 7, :linear, :pq),
]

fn curve_converter(name: Str, cost: converter.Cost, from: Curve, to: Curve) -> Converter {
  Converter(name, cost, Pattern { curve: from, alpha: :straight }, Pattern { curve: to })
}

pub fn stock_chain(names: [Str]) -> List<Converter> {
  names.map(name => stock_converters.first_where(it => it.name == name) else panic("not in stock"))
}

// A stock converter gives way to the maintainer's own one of that name.
pub fn as_listed(converter: Converter, list: [Converter]) -> Converter {
  if not stock_converters.has(converter) { return converter }
  list.first_where(it => it.name == converter.name) else converter
}
