// What patterns, chains and depths mean, for the claims to judge the code by. Nothing here may call
// the code that it judges, or one slip would change both.
import ./converter { Converter }
import ./format { Alpha, Depth, Format, Pattern }
import ./spoiling { Ends, Reason }
import ./stage { Inlet, Stage }

pub spec fn fits(format: Format, pattern: Pattern) -> Bool {
  (pattern.curve is none or pattern.curve == format.curve)
    and (pattern.depth is none or pattern.depth == format.depth)
    and (pattern.alpha is none or pattern.alpha == format.alpha or format.alpha == :opaque)
}

// Each part is what the converter gives, or else what it takes its input to be, or else unchanged.
// But opaque pixels stay opaque, whatever they're taken for.
pub spec fn converted(input: Format, converter: Converter) -> Format {
  (takes, gives) = (converter.takes, converter.gives)
  alpha = if input.alpha == :opaque { Alpha.opaque } else { takes.alpha else input.alpha }
  Format {
    curve: gives.curve else takes.curve else input.curve,
    depth: gives.depth else takes.depth else input.depth,
    alpha: gives.alpha else alpha,
  }
}

// The format that a wire carries after these converters.
pub spec fn carried(start: Format, chain: [Converter]) -> Format {
  if chain.size == 0 { return start }
  converted(carried(start, chain[..chain.size - 1]), chain[chain.size - 1])
}

pub spec fn narrows(from: Depth, to: Depth) -> Bool {
  match from {
    :half => to is :ten | :eight | :six
    :ten => to is :eight | :six
    :eight => to is :six
    :six => false
  }
}

// Why a converter that gives this format, on a wire with these ends, spoils the picture.
pub spec fn spoilage(format: Format, ends: Ends) -> Reason? {
  if narrows(ends.source.depth, format.depth) and narrows(ends.stage.depth, format.depth) {
    return :fewer_bits
  }

  if is_whole_linear(format)
      and not (is_whole_linear(ends.source) and not narrows(ends.source.depth, format.depth))
      and not (is_whole_linear(ends.stage) and not narrows(ends.stage.depth, format.depth)) {
    return :linear_light
  }

  none
}

spec fn is_whole_linear(format: Format) -> Bool {
  format.curve == :linear and format.depth is :six | :eight | :ten
}

pub spec fn is_hdr_source(stage: Stage) -> Bool {
  stage.kind is :buffer(_) and stage.format.curve == :pq
}

// HDR pixels stay so in this format.
pub spec fn holds_hdr(format: Format) -> Bool {
  not (format.curve is :linear | :srgb | :gamma22 and format.depth is :six | :eight | :ten)
}

// The stage goes wrong if see-through pixels are made solid on their way to it.
pub spec fn reads_alpha(stage: Stage) -> Bool {
  match stage.kind {
    :blend(_) => true
    :output => stage.format.alpha is :straight | :premultiplied
    :buffer(_) | :scale(_) => false
  }
}

// The alpha convention in which a socket is read. An opaque blend still has to see through its top.
pub spec fn alpha_read_at(stage: Stage, inlet: Inlet) -> Alpha {
  match (stage.format.alpha, inlet) {
    (:opaque, :top) => :premultiplied
    (own, _) => own
  }
}
