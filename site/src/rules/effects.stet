// What each converter does on a wire. The board, the side panel's chains and Depth losses all take
// their marks from here, so they agree.
import ./converter { Converter }
import ./format { Format }
import ./meaning { carried, narrows, spoilage }
import ./spoiling { Ends, Reason }

// `spoils` is why the output spoils the picture, or none if it doesn't.
pub data Effect { input: Format, output: Format, spoils: Reason? }

pub fn Effect.loses_depth(self) -> Bool {
  claim result == narrows(@input.depth, @output.depth)

  @output.depth.bits < @input.depth.bits
}

pub fn Effect.gains_depth(self) -> Bool { @output.depth.bits > @input.depth.bits }

// The claims judge `effects_along` by this, so keep them apart. The position just past the last
// converter is the stage's, and a stage never spoils.
pub spec fn effect_at(ends: Ends, chain: [Converter], position: Int) -> Effect {
  if not (0 <= position < chain.size) {
    return Effect { input: carried(ends.source, chain), output: ends.stage, spoils: none }
  }

  output = carried(ends.source, chain[..position + 1])
  Effect { input: carried(ends.source, chain[..position]), output, spoils: spoilage(output, ends) }
}

// Returns the effect of each converter, and then that of the stage at the wire's end.
pub fn effects_along(ends: Ends, chain: [Converter]) -> List<Effect> {
  claim result.size == chain.size + 1
  claim every position, effect in result { effect == effect_at(ends, chain, position) }

  var effects = List<Effect>(), input = ends.source
  for at, converter in chain {
    invariant input == carried(ends.source, chain[..at]) and effects.size == at

    output = converter.output(input)
    effects.push(Effect { input, output, spoils: ends.reason_against(output) })
    input = output
  }

  effects.push(Effect { input, output: ends.stage, spoils: none })
  effects
}
