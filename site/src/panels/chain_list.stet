import ../format_tag { FormatTag }
import ../rules/converter { Converter }
import ../rules/effects { effects_along }
import ../rules/spoiling { Ends }
import ../spoil_mark { SpoilNote }

// Lists a chain's converters, each with the format that it puts out and its cost.
pub view ChainList(ends: Ends, chain: [Converter], button: view(Int)) {
  effects = effects_along(ends, chain)

  <ol class="chain">
    for at, converter in chain key at {
      effect = effects[at]
      <li class="curve-{effect.output.curve.name}">
        <span class="name">
          {converter.name}
          if effect.loses_depth() { <small class="loss">" loses depth"</small> }
        </span>
        <FormatTag format={effect.output}/>
        <span class="cost">"{converter.cost}"</span>
        button(at)
        <SpoilNote effect={effect}/>
      </li>
    }
  </ol>
}
