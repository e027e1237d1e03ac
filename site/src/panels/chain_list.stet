import ../format_tag { FormatTag }
import ../rules/converter { Converter, format_after }
import ../rules/spoiling { Ends }
import ../spoil_mark { SpoilNote }

// Lists a chain's converters, each with the format that it puts out and its cost.
pub view ChainList(ends: Ends, chain: [Converter], button: view(Int)) {
  <ol class="chain">
    for at, converter in chain key at {
      input = format_after(ends.source, chain[..at])
      output = converter.output(input)
      <li class="curve-{output.curve.name}">
        <span class="name">
          {converter.name}
          if output.depth.bits < input.depth.bits { <small class="loss">" loses depth"</small> }
        </span>
        <FormatTag format={output}/>
        <span class="cost">"{converter.cost}"</span>
        button(at)
        if ends.reason_against(output) is some(reason) {
          <SpoilNote reason={reason} gives={output}/>
        }
      </li>
    }
  </ol>
}
