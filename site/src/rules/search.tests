import ./converter { total_cost }
import ./format { Pattern }
import ./helpers { client, deep, hdr, old_photo, screen }
import ./stock { stock_chain, stock_converters }

const linear_blend = Pattern { curve: :linear, depth: :half, alpha: :premultiplied }

fn names_for(start: Format, socket: Pattern, needs_transparency: Bool = true) -> Text? {
  chain = try cheapest_chain(Job { start, socket, needs_transparency }, stock_converters)
  chain.map(it => it.name).join(", ")
}

test "a format that's accepted needs no converters" {
  expect names_for(client, Pattern { curve: :srgb }) == ""
}

test "premultiplied color is divided out before its curve is changed" {
  expect names_for(client, linear_blend) == "Unpremultiply, sRGB sampler, Premultiply"
}

test "among chains of equal cost, the work is done at the greater depth" {
  expect names_for(hdr, linear_blend) == "Widen to 16F, Decode PQ"
  monitor = Pattern { curve: :srgb, depth: :eight, alpha: :opaque }
  expect names_for(Format(:linear, :half, :opaque), monitor) == "Encode sRGB, Pack to 8-bit"
}

test "a short chain that loses depth doesn't beat a long one that costs the same and keeps it" {
  lookup =
    Converter("Lookup", 11, Pattern { curve: :gamma22 }, Pattern { curve: :srgb, depth: :eight })
  job = Job {
    start: Format(:gamma22, :ten, :premultiplied),
    socket: Pattern { curve: :srgb, depth: :ten, alpha: :premultiplied },
    needs_transparency: true,
  }

  // Lookup and Pack to 10-bit also cost 12.
  expect cheapest_chain(job, stock_converters + [lookup])
    == stock_chain(["Unpremultiply", "Decode 2.2", "Encode sRGB", "Premultiply"])
}

type Stops = List<Format> where it.size <= 12

fn exactly(format: Format) -> Pattern {
  Pattern { curve: format.curve, depth: format.depth, alpha: format.alpha }
}

fn free_chain_through(formats: [Format]) -> List<Converter> {
  List.filled_by(
    formats.size - 1,
    i => Converter("Step", 0, exactly(formats[i]), exactly(formats[i + 1])),
  )
}

fn fewest_bits(chain: [Converter]) -> Int {
  chain.filter_map(it => it.gives.depth?.bits).min() else 16
}

test "the proposal goes no narrower than any chain of the same cost, whatever their lengths" (
  start: Format,
  ways: [Stops; 3],
  end: Format,
) {
  chains = ways.map(stops => free_chain_through([start] + stops + [end]))
  job = Job { start, socket: exactly(end), needs_transparency: false }
  proposal =
    cheapest_chain(job, chains.flat_map(it => it)) else panic("each of the chains would do")
  expect chains.all(it => fewest_bits(proposal) >= fewest_bits(it))
}

test "dropping alpha is cheaper, and is proposed only if nothing needs transparency" {
  expect names_for(client, linear_blend, needs_transparency: false) == "Drop alpha, sRGB sampler"
  expect names_for(client, Pattern { alpha: :opaque }, needs_transparency: false) == "Drop alpha"
  expect names_for(client, Pattern { alpha: :opaque }) is none
}

test "nothing is proposed if the list lacks a converter" {
  job = Job { start: client, socket: linear_blend, needs_transparency: true }
  expect cheapest_chain(job, []) is none
  expect cheapest_chain(job, stock_chain(["sRGB sampler", "Premultiply"])) is none
}

test "if every converter is free, the chain is the most precise one, with no padding" {
  free = stock_converters.map(it => Converter { ..it, cost: 0 })
  job = Job { start: client, socket: linear_blend, needs_transparency: true }
  chain = cheapest_chain(job, free) else []
  expect chain.map(it => it.name) == ["Widen to 16F", "Unpremultiply", "Decode sRGB", "Premultiply"]
}

test "the search ends, and the order of the list doesn't change the cost" (
  job: Job,
  converters: List<Converter>,
) {
  forward = cheapest_chain(job, converters).map(chain => total_cost(chain))
  expect forward == cheapest_chain(job, converters.reversed()).map(chain => total_cost(chain))
}

test "the stock list turns any format into any other" (start: Format, socket: Pattern) {
  expect names_for(start, socket, needs_transparency: false) is not none
}

fn choice_for(source: Format, stage: Format, converters: [Converter]) -> Choice {
  job = Job { start: source, socket: exactly(stage), needs_transparency: false }
  choose_chains(job, Ends { source, stage }, converters) else panic("some chain would do")
}

test "a clean chain is found beside a cheaper one that spoils, if the list allows one" {
  spoiling = stock_chain(["Decode PQ", "Encode sRGB", "Pack to 8-bit"])
  expect choice_for(hdr, screen, stock_converters)
    == Choice { cheapest: spoiling, clean: stock_chain(["Widen to 16F"]) + spoiling }
  expect choice_for(hdr, screen, spoiling) == Choice { cheapest: spoiling, clean: none }
}

test "a clean chain wins a tie, even with one that spends fewer steps at a low depth" {
  table =
    Converter("Table", 7, Pattern { curve: :gamma22, depth: :eight }, Pattern { curve: :srgb })
  expect choice_for(old_photo, deep, stock_converters).cheapest
    == stock_chain(["Pack to 10-bit", "Decode 2.2", "Encode sRGB"])
  winner = [table] + stock_chain(["Pack to 10-bit"])
  expect choice_for(old_photo, deep, stock_converters + [table])
    == Choice { cheapest: winner, clean: winner }
}

test "the clean chain goes no narrower than any other clean one of the same cost" (
  start: Format,
  ways: [Stops; 3],
  end: Format,
) {
  ends = Ends { source: start, stage: end }
  clean_ways = ways.map(stops => stops.filter(it => ends.reason_against(it) is none))
  chains = clean_ways.map(stops => free_chain_through([start] + stops + [end]))
  others = ways.flat_map(stops => free_chain_through([start] + stops + [end]))
  choice = choice_for(start, end, others + chains.flat_map(it => it))
  expect choice.clean == choice.cheapest
  expect chains.all(it => fewest_bits(choice.cheapest) >= fewest_bits(it))
}
