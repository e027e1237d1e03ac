import ./format { Format }
import ./helpers {
  add_named, client, deep, first_wire, in_a_row, linear, read_any_depth, screen, set_format,
}
import ./mending { insert_offer }
import ./stock { stock_chain }

test "wires that match have no findings" {
  expect check_wires(in_a_row([(:buffer(:icon), client), (:scale(200), client)])) == []
  expect check_wires(Diagram()) == []
}

test "a stage that reads any depth still minds the curve" {
  var diagram =
    in_a_row([(:buffer(:icon), Format { ..client, depth: :ten }), (:scale(200), client)])
  expect check_wire(diagram, first_wire)?.proposal() == stock_chain(["Pack to 8-bit"])
  read_any_depth(edit diagram, 2)
  expect check_wire(diagram, first_wire) is none
  set_format(edit diagram, 2, linear)
  expect check_wire(diagram, first_wire)?.state == :mismatch(:socket_misreads)
}

test "an opaque blend's top layer keeps its transparency, in the blend's curve and depth" {
  top = Socket(2, :top)
  var diagram =
    in_a_row([(:buffer(:icon), Format { ..client, depth: :ten }), (:blend(100), screen)])
  expect check_wire(diagram, top)?.proposal() == stock_chain(["Pack to 8-bit"])
  read_any_depth(edit diagram, 2)
  expect check_wire(diagram, top) is none
  diagram.set_chain(top, stock_chain(["Drop alpha"]))
  expect check_wire(diagram, top)?.state == :mismatch(:drops_transparency(0))
  set_format(edit diagram, 2, Format(:linear, :half, :opaque))
  expect check_wire(diagram, top)?.proposal()
    == stock_chain(["Unpremultiply", "Pack to 8-bit", "sRGB sampler", "Premultiply"])
}

test "a blend three stages on rules out the cheaper chain" {
  diagram = in_a_row([
    (:buffer(:icon), client),
    (:scale(200), linear),
    (:scale(50), linear),
    (:blend(100), linear),
  ])
  finding = check_wire(diagram, first_wire) else panic("a mismatch")
  expect finding.proposal() == stock_chain(["Unpremultiply", "sRGB sampler", "Premultiply"])
  expect finding.passed_over == stock_chain(["Drop alpha", "sRGB sampler"])
}

test "an opaque stage before a blend gets no chain" {
  var diagram = in_a_row([(:buffer(:icon), client), (:scale(200), screen), (:blend(100), client)])
  expect check_wire(diagram, first_wire)?.passed_over == stock_chain(["Drop alpha"])
  insert_offer(edit diagram, first_wire, :cheapest)
  expect diagram.wires.get(first_wire) == Wire { from: 1 }
}

test "a chain that dropped alpha becomes a fault once a blend is wired after it" {
  var diagram = in_a_row([(:buffer(:icon), client), (:scale(200), linear)])
  insert_offer(edit diagram, first_wire, :cheapest)
  expect check_wires(diagram) == []
  blend = add_named(edit diagram, "", :blend(100), linear)
  diagram.connect(2, Socket(blend, :bottom))
  expect check_wire(diagram, first_wire)?.state == :mismatch(:drops_transparency(0))
  insert_offer(edit diagram, first_wire, :cheapest)
  expect check_wires(diagram) == []
}

test "a converter misreads once the buffer before it changes" {
  var diagram = in_a_row([(:buffer(:icon), client), (:scale(200), linear)])
  insert_offer(edit diagram, first_wire, :cheapest)
  set_format(edit diagram, 1, Format { ..client, curve: :pq })
  expect check_wire(diagram, first_wire)?.state == :mismatch(:converter_misreads(1))
}

test "a chain that works but costs more gets a proposal and no fault" {
  var diagram = in_a_row([(:buffer(:wallpaper), screen), (:scale(200), linear)])
  diagram.set_chain(first_wire, stock_chain(["Widen to 16F", "Decode sRGB"]))
  finding = check_wire(diagram, first_wire) else panic("a saving")
  expect finding.state == :clean and finding.proposal() == stock_chain(["sRGB sampler"])
}

test "a chain is proposed however long it has to be" {
  diagram = in_a_row([
    (:buffer(:icon), Format(:pq, :ten, :premultiplied)),
    (:blend(100), Format(:gamma22, :six, :premultiplied)),
  ])
  expect check_wire(diagram, Socket(2, :top))?.proposal() == stock_chain([
    "Unpremultiply", "Decode PQ", "Encode 2.2", "Premultiply", "Pack to 8-bit", "Pack to 6-bit",
  ])
}

fn finding_with(source: Format, chain: [Str], without: [Str] = []) -> Finding {
  var diagram = in_a_row([(:buffer(:night), source), (:scale(200), linear)])
  for name in without { diagram.remove_converter(name) }
  diagram.set_chain(first_wire, stock_chain(chain))
  check_wire(diagram, first_wire) else panic("the wire is listed")
}

test "a wire that spoils is offered the clean chain at any price, and the cheapest for a saving" {
  (cheap, clean) = (["Pack to 8-bit", "sRGB sampler"], stock_chain(["Widen to 16F", "Decode sRGB"]))
  finding = finding_with(deep, cheap)
  expect finding.state is :spoils(_)
    and finding.proposal() is none
    and finding.clean_chain() == clean
  costly = finding_with(deep, ["Decode sRGB", "Widen to 16F"])
  expect costly.proposal() == stock_chain(cheap) and costly.clean_chain() == clean
}

test "a wire that spoils is listed even if the list has no chain for it at all" {
  finding =
    finding_with(deep, ["Decode sRGB", "Widen to 16F"], without: ["sRGB sampler", "Decode sRGB"])
  expect finding.state is :spoils(first) and first.at == 0
  expect finding.proposal() is none and finding.lacks_clean_chain()
}
