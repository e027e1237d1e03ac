import ./converter { Converter }

// Returns whether an example, a file and restoring the stock would each ask.
fn asked_after(change: fn(edit Diagram)) -> List<Bool> {
  var diagram = Example.fringes.diagram()
  change(edit diagram)
  [Replacement.example(:blank), :file(Diagram()), :stock].map(
    it => it.question(diagram, has_replaced_before: false) is not none
  )
}

test "each replacement asks only about work that it would lose" {
  dearer = Converter { ..stock_converters[0], cost: 9 }
  expect asked_after(_ => {}) == [false, false, false]
  expect asked_after(it => it.remove_stage(1)) == [true, true, false]
  expect asked_after(it => it.put_converter(dearer.name, dearer)) == [false, true, true]
  expect asked_after(it => it.put_converter("Mine", Converter { ..dearer, name: "Mine" }))
    == [false, true, false]
  expect asked_after(it => it.remove_converter("Decode PQ")) == [false, true, false]
}
