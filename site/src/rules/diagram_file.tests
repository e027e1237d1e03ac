import ./examples { Example }
import ./stock { stock_converters }

// The first version of the page wrote this, so people may have such files. Don't edit it.
const first_version: [u8] = embed "first_version.json"

test "every example reads back as it was written" (example: Example) {
  expect read_diagram(write_diagram(example.diagram())) == example.diagram()
}

test "a loop, a loose end, a missing socket, a repeated name and a negative cost are refused" {
  text = write_diagram(Example.fringes.diagram())
  expect read_diagram(text.replace(`"from":1`, `"from":6`)) is none
  expect read_diagram(text.replace(`"from":1`, `"from":99`)) is none
  expect read_diagram(text.replace(`"inlet":"main"`, `"inlet":"top"`)) is none
  expect read_diagram(text.replace("Decode PQ", "Encode PQ")) is none
  expect read_diagram(text.replace(`"cost":7`, `"cost":-7`)) is none
}

test "what the first version saved is still read" {
  var diagram = Example.matching.diagram(converters: stock_converters[..2])
  diagram.set_chain(Socket(5, :main), stock_converters)
  expect read_diagram(first_version.utf8_lossy()) == diagram
}
