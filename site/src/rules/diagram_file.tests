import ./examples { Example }

test "every example reads back as it was written" (example: Example) {
  expect read_diagram(json.encode(example.diagram())) == example.diagram()
}

test "a loop, a loose end, a missing socket, a repeated name and a negative cost are refused" {
  text = json.encode(Example.fringes.diagram())
  expect read_diagram(text.replace(`"from":1`, `"from":6`)) is none
  expect read_diagram(text.replace(`"from":1`, `"from":99`)) is none
  expect read_diagram(text.replace(`"inlet":"main"`, `"inlet":"top"`)) is none
  expect read_diagram(text.replace("Decode PQ", "Encode PQ")) is none
  expect read_diagram(text.replace(`"cost":7`, `"cost":-7`)) is none
}
