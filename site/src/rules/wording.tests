import ./findings { check_wires }
import ./helpers { client, in_a_row, linear, screen }
import ./stage { Kind }
import ./stock { stock_chain }

test "a difference in depth alone has no symptom" {
  expect misreading("Panel", Pattern { depth: :six }, screen)
    == "Panel takes 6-bit, but gets sRGB 8-bit opaque."
}

test "a wire that drops needed transparency says so, and why nothing is proposed" {
  var diagram = in_a_row([(:buffer(:icon), client), (:scale(200), screen), (:blend(100), client)])
  diagram.set_chain(Socket(2, :main), stock_chain(["Drop alpha"]))
  finding = check_wires(diagram)[0]
  expect problem_text(diagram, finding) == "Drop alpha drops transparency that a later blend needs."
  expect proposal_note(diagram, finding)?.starts_with("Every chain that fits drops transparency")
    == true
}

test "whatever needs the transparency is named, and an opaque output doesn't" {
  (middle, output, who) = each(
    (Kind.scale(200), client, "an output needs"),
    (Kind.blend(100), client, "a later blend and an output need"),
    (Kind.blend(100), screen, "a later blend needs"),
  )

  var diagram = in_a_row([(:buffer(:icon), client), (middle, client), (:output, output)])
  diagram.set_chain(diagram.wires.keys()[0], stock_chain(["Drop alpha"]))
  expect problem_text(diagram, check_wires(diagram)[0])
    == "Drop alpha drops transparency that {who}."
}

test "a socket is said to get what comes out of the wire's last converter" {
  var diagram = in_a_row([(:buffer(:icon), linear), (:output, screen)])
  diagram.set_chain(Socket(2, :main), stock_chain(["Drop alpha"]))
  expect problem_text(diagram, check_wires(diagram)[0])
    == "Output takes sRGB 8-bit opaque, but gets Linear 16F opaque. Expect murky midtones."
}
