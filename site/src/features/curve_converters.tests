// Follows a converter that changes the curve, which has to say what alpha it takes.
import json
import test_tabs { BrowserTab, css, open_tab, role }
import ../helpers { open_file }
import ../rules/converter { Converter }
import ../rules/diagram_file { write_diagram }
import ../rules/examples { Example }
import ../rules/format { Pattern }
import ../rules/helpers as diagrams { all_patterns, could_hide_fringes }

with test_tabs

const explanation = "A plain curve needs straight pixels, and choosing premultiplied says that your converter undoes the multiplying itself."

fn describe(fields: [(Str, Str)]) -> BrowserTab {
  tab = open_tab("/")
  tab.click("Converters")
  tab.click("New converter")
  tab.type("Converter name", "My decode")
  for (label, choice) in fields { tab.type(label, choice) }
  tab.click("Save")
  tab
}

test "a new decode is saved only once it says what alpha it takes" {
  (alpha, cost) = each(("straight", 19), ("premultiplied", 9))
  tab = describe([("Takes curve", "sRGB"), ("Gives curve", "Linear"), ("Gives depth", "16F")])
  expect tab.count(css(".converter")) == 14
  expect tab.texts(css("dialog [role=alert]"))
    == ["It changes the curve, so choose what alpha it takes. {explanation}"]
  tab.type("Takes alpha", alpha)
  tab.click("Save")
  tab.click("Mismatches 3")
  tab.click("Insert all chains")
  expect tab.is_visible("Inserted converters cost {cost}") and tab.count(css(".cautions")) == 0
}

test "a converter that leaves the curve alone may take any alpha" {
  curve = each("", "sRGB")
  curves: List<(Str, Str)> = if curve.is_empty() {
    []
  } else {
    [("Takes curve", curve), ("Gives curve", curve)]
  }

  tab = describe(curves + [("Gives depth", "16F")])
  expect tab.count(css(".converter")) == 15
  tab.click("Mismatches 3")
  expect tab.count(css(".cautions")) == 0
}

test "a file's decode that takes any alpha works as it did, and is named until it's edited" {
  var diagram = Example.fringes.diagram()
  gives = Pattern { curve: :linear, depth: :half }
  diagram.put_converter("My decode", Converter("My decode", 1, Pattern { curve: :srgb }, gives))
  caution = "My decode changes the curve, but takes any alpha. {explanation}"
  tab = open_tab("/")
  open_file(tab, diagram)
  tab.click("Download")
  expect tab.downloads()[0].text() == json.pretty(write_diagram(diagram))
  expect tab.texts(css(".cautions p")) == [caution]
  tab.click("Insert all chains")
  tab.reload()
  expect tab.is_visible("Inserted converters cost 9") and tab.texts(css(".cautions p")) == [caution]
  tab.click("Converters")
  tab.click("Edit My decode")
  tab.click("Save")
  expect tab.has_text(role(:dialog), explanation)
  tab.type("Takes alpha", "straight")
  tab.click("Save")
  tab.click("Mismatches 2")
  expect tab.count(css(".cautions")) == 0
  expect tab.texts(css(".fault h3"))
    == ["Weather icon → Icon zoom", "Notes window → Desktop, top layer"]
}

test "the form objects to every converter that could hide fringes, and to no other" {
  // A hundred forms are filled in, which takes most of the usual 30 seconds.
  set_time_limit(120s)

  // Once a save has been refused, the form gives its objection after each change.
  tab = describe([])
  tab.type("Gives depth", "16F")
  for gives in all_patterns().filter(it => it.depth == :half and it.alpha is none) {
    tab.type("Gives curve", gives.curve?.label else "unchanged")
    for takes in all_patterns().filter(it => it.depth is none) {
      tab.type("Takes curve", takes.curve?.label else "any")
      tab.type("Takes alpha", takes.alpha?.label else "any")
      expect (tab.count(css("dialog [role=alert]")) == 1)
        == could_hide_fringes(Converter("My decode", 1, takes, gives))
    }
  }
}

test "the explanation fits a phone, and Enter in the form brings it up" {
  tab = open_tab("/")
  tab.resize(390, 700)
  tab.click("Converters")
  tab.click("New converter")
  tab.type("Gives curve", "Linear")
  tab.type("Converter name", "My decode")
  tab.press("enter")
  expect tab.has_text(role(:dialog), explanation) and not tab.overflows_horizontally(css("dialog"))
  save = tab.bounding_box("Save")
  expect save.y + save.height <= 700.0
}
