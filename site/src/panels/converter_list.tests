import test_tabs { BrowserTab, css, open_tab }
import ../helpers { open_example }

with test_tabs

fn open_list() -> BrowserTab {
  tab = open_tab("/")
  tab.click("Converters")
  tab
}

test "a new converter is checked, listed, and proposed where it's cheapest" {
  tab = open_list()
  expect tab.texts(css(".converter small"))[..3]
    == ["straight → premultiplied", "premultiplied → straight", "anything → opaque"]
  expect tab.texts(css(".price"))[..3] == ["2", "3", "1"]
  tab.click("New converter")
  tab.click("Save")
  expect tab.is_visible("Give it a name.")
  tab.type("Converter name", " Premultiply ")
  expect tab.is_visible("Another converter has that name.")
  tab.type("Converter name", "Fused decode")
  tab.type("Cost to run", "")
  expect tab.is_visible("Give it a cost.")
  tab.type("Cost to run", "5")
  expect tab.is_visible("Choose at least one thing that it changes.")
  tab.type("Takes curve", "sRGB")
  tab.type("Takes alpha", "premultiplied")
  tab.type("Gives curve", "Linear")
  tab.type("Gives depth", "16F")
  tab.click("Save")
  expect tab.texts(css(".proposed .fitting")) == ["Fused decode", "sRGB sampler"]
}

test "a new cost reaches the wires, and an example that's opened later" {
  tab = open_list()
  tab.click("Edit sRGB sampler")
  tab.type("Cost to run", "6")
  tab.click("Save")
  tab.click("Mismatches 3")
  expect tab.is_visible("Inserted converters cost 14")
  expect tab.texts(css(".finding strong"))
    == ["Cheapest chain: 10", "Cheapest chain: 10", "Cheapest chain: 5"]
  open_example(tab, "Hidden bottleneck")
  expect tab.texts(css(".finding p")) == ["This wire works, but its chain costs 7."]
  expect tab.is_visible("Mismatches 0")
}

test "a form that's abandoned, or has a bad cost, changes nothing" {
  tab = open_list()
  tab.click("Edit Premultiply")
  tab.type("Cost to run", "-4")
  tab.click("Save")
  tab.click("Cancel")
  expect tab.is_disabled("Undo")
  tab.click("Edit Drop alpha")
  expect tab.value("Cost to run") == "1"
}

test "a deleted converter leaves its wires, and is missed until it's restored" {
  tab = open_list()
  tab.click("Edit Premultiply")
  tab.click("Delete")
  expect tab.count(css(".fitting", text: "Premultiply")) == 0
  tab.click("Edit Encode sRGB")
  tab.click("Delete")
  tab.click("Mismatches 4")
  expect tab.texts(css(".note"))[1..] == [
    "Every chain that fits drops transparency that a blend needs. Change a format, or add a converter.",
    "No chain from your list fits. Change a format, or add a converter.",
  ]
  tab.click("Converters")
  tab.click("Restore the stock converters")
  expect tab.count(css(".fitting", text: "Premultiply")) == 1
}
