// Gives Icon zoom, in the first example, another source after its wire has been mended.
import test_tabs { css }
import ../helpers { chain_on, open_mended }

with test_tabs

const mended_chain: List<Text> = ["Unpremultiply", "sRGB sampler", "Premultiply"]

test "a source that's chosen from the list gets the wire's chain, and each is one step to undo" {
  tab = open_mended()
  tab.click(css("#stage-4"))
  tab.type("Input", "Notes window")
  expect chain_on(tab, "Notes window → Icon zoom") == mended_chain
    and tab.count(css(".finding")) == 0
  expect tab.is_visible("Inserted converters cost 19")
  tab.type("Input", "Wallpaper")
  expect chain_on(tab, "Wallpaper → Icon zoom") == mended_chain and tab.is_visible("Mismatches 0")
  expect tab.texts(css(".finding .name")) == ["sRGB sampler"]
    and tab.is_visible("Cheapest chain: 1")
  tab.click("Undo")
  expect chain_on(tab, "Notes window → Icon zoom") == mended_chain
  tab.click("Undo")
  expect chain_on(tab, "Weather icon → Icon zoom") == mended_chain
}

test "arrowing down the list of sources and back leaves the chain as it was" {
  tab = open_mended()
  tab.click(css("#stage-4"))
  tab.press_in("Input", "down")
  expect chain_on(tab, "Notes window → Icon zoom") == mended_chain
  tab.press("up")
  expect chain_on(tab, "Weather icon → Icon zoom") == mended_chain
}

test "a dragged wire keeps a chain that no longer fits, and Not wired removes it" {
  tab = open_mended()
  tab.click(css("#stage-4"))
  tab.drag(css("#outlet-5"), css("#stage-4"))
  expect chain_on(tab, "Desktop → Icon zoom") == mended_chain
  expect tab.texts(css(".fault h3")) == ["Desktop → Icon zoom"]
  expect tab.texts(css(".fitting.faulty")) == ["sRGB sampler"]
  expect tab.texts(css(".finding strong")) == ["It needs no converters"]
  tab.click(css("#stage-4"))
  tab.type("Input", "Not wired")
  tab.type("Input", "Weather icon")
  expect chain_on(tab, "Weather icon → Icon zoom") == []
    and tab.is_visible("Inserted converters cost 13")
  expect tab.texts(css(".fault h3")) == ["Weather icon → Icon zoom"]
}
