// Follows HDR pixels through a diagram, and reads where the page says that they clip.
import test_tabs { BrowserTab, css, open_tab }
import ../helpers { open_diagram, open_example, select_wire }
import ../rules/format { Format }
import ../rules/helpers as diagrams { deep, hdr, video_through_shrink }

with test_tabs

fn clip_on(wire: Str) -> List<Text> {
  ["HDR highlights clip on {wire}, where they get a format that's neither PQ nor 16F."]
}

fn said_to_clip(tab: BrowserTab) -> List<Text> { tab.texts(css(".cautions p", showing: "clip")) }

test "an sRGB scaler clips PQ video, though every wire is clean and green" {
  tab = open_diagram(video_through_shrink(hdr, deep, hdr))
  expect said_to_clip(tab) == clip_on("Video → Shrink")
  tab.click("Insert all clean chains")
  expect said_to_clip(tab) == clip_on("Video → Shrink")
  expect tab.is_visible("Inserted converters cost 26") and tab.is_visible("Mismatches 0")
  expect tab.is_visible(css("[role=tab]:first-child .success"))
  expect tab.is_visible(css("#verdict .good")) and tab.is_visible(css(".all-clear"))
}

test "a scaler in 16F clips nothing, unless a converter does on the way" {
  tab = open_diagram(video_through_shrink(hdr, Format(:linear, :half, :opaque), hdr))
  tab.click("Insert all chains")
  expect tab.is_visible("Inserted converters cost 16") and tab.count(css(".finding")) == 0
  expect said_to_clip(tab) == []
  select_wire(tab, "Video → Shrink")
  tab.click("Take out Widen to 16F")
  tab.click("Add a converter by hand")
  tab.click(css("[role=menuitem]", text: "Widen to 16F"))
  expect tab.texts(css("#inspector .chain .name")) == ["Decode PQ", "Widen to 16F"]
  expect said_to_clip(tab) == clip_on("Video → Shrink")
}

test "Washed-out video clips only on the way to its panel, and Dark fringes has no HDR" {
  tab = open_tab("/")
  expect said_to_clip(tab) == []
  open_example(tab, "Washed-out video")
  expect said_to_clip(tab) == clip_on("Desktop → Laptop panel")
  tab.click("Insert all chains")
  expect said_to_clip(tab) == clip_on("Desktop → Laptop panel")
  tab.resize(390, 800)
  expect not tab.overflows_horizontally(css("html"))
}
