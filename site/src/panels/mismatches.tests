import test_tabs { css, open_tab }
import ../helpers { matches, open_diagram, open_example, open_file }
import ../rules/converter { Converter }
import ../rules/diagram { Socket }
import ../rules/format { Format, Pattern }
import ../rules/helpers as diagrams {
  deep, first_wire, hdr, in_a_row, linear, old_photo, photo_to_monitor, screen,
  video_through_shrink, video_to_monitor,
}
import ../rules/stock { stock_chain }

with test_tabs

test "each mismatch is explained, with its chain, its formats and its cost" {
  tab = open_tab("/")
  expect tab.texts(css(".finding h3")) == [
    "Weather icon → Icon zoom",
    "Notes window → Desktop, top layer",
    "Wallpaper → Desktop, bottom layer",
  ]
  expect tab.texts(css(".finding p"))[..2] == [
    "sRGB sampler takes sRGB 8-bit straight, but gets sRGB 8-bit premultiplied. Expect dark fringes.",
    "Desktop takes Linear 16F premultiplied, but gets sRGB 8-bit premultiplied. Expect washed-out colors.",
  ]
  expect tab.texts(css(".chain .name"))[3..]
    == ["Unpremultiply", "sRGB sampler", "Premultiply", "sRGB sampler"]
  expect tab.texts(css(".chain .format-tag"))[3..]
    == ["sRGB 8-bit straight", "Linear 16F straight", "Linear 16F premul", "Linear 16F opaque"]
  expect tab.texts(css(".chain .cost"))[3..] == ["3", "1", "2", "1"]
  expect tab.texts(css(".finding strong"))[1..] == ["Cheapest chain: 6", "Cheapest chain: 1"]
  expect tab.texts(css(".note"))[0]
    == "Drop alpha + sRGB sampler would cost 2, but drops transparency that a blend needs."
}

test "an entry says what its misreading will look like" {
  (video, monitor, symptoms) = each(
    (screen, old_photo, "crushed shadows"),
    (old_photo, screen, "lifted shadows"),
    (screen, Format(:pq, :eight, :opaque), "blown highlights"),
    (linear, screen, "murky midtones and opacity to be ignored"),
  )

  tab = open_diagram(video_to_monitor(video, monitor))
  expect tab.texts(css(".finding p"))
    == ["Monitor takes {monitor.label()}, but gets {video.label()}. Expect {symptoms}."]
}

test "chains are inserted one at a time, from the list or from the board" {
  tab = open_tab("/")
  expect tab.is_visible("Inserted converters cost 9")
  tab.click("Replace chain on Weather icon → Icon zoom")
  expect tab.is_visible("Inserted converters cost 12")
  tab.double_click("Insert the missing converters on Wallpaper → Desktop, bottom layer")
  expect tab.is_visible("Inserted converters cost 13")
  expect tab.texts(css(".finding h3")) == ["Notes window → Desktop, top layer"]
  expect tab.texts(css(".proposed .fitting")) == ["Unpremultiply", "sRGB sampler", "Premultiply"]
}

test "inserting every chain is one step to undo" {
  tab = open_tab("/")
  tab.click("Insert all chains")
  expect tab.is_visible("Every wire carries a format that its socket accepts.")
  expect tab.is_visible("Inserted converters cost 19")
  tab.click("Undo")
  expect tab.count(css(".finding")) == 3 and tab.is_disabled("Undo")
  tab.click("Redo")
  expect tab.count(css(".finding")) == 0 and tab.is_disabled("Redo")
}

test "Insert all chains leaves a costly chain that works" {
  tab = open_tab("/")
  open_example(tab, "Washed-out video")
  tab.click("Insert all chains")
  expect tab.texts(css(".finding p")) == ["This wire works, but its chain costs 5."]
  expect not tab.is_visible("Insert all chains")
  tab.click("Replace chain on Wallpaper → Desktop, bottom layer")
  expect tab.is_visible("Inserted converters cost 15")
}

test "a long chain is shown and inserted on the way into every kind of socket" {
  (bright, coarse) = (Format(:pq, :ten, :premultiplied), Format(:gamma22, :six, :premultiplied))
  var diagram = in_a_row([
    (:buffer(:icon), bright),
    (:scale(200), coarse),
    (:blend(100), bright),
    (:output, coarse),
  ])
  diagram.connect(2, Socket(3, :bottom))
  down = "Unpremultiply, Decode PQ, Encode 2.2, Premultiply, Pack to 8-bit, Pack to 6-bit"
  up = "Pack to 10-bit, Unpremultiply, Decode 2.2, Encode PQ, Premultiply"
  tab = open_diagram(diagram)
  expect tab.is_visible("Mismatches 4") and tab.count(css(".socket.faulty")) == 4
  expect tab.texts(css(".finding strong")) == [17, 16, 17, 16].flat_map(cost => [
    "Cheapest chain: {cost}",
    "Cheapest clean chain: {cost + 1}",
  ])
  clean_up = "Widen to 16F, Unpremultiply, Decode 2.2, Encode PQ, Premultiply, Pack to 10-bit"
  offered = "{down}, Widen to 16F, {down}, {up}, {clean_up}"
  expect tab.texts(css(".finding .name")).join(", ").replace(" loses depth", "")
    == "{offered}, {offered}"
  expect tab.texts(css(".proposed .fitting")).join(", ") == "{down}, {up}, {down}, {up}"
  tab.click("Insert chain on Scale → Blend, top layer")
  expect tab.texts(css(".proposed .fitting")).join(", ") == "{down}, {down}, {up}"
  tab.click("Insert all chains")
  expect tab.is_visible("Mismatches 0") and tab.count(css(".proposed")) == 0
  expect tab.texts(css(".fitting")).join(", ") == "{down}, {up}, {down}, {up}"
}

// None of these chains changes a pixel by more than a level.
test "every green mark shows over a clean wire, however costly, and none over any other" {
  (chain, is_clean) = each(
    ("Pack to 10-bit", true),
    ("Widen to 16F, Pack to 10-bit", true),
    ("Widen to 16F", false),
    ("Pack to 8-bit, Pack to 10-bit", false),
    ("Pack to 8-bit", false),
  )

  var diagram = photo_to_monitor(deep, deep)
  diagram.set_chain(first_wire, stock_chain(chain.split_text(", ").list()))
  tab = open_diagram(diagram)
  marks = [".all-clear", "#verdict .good", "[role=tab]:first-child .success"]
  expect marks.map(it => tab.is_visible(css(it))) == List.filled(3, is_clean)
  expect tab.count(css(".too-dark")) == 0
}

test "the cautions are about stages, then wires, then converters, and change no verdict" {
  var diagram = video_through_shrink(hdr, Format(:linear, :eight, :opaque), hdr)
  diagram.disconnect(Socket(3, :main))
  decode = Converter("My decode", 1, Pattern { curve: :srgb }, Pattern { curve: :linear })
  diagram.put_converter(decode.name, decode)
  tab = open_tab("/")
  open_file(tab, diagram)
  expect tab.texts(css(".cautions p")).map(it => copy it.cut(',').0) == [
    "Shrink holds linear light in 8 bits",
    "Monitor has no wire to its input.",
    "HDR highlights clip on Video → Shrink",
    "My decode changes the curve",
  ]
  expect tab.value("Stage to test") == "3" and tab.texts(css("#verdict .good")) == [matches]
}
