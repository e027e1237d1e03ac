// Puts an example, a file or the stock list in place of someone's own work, and gets that back.
import json
import random
import test_tabs { BrowserTab, css, open_tab, wait }
import ../helpers { open_diagram, open_example, open_file }
import ../rules/converter { Converter }
import ../rules/diagram { Diagram }
import ../rules/diagram_file { read_diagram, write_diagram }
import ../rules/examples { Example }
import ../rules/mending { insert_all_chains }
import ../rules/stage { new_stages }
import ../rules/stock { stock_converters }

with test_tabs

test "a diagram isn't lost to a look at an example, and then a reload" {
  tab = open_tab("/")
  tab.click("Add Blend")
  open_example(tab, "Hidden bottleneck")
  tab.reload()
  expect tab.texts(css(".stage strong")).has("Blend 1")
}

// These are all the controls that put something else in place of what's there.
type Control = example | file | restore

fn use(tab: BrowserTab, control: Control) {
  match control {
    :example => open_example(tab, "Empty diagram")
    :file => open_file(tab, Example.video.diagram())
    :restore => {
      tab.click("Converters")
      tab.click("Restore the stock converters")
    }
  }
}

fn downloaded(tab: BrowserTab) -> Diagram? {
  tab.click("Download")
  read_diagram(try tab.downloads().last()?.text())
}

test "every control that would replace someone's own work asks first, and abides by the answer" {
  var mine = Example.fringes.diagram()
  insert_all_chains(edit mine, :cheapest)
  restored = copy mine
  mine.put_converter("Premultiply", Converter { ..stock_converters[0], cost: 9 })
  (control, wanted) = each(
    (Control.example, Diagram(converters: mine.converters)),
    (Control.file, Example.video.diagram()),
    (Control.restore, restored),
  )

  tab = open_diagram(mine)
  use(tab, control)
  tab.press("escape")
  tab.reload()
  expect downloaded(tab) == mine
  use(tab, control)
  tab.click("Replace")
  tab.reload()
  expect downloaded(tab) == wanted
}

test "an example keeps a price that another tab sets while the question is open" {
  (first, second) = (open_tab("/"), open_tab("/"))
  first.click("Add Blend")
  open_example(first, "Matched but wrong")
  second.click("Converters")
  second.click("Edit Drop alpha")
  second.type("Cost to run", "30")
  second.click("Save")
  first.click("Replace")
  expect first.is_visible("Inserted converters cost 30")
}

const download_replaced = "Download replaced diagram"

// Returns the text of the replaced diagram's file, or none if it isn't offered.
fn offered_file(tab: BrowserTab) -> Text? {
  if not tab.is_visible(download_replaced) { return none }

  // Chromium drops a page's eleventh download in one second.
  wait(2s)
  earlier = tab.downloads().size
  tab.click(download_replaced)
  tab.downloads()[earlier].text()
}

// Adds a blend to Dark fringes, prices Premultiply at 9, and puts Hidden bottleneck in its place.
fn replace_own_work() -> BrowserTab {
  tab = open_tab("/")
  tab.click("Add Blend")
  tab.click("Converters")
  tab.click("Edit Premultiply")
  tab.type("Cost to run", "9")
  tab.click("Save")
  open_example(tab, "Hidden bottleneck")
  tab.click("Cancel")
  expect offered_file(tab) is none
  open_example(tab, "Hidden bottleneck")
  expect tab.texts(css("dialog h2")) == ["Replace your diagram?"]
  tab.click("Replace")
  tab
}

fn offers_own_work(tab: BrowserTab) -> Bool {
  mine = read_diagram(offered_file(tab) else return false) else return false
  mine.stages.size == 8 and mine.converters[0] == Converter { ..stock_converters[0], cost: 9 }
}

test "a replaced diagram is still offered once Undo has brought it back, but not after a reload" {
  tab = replace_own_work()
  tab.click("Undo")
  expect tab.count(css(".stage")) == 8
  tab.click("Download")
  expect offers_own_work(tab)
  files = tab.downloads()
  expect files.map(it => it.name) == ["plumbing.json", "plumbing-replaced.json"]
  expect files[0].body == files[1].body
  tab.reload()
  expect offered_file(tab) is none
}

test "a replaced diagram can be downloaded after another tab has ended Undo" {
  first = replace_own_work()
  second = open_tab("/")
  second.press_in(css("#stage-1"), "left")
  expect downloaded(first) == downloaded(second) and first.is_disabled("Undo")
  expect offers_own_work(first) and offered_file(second) is none
}

test "a replaced diagram can be downloaded after an example that needed no question" {
  tab = replace_own_work()
  open_example(tab, "Empty diagram")
  expect tab.count(css(".stage")) == 0 and offers_own_work(tab)
}

test "a replaced diagram can be downloaded after 1,000 more changes" {
  // The changes are real key presses, which take about two minutes.
  set_time_limit(10m)

  tab = replace_own_work()
  tab.click("Mismatches 0")

  // A run of nudges to one stage would be a single change.
  for change in 0..1000 { tab.press_in(css("#stage-{change % 2 + 1}"), "down") }
  expect offers_own_work(tab)
}

type Answer = cancel | replace | replace_after_other_tab
type Event = edit_here | edit_elsewhere | undo | redo | ask(Control, Answer)

// Every kind of event, in an order that the seed picks.
fn shuffled_events(seed: u64) -> List<Event> {
  var events: List<Event> = [:edit_here, :edit_elsewhere, :undo, :redo]
  for control in Control.all {
    events += Answer.all.map(answer => Event.ask(control, answer))
  }

  var rng = random.new(seed)
  rng.shuffle(edit events)
  events
}

// What a download would hold now.
fn saved_file(tab: BrowserTab) -> Text? {
  json.pretty(write_diagram(try read_diagram(try tab.stored(:unsent, "diagram"))))
}

// Adds a stage and changes a price, as another tab would, so that every control has cause to ask.
fn edit_elsewhere(tab: BrowserTab) {
  var theirs = read_diagram(saved_file(tab) else "") else panic("a diagram is saved")
  id = theirs.add_stage(new_stages[0])
  theirs.put_converter("Premultiply", Converter { ..stock_converters[0], cost: 10 + id })
  tab.store(:unsent, "diagram", write_diagram(theirs))
}

test "the page offers just what the latest Replace took away, whatever has happened since" {
  // Each of a run's fifteen events is followed by a download.
  set_time_limit(5m)

  (first, seed) = each((Control.example, 1), (Control.file, 2), (Control.restore, 3))
  tab = open_diagram(Diagram())
  var taken: Text? = none
  for event in [Event.edit_elsewhere, :ask(first, :replace)] + shuffled_events(u64(seed)) {
    match event {
      :edit_here => tab.click("Add Output")
      :edit_elsewhere => edit_elsewhere(tab)
      :undo => tab.press_in(css("#board"), "ctrl+z")
      :redo => tab.press_in(css("#board"), "ctrl+shift+z")
      :ask(control, answer) => {
        tab.click("Converters")
        if control == :restore and not tab.is_visible("Restore the stock converters") { continue }
        use(tab, control)
        if tab.is_visible("Replace") {
          if answer == :replace_after_other_tab { edit_elsewhere(tab) }
          if answer != :cancel { taken = saved_file(tab) }
          tab.click(if answer == :cancel { "Cancel" } else { "Replace" })
        }
      }
    }

    expect offered_file(tab) == taken
  }

  expect taken is not none
}

test "the question promises only the download, which fits a phone and works from the keyboard" {
  promise = "You can download what this replaces, with its converters, until you leave the page or press Replace again."
  tab = open_tab("/")
  tab.resize(320, 700)
  tab.click("Add Blend")
  use(tab, :file)
  expect tab.texts(css("dialog p")) == [promise]
  tab.click("Replace")
  expect not tab.overflows_horizontally(css("html"))
  tab.press_in("Examples", "shift+tab")
  expect tab.is_focused(download_replaced)
  tab.press("enter")
  expect tab.downloads().map(it => it.name) == ["plumbing-replaced.json"]
  tab.click("Add Blend")
  use(tab, :example)
  expect tab.texts(css("dialog p"))
    == ["{promise} What you replaced before will no longer be offered."]
}
