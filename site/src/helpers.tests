// The steps that page tests share. Formats and diagrams are in rules/helpers.tests.
import test_tabs { BrowserTab, css, open_tab }
import ./rules/diagram { Diagram }
import ./rules/diagram_file { write_diagram }

pub const matches = "Matches the reference to within 1 level in 255"

pub fn open_example(tab: BrowserTab, title: Str) {
  tab.click("Examples")
  tab.click(css("[role=menuitem] strong", text: title))
}

pub fn open_diagram(diagram: Diagram) -> BrowserTab {
  tab = open_tab("/")
  tab.store(:unsent, "diagram", write_diagram(diagram))
  tab.reload()
  tab
}

pub fn open_file(tab: BrowserTab, diagram: Diagram) {
  tab.add_file("diagram.json", "application/json", write_diagram(diagram))
  tab.type("Open", "diagram.json")
}

// Opens Dark fringes, and inserts all its chains.
pub fn open_mended() -> BrowserTab {
  tab = open_tab("/")
  tab.click("Insert all chains")
  tab
}

// This clicks the wire's converters, so it has to have some.
pub fn select_wire(tab: BrowserTab, wire: Str) { tab.click("Converters on {wire}") }

pub fn chain_on(tab: BrowserTab, wire: Str) -> List<Text> {
  tab.texts(css("[aria-label='Converters on {wire}'] .fitting"))
}
