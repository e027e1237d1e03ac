import test_tabs { BrowserTab, css, open_tab }
import ./rules/diagram { Diagram }
import ./rules/diagram_file { write_diagram }

pub fn open_example(tab: BrowserTab, title: Str) {
  tab.click("Examples")
  tab.click(css("[role=menuitem] strong", text: title))
}

pub fn open_diagram(diagram: Diagram) -> BrowserTab {
  tab = open_tab("/")
  tab.store(:unsent, "diagram", write_diagram(diagram))
  tab.reload()
  tab
}
