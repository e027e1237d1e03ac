import test_tabs { BrowserTab, css }

pub fn open_example(tab: BrowserTab, title: Str) {
  tab.click("Examples")
  tab.click(css("[role=menuitem] strong", text: title))
}
