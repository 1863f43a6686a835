import test_tabs { BrowserTab, css }

// The text of everything that matches, in one line.
pub fn read(tab: BrowserTab, selector: Str) -> Text { tab.texts(css(selector)).join(" | ") }
