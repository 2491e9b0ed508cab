// Ways for the page tests to play the page and read it back.
import test_tabs { BrowserTab, css }

pub fn heard(tab: BrowserTab) -> Text { tab.texts(css("figcaption")).join("") }

pub fn lit_keys(tab: BrowserTab) -> List<Text> { tab.texts(css(".keycap[aria-pressed=true] span")) }
