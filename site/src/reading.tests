// Reads back what the page shows.
import test_tabs { BrowserTab, css }

// The notes written in the windows that are drawn lit, from the bottom left.
pub fn lit(tab: BrowserTab) -> Text { tab.texts(css(".window.lit .name")).join(" ") }
