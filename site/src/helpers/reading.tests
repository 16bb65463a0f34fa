// What the page shows, sounds and stores.
import test_tabs { BrowserTab, becomes_true, css }

pub fn scene() -> Text { css("#courtyard") }
pub fn is_flying(tab: BrowserTab) -> Bool { tab.count(css(".trail")) > 0 }
pub fn has_ring(tab: BrowserTab) -> Bool { tab.count(css(".ring")) == 1 }

// The notes written in the windows that are drawn lit, from the bottom left.
pub fn lit(tab: BrowserTab) -> Text { tab.texts(css(".window.lit .name")).join(" ") }

// The notes that the synthesizer says it's holding, from the lowest.
pub fn is_humming(tab: BrowserTab, notes: Str) -> Bool {
  expected = notes.words().list()
  tab.count(css(".meter i")) == expected.size
    and expected.all(note => tab.count(css(".meter i[data-note='{note}']")) == 1)
}

// These notes are humming, and theirs are the windows that are lit, in the order that `lit` gives.
// The synthesizer answers a moment after the page has changed.
pub fn expect_sounding(tab: BrowserTab, notes: Str) {
  expect lit(tab) == notes
  expect becomes_true(100ms, () => is_humming(tab, notes))
}

// The sentence that names the extra and missing notes.
pub fn verdict(tab: BrowserTab) -> Text { tab.texts(css(".verdict")).join("") }

// Whether just these windows are marked as "extra", or as "missing".
pub fn is_marked(tab: BrowserTab, state: Str, notes: [Text]) -> Bool {
  tab.count(css(".mark.{state}")) == notes.size
    and notes.all(note => tab.count(css(".mark.{state}[data-note='{note}']")) == 1)
}

// The chords that have a star in the piano roll.
pub fn starred(tab: BrowserTab) -> List<Text> { tab.texts(css(".bar:has(.star) .symbol")) }

pub fn all_stored(tab: BrowserTab) -> List<(Text, Text?)> {
  tab.stored_keys(:local).map(key => (key, tab.stored(:local, key)))
}
