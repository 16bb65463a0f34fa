// What a player reads in Songs, and does there.
import test_tabs { BrowserTab, becomes_true, css }

// `summary` is all that the row shows apart from its chords, in order and starting with its title.
pub data Row {
  title: Text,
  chords: Text,
  best: Text,
  place: Text?,
  can_listen: Bool,
  summary: List<Text>,
}

// Opens Songs, reads it and closes it.
pub fn rows(tab: BrowserTab) -> List<Row> {
  tab.click("Songs")
  found = List.filled_by(tab.count(css("dialog li")), i => read_row(tab, i + 1))
  tab.click("Close")
  found
}

fn read_row(tab: BrowserTab, number: Int) -> Row {
  row = "dialog li:nth-child({number})"
  parts = tab.texts(css("{row} :is(b, .now, .best, .place, .kept button)"))
  Row {
    title: tab.texts(css("{row} b"))[0],
    chords: tab.texts(css("{row} small"))[0],
    best: tab.texts(css("{row} .best"))[0],
    place: tab.texts(css("{row} .place")).first(),
    can_listen: tab.count(css("{row} [aria-label^='Listen']")) == 1,
    summary: parts.filter(part => not part.is_empty()),
  }
}

// A line for each song of which Songs says more than its title and chords.
pub fn songbook(tab: BrowserTab) -> List<Text> {
  rows(tab).filter(row => row.summary.size > 1).map(row => row.summary.join(", "))
}

pub fn titles(tab: BrowserTab) -> List<Text> { rows(tab).map(row => row.title) }

pub fn bests(tab: BrowserTab) -> List<Text> {
  rows(tab).map(row => row.best).filter(best => not best.is_empty())
}

// The title and then the chords of each of the player's own songs.
pub fn own_songs(tab: BrowserTab) -> List<Text> {
  rows(tab)[5..].flat_map(row => [row.title, row.chords])
}

pub fn choose(tab: BrowserTab, title: Str) {
  tab.click("Songs")
  tab.click("Play {title}")
}

pub fn listen(tab: BrowserTab, title: Str) {
  tab.click("Songs")
  tab.click("Listen to {title}")
}

// For songs that share a title. Rows are numbered from 1.
pub fn click_in_row(tab: BrowserTab, row: Int, label: Str) {
  tab.click("Songs")
  tab.click(css("dialog li:nth-child({row}) [aria-label='{label}']"))
}

pub fn start_writing(tab: BrowserTab, title: Str, chords: Str) {
  tab.click("Songs")
  tab.click("Write a song")
  tab.type("Title", title)
  tab.type("Chords", chords)
}

pub fn await_saving(tab: BrowserTab) {
  expect becomes_true(10s, () => tab.count(css("dialog")) == 0)
}

pub fn write_song(tab: BrowserTab, title: Str, chords: Str) {
  start_writing(tab, title, chords)
  tab.click("Save")
  await_saving(tab)
}

pub fn start_editing(tab: BrowserTab, field: Str, text: Str, song: Str = "Porch Light") {
  tab.click("Songs")
  tab.click("Edit {song}")
  tab.type(field, text)
}

// Saves an edit, as far as any question that the page asks.
pub fn change(tab: BrowserTab, field: Str, text: Str, song: Str = "Porch Light") {
  start_editing(tab, field, text, song: song)
  tab.click("Save")
  expect becomes_true(
    10s,
    () => tab.count(css("dialog")) == 0 or tab.count(css("dialog.confirm")) == 1,
  )
}

pub fn agree(tab: BrowserTab) {
  tab.click("Change the chords")
  await_saving(tab)
}

pub fn remove(tab: BrowserTab, title: Str) {
  tab.click("Songs")
  tab.click("Remove {title}")
  tab.click(css("dialog.confirm .danger"))
}
