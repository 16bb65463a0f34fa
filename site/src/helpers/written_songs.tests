// A player's own songs, made without going through the dialog.
import test_tabs { BrowserTab, open_blank_tab }
import ../builder { build }
import ../chart { Chart }
import ../manuscript
import ../songs { Own, Song, Uuid }

pub fn id(digit: Int) -> Uuid {
  Uuid.of("{digit}".repeat(36)) else panic("that isn't a digit")
}

pub fn written(title: Str, typed: Str, position: u32) -> Song {
  song = build(title, Chart.read(typed)) else panic("there's no block for {typed}")
  Song { ..song, own: Own { id: id(position), position, edition: id(0), typed } }
}

pub fn text_of(song: Song) -> Text {
  manuscript.write(song, song.own else panic("that's one of the five"))
}

pub fn store_song(tab: BrowserTab, song: Song) {
  tab.store(:local, "songs/own/{song.id()}", text_of(song))
}

// A browser that has kept these titles and chords from an earlier visit.
pub fn open_with(charts: [(Str, Str)]) -> BrowserTab {
  tab = open_blank_tab()
  for i, (title, chords) in charts { store_song(tab, written(title, chords, u32(i + 1))) }

  tab.visit("/")
  tab.set_frame_rate(10)
  tab
}

pub fn open_with_two() -> BrowserTab {
  open_with([("Porch Light", "C G | Am, Am F"), ("Attic", "Am G F E")])
}
