// The names that the page shows for the black keys. chart.tests has how they're chosen.
import test_tabs { BrowserTab, css, open_blank_tab }
import ./helpers/player { follow_hints }
import ./helpers/reading { lit, verdict }
import ./helpers/songs_dialog { choose, songbook }
import ./helpers/written_songs { open_with }

with test_tabs

test "each song has its own names for the black keys, wherever they're shown" {
  set_time_limit(120s)
  tab = open_with([("Flats", "Ab Fm Db Eb7"), ("Sharps", "E B C#m A"), ("Both", "E Fm Ab")])
  tiles = css(".chips li:not(.extra)")
  tab.click("Songs")
  expect tab.texts(css("dialog li small"))[5..]
    == ["A♭ · Fm · D♭ · E♭7", "E · B · C♯m · A", "E · Fm · A♭"]
  tab.click("Play Flats")
  expect tab.texts(css(".score .note text")).sorted() == ["A♭", "C", "E♭"]
  expect verdict(tab) == "To reach Fm: E♭ is extra. F is missing."
  follow_hints(tab, 2)
  expect tab.has_text(css(".cheer"), "D♭ major") and not tab.screen().contains("♯")

  choose(tab, "Sharps")
  expect tab.texts(tiles) == ["B", "D♯", "F♯"]
  windows = tab.texts(css(".window .name")).join(" ")
  expect windows.contains("D♯") and not windows.contains("E♭")

  choose(tab, "Both")
  expect tab.texts(tiles) == ["F", "A♭", "C"]
  follow_hints(tab, 1)
  expect tab.texts(tiles) == ["A♭", "C", "E♭"]
  choose(tab, "Blue Hour")
  expect tab.texts(css(".window .name")).has("G♯4")
}

// These texts were stored by a build of the page that called this song's fourth chord A♯.
fn open_with_an_earlier_builds_song() -> BrowserTab {
  (id, edition) = ("b014854a-cc74-44fe-98fb-8c8cbb410f20", "6c9ad663-80b8-4d2b-b452-a674a16448ae")
  key = "{id}/{edition}/D F♯7 G B♭ C D"
  song = `{"title":"Landing","chords":"D F#7 G Bb C D","position":1,"edition":"`
    + edition
    + `","notes":[52,53,49,66,55,64,70,69,67,71,74,72],"balconies":[0,1,2]}`
  start = `{"reached":[{"windows":[3,7,10],"throws":0},{"windows":[2,3,5,6],"throws":1}`
  rest = `,{"windows":[4,9,10],"throws":2},{"windows":[1,6,10],"throws":2}`
    + `,{"windows":[4,5,8,11],"throws":2},{"windows":[3,7,10],"throws":2}`

  tab = open_blank_tab()
  tab.store(:local, "songs/own/{id}", song)
  tab.store(:local, "songs/place/{key}", start + "]}")
  tab.store(:local, "songs/evening/{key}", start + rest + "]}")
  tab.store(:local, "records", `{"fewest_throws":{"` + key + `":9}}`)
  tab.visit("/")
  tab
}

test "a song that an earlier build kept shows the roots that were typed, and has lost nothing" {
  tab = open_with_an_earlier_builds_song()
  expect songbook(tab)
    == ["Landing, Open now, Best: 9 throws, At chord 3 of 6, Start over, Listen, Edit, Remove"]
  tab.click("Carry on with Landing")
  expect tab.texts(css(".window .name")).join(" ") == "E3 F3 C♯3 F♯4 G3 E4 B♭4 A4 G4 B4 D5 C5"
  expect lit(tab) == "C♯3 F♯4 E4 B♭4"

  tab.click("Songs")
  expect tab.texts(css("dialog li small"))[5] == "D · F♯7 · G · B♭ · C · D"
  tab.click("Start over in Landing")
  expect verdict(tab) == "To reach F♯7: D and A are extra. B♭, C♯ and E are missing."
  expect not tab.screen().contains("A♯")
}
