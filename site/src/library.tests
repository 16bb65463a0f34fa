import test_tabs { BrowserTab, css, open_blank_tab }
import ./helpers/known_throws { past_a_and_g, past_e_and_f, past_nothing, to_b_minor }
import ./helpers/player { ask_for_a_hint, begin, follow_hints, throw, throw_each }
import ./helpers/reading { lit, starred, verdict }
import ./helpers/songs_dialog { choose, songbook, titles }
import ./helpers/written_songs { open_with }

with test_tabs

test "a player's songs follow the five, in Songs and for Next song" {
  set_time_limit(240s)
  tab = open_with([("Yard", "C Am"), ("Attic", "Am G F E")])
  expect titles(tab)[4..] == ["Last One Up", "Yard", "Attic"]
  choose(tab, "Last One Up")
  follow_hints(tab, 8)
  tab.click("Next song")
  expect tab.is_visible("Yard · chord 2 of 2")
  follow_hints(tab, 1)
  expect tab.is_visible("1 chord change in 1 throw. That's perfect!") and starred(tab) == ["Am"]
  tab.click("Next song")
  follow_hints(tab, 3)
  tab.click("Back to the first song")
  expect tab.is_visible("Lamplighting · chord 2 of 5")
}

test "the page opens on a player's song if it's the first unfinished, or the latest half played" {
  set_time_limit(120s)
  tab = open_with([("Yard", "C Am"), ("Attic", "Am G F E")])
  scores = songs.map(song => "\"{song.title}\":20").join(",")
  tab.store(:local, "records", `{"fewest_throws":{` + scores + "}}")
  tab.reload()
  tab.click("Light the first chord")
  expect tab.is_visible("Yard · chord 2 of 2")
  choose(tab, "Attic")
  follow_hints(tab, 1)
  left = lit(tab)
  tab.reload()
  tab.click("Carry on with Attic")
  expect tab.is_visible("Attic · chord 3 of 4") and lit(tab) == left
}

test "each song has its own names for the black keys, wherever they're shown" {
  set_time_limit(120s)
  tab = open_with([("Flats", "Ab Fm Db Eb7"), ("Sharps", "E B C#m A"), ("Both", "E Fm Ab")])
  tiles = css(".chips li:not(.extra)")
  tab.click("Songs")
  expect tab.texts(css("dialog li small"))[5..]
    == ["A♭ · Fm · D♭ · E♭7", "E · B · C♯m · A", "E · Fm · A♭"]
  tab.click("Play Flats")
  expect tab.texts(css(".score .note text")).sorted() == ["A♭", "C", "E♭"]
  expect verdict(tab) == "To reach Fm: E♭ is extra. F is missing."
  follow_hints(tab, 2)
  expect tab.has_text(css(".cheer"), "D♭ major") and not tab.screen().contains("♯")

  choose(tab, "Sharps")
  expect tab.texts(tiles) == ["B", "D♯", "F♯"]
  windows = tab.texts(css(".window .name")).join(" ")
  expect windows.contains("D♯") and not windows.contains("E♭")

  choose(tab, "Both")
  expect tab.texts(tiles) == ["F", "A♭", "C"]
  follow_hints(tab, 1)
  expect tab.texts(tiles) == ["A♭", "C", "E♭"]
  choose(tab, "Blue Hour")
  expect tab.texts(css(".window .name")).has("G♯4")
}

// These texts were stored by a build of the page that called this song's fourth chord A♯.
fn open_with_an_earlier_builds_song() -> BrowserTab {
  (id, edition) = ("b014854a-cc74-44fe-98fb-8c8cbb410f20", "6c9ad663-80b8-4d2b-b452-a674a16448ae")
  key = "{id}/{edition}/D F♯7 G B♭ C D"
  song = `{"title":"Landing","chords":"D F#7 G Bb C D","position":1,"edition":"`
    + edition
    + `","notes":[52,53,49,66,55,64,70,69,67,71,74,72],"balconies":[0,1,2]}`
  start = `{"reached":[{"windows":[3,7,10],"throws":0},{"windows":[2,3,5,6],"throws":1}`
  rest = `,{"windows":[4,9,10],"throws":2},{"windows":[1,6,10],"throws":2}`
    + `,{"windows":[4,5,8,11],"throws":2},{"windows":[3,7,10],"throws":2}`

  tab = open_blank_tab()
  tab.store(:local, "songs/own/{id}", song)
  tab.store(:local, "songs/place/{key}", start + "]}")
  tab.store(:local, "songs/evening/{key}", start + rest + "]}")
  tab.store(:local, "records", `{"fewest_throws":{"` + key + `":9}}`)
  tab.visit("/")
  tab
}

test "a song that an earlier build kept shows the roots that were typed, and has lost nothing" {
  tab = open_with_an_earlier_builds_song()
  expect songbook(tab)
    == ["Landing, Open now, Best: 9 throws, At chord 3 of 6, Start over, Listen, Edit, Remove"]
  tab.click("Carry on with Landing")
  expect tab.texts(css(".window .name")).join(" ") == "E3 F3 C♯3 F♯4 G3 E4 B♭4 A4 G4 B4 D5 C5"
  expect lit(tab) == "C♯3 F♯4 E4 B♭4"

  tab.click("Songs")
  expect tab.texts(css("dialog li small"))[5] == "D · F♯7 · G · B♭ · C · D"
  tab.click("Start over in Landing")
  expect verdict(tab) == "To reach F♯7: D and A are extra. B♭, C♯ and E are missing."
  expect not tab.screen().contains("A♯")
}

test "the page says what a song can be done in only if that's fewer" {
  set_time_limit(120s)
  tab = open_with([("Leap", "Cmaj7 F#maj7"), ("Step", "C Am")])
  choose(tab, "Leap")
  ask_for_a_hint(tab)
  expect tab.has_text(css(".advice"), "Take two throws.")
  tab.click("Hint")
  follow_hints(tab, 1)
  expect tab.is_visible("1 chord change in 2 throws.")

  choose(tab, "Step")
  throw(tab, past_nothing)
  follow_hints(tab, 1)
  expect tab.is_visible("1 chord change in 2 throws. It can be done in 1.")
  expect songbook(tab) == [
    "Leap, Best: 2 throws, Listen, Edit, Remove",
    "Step, Open now, Best: 2 throws, Listen, Edit, Remove",
  ]
}

test "what a song can be done in counts two throws for a chord that needs them" {
  set_time_limit(120s)
  tab = open_with([("Leap", "Cmaj7 F#maj7 F#")])
  choose(tab, "Leap")
  follow_hints(tab, 1)
  throw(tab, past_nothing)
  follow_hints(tab, 1)
  expect tab.is_visible("2 chord changes in 4 throws. It can be done in 3.")
}

test "the page opens on the song with the latest chord, and not on the latest that was chosen" {
  set_time_limit(120s)
  tab = begin()
  throw(tab, past_a_and_g)
  choose(tab, "Washing Line")
  throw(tab, to_b_minor)
  choose(tab, "Lamplighting")
  tab.reload()
  expect tab.is_visible("Carry on with Washing Line")

  choose(tab, "Lamplighting")
  throw(tab, past_e_and_f)
  tab.reload()
  tab.click("Carry on with Lamplighting")
  throw_each(tab, [past_a_and_g, past_e_and_f])
  tab.click("Next song")
  expect tab.is_visible("Washing Line · chord 3 of 7") and starred(tab) == ["Bm"]
  tab.reload()
  expect tab.is_visible("Carry on with Washing Line")
}
