// The title and the chords can't be changed while a song is being saved.
import test_tabs { BrowserTab, becomes_true, css, open_tab, wait }
import ./helpers/player { follow_hints }
import ./helpers/songs_dialog { await_saving, choose, own_songs, start_editing, start_writing }
import ./helpers/written_songs { open_with_two, store_song, written }

with test_tabs

test "what's typed just after Save never shows in the fields" {
  set_time_limit(120s)
  tab = open_tab("/")
  stairs = "C7 C#7 D7 D#7 E7 F7 F#7 G7 G#7 A7 A#7"
  start_writing(tab, "Stairs", stairs)
  for key in "enter space shift+b 7".words() { tab.press(key) }
  tab.press_in("Title", "x")
  expect tab.value("Chords") == stairs and tab.value("Title") == "Stairs"
  await_saving(tab)
  expect tab.is_visible("Stairs · chord 2 of 11")
}

type Keying = letter | backspace | delete | paste | cut

// Whether the field took the change. Either way, it's left as it was.
fn takes(tab: BrowserTab, field: Str, keying: Keying) -> Bool {
  before = tab.value(field)
  tab.press_in(field, "ctrl+a")
  match keying {
    :letter => tab.press("x")
    :backspace => tab.press("backspace")
    :delete => tab.press("delete")
    :paste => tab.paste(field, "B7")
    :cut => tab.press("ctrl+x")
  }

  if tab.value(field) == before { return false }
  tab.type(field, before)
  true
}

fn expect_editable(tab: BrowserTab, is_editable: Bool) {
  expect tab.count(css("form input")) == 2
  for field in ["Title", "Chords"] {
    for keying in Keying.all { expect takes(tab, field, keying) == is_editable }
  }
}

type Ending = saved | cancelled | title_taken | declined

test "the fields take changes exactly when no save is under way, however it ends" {
  set_time_limit(480s)
  tab = open_with_two()
  ending = each(Ending.all)
  if ending == :declined {
    choose(tab, "Porch Light")
    follow_hints(tab, 1)
  }

  start_editing(tab, "Chords", "C Hm G")
  expect_editable(tab, true)
  tab.click("Save")
  expect tab.is_focused("Chords")
  expect_editable(tab, true)

  tab.type("Title", "Back Step")
  tab.type("Chords", "C G")
  if each(true, false) { tab.click("Save") } else { tab.press("enter") }
  expect_editable(tab, false)
  match ending {
    :saved => await_saving(tab)
    :cancelled => tab.click("Cancel")
    :title_taken => {
      store_song(tab, written("Back Step", "C F", 3))
      expect becomes_true(10s, () => tab.is_visible("There's already a song called “Back Step”."))
      expect_editable(tab, true)
    }
    :declined => {
      expect becomes_true(10s, () => tab.is_visible("Keep them"))
      tab.click("Keep them")
      expect_editable(tab, true)
    }
  }

  wait(10s)
  tab.reload()
  expect own_songs(tab)[..2]
    == if ending == :saved { ["Back Step", "C · G"] } else { ["Porch Light", "C · G · Am · F"] }
}
