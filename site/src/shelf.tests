// Draws sessions in which the storage fills and empties, and checks that a reload takes away only
// the kinds of thing that the player was warned about.
import random { Rng }
import test_tabs { BrowserTab, becomes_true, css }
import ./helpers/written_songs { open_with }
import ./helpers/player { follow_hints }
import ./helpers/songs_dialog { rows }

with test_tabs

type Session {
  tab: BrowserTab,
  rng: Rng,
  unwritten: List<Text> = ["C F", "Am G C", "G D", "F C G"],
  is_full: Bool = false,
  warnings: Text = "",
}

fn Session.click_in_an_own_song(edit self, action: Str) {
  @tab.click("Songs")
  number = 6 + @rng.below(@tab.count(css("dialog li")) - 5)
  @tab.click(css("dialog li:nth-child({number}) [aria-label^='{action} ']"))
}

// With only three titles, one that's been given up is soon used again.
fn Session.save_under_some_title(edit self) {
  @tab.type("Title", ["Attic", "Yard", "Porch"][@rng.below(3)])
  @tab.click("Save")
  expect becomes_true(10s, () => @tab.count(css("dialog")) == 0 or @is_title_refused())
  if @is_title_refused() {
    for button in ["Cancel", "Close"] { @tab.click(button) }
  }
}

fn Session.is_title_refused(self) -> Bool { @tab.count(css("#title-problem")) == 1 }

fn Session.take_a_step(edit self) {
  match @rng.below(9) {
    0 | 1 => {
      @is_full = not @is_full
      @tab.set_storage_full(@is_full)
    }
    2 => {
      chords = @unwritten.pop() else return
      @tab.click("Songs")
      @tab.click("Write a song")
      @tab.type("Chords", chords)
      @save_under_some_title()
    }
    3 => {
      @click_in_an_own_song("Edit")
      @save_under_some_title()
    }
    4 => @reload()
    else => {
      @click_in_an_own_song("Play")
      follow_hints(@tab, 1)
    }
  }

  @warnings += @tab.texts(css(".toast")).join(" ")
}

fn Session.was_warned(self, thing: Str) -> Bool {
  @warnings.contains("This browser won't store your {thing}, so it only lasts until you reload.")
}

fn Session.reload(edit self) {
  before = rows(@tab)
  @tab.reload()
  after = rows(@tab)

  // No two songs here have the same chords, so those tell them apart.
  for was in before {
    now = after.first_where(row => row.chords == was.chords)
    expect now?.title == was.title or @was_warned("song")
    row = now else continue
    expect row.place == was.place or @was_warned("place")
    expect row.can_listen == was.can_listen or @was_warned("evening song")
  }

  @warnings = ""
}

test "a song, a place or an evening song is there after a reload, unless the page warned of such" {
  set_time_limit(480s)
  var session = Session { tab: open_with([("Attic", "C Am F")]), rng: random.new(each(0..6)) }
  for _ in 0..12 { session.take_a_step() }

  session.reload()
}
