// Plays each song on the page, and compares all that it shows with a plain model of the spec. Most
// page tests use the first song, so they wouldn't notice a part that always used that song's block.
import test_tabs { BrowserTab, becomes_true, css, open_tab }
import ./aim { Aim }
import ./audio/ear { expect_sings }
import ./five
import ./flight { Flight, touches }
import ./helpers/known_throws { play_easiest_routes }
import ./helpers/written_songs { store_song, written }
import ./helpers/player { save_audio, take_aim, throw }
import ./helpers/reading { expect_sounding, is_humming, is_marked }
import ./notes { full_name, name_of }
import ./serenade { arrange }
import ./songs { Song }

with test_tabs

// `chord` is the position of the one that's asked for.
type Model { song: Song, lit: List<Int>, chord: Int = 1 }

fn Model.new(song: Song) -> Model { Model { song, lit: song.opening.list().map(it => Int(it)) } }

fn Model.windows(self, keeps: fn(Int) -> Bool) -> List<Int> {
  List.filled_by(12, window => window).filter(window => keeps(window))
}

fn Model.name(self, window: Int) -> Text {
  name_of(@song.block.notes[window]).label(@song.spelling)
}

fn Model.wanted(self) -> List<Text> {
  @song.chords[@chord].names().map(name => name.label(@song.spelling))
}

fn Model.heard(self) -> List<Text> { @lit.map(window => @name(window)) }
fn Model.missing(self) -> List<Text> { @wanted().filter(name => not @heard().has(name)) }

fn Model.extra(self) -> List<Text> {
  Set.of(@heard().filter(name => not @wanted().has(name))).keys()
}

fn Model.notes(self, windows: [Int]) -> List<Text> {
  windows.map(window => full_name(@song.block.notes[window], @song.spelling))
}

fn Model.toggle(edit self, aim: Aim) {
  path = Flight(@song.block, aim).path
  @lit = @windows(window => @lit.has(window) != path.any(point => touches(point, window)))
}

// The note names in a sentence such as "D, F and G are extra."
fn names_in(tab: BrowserTab, selector: Str) -> List<Text> {
  words = tab.texts(css(selector)).join(" ").replace(",", "")
  words.words().list().filter(word => word[0] is 'A'..='G').map(word => Text(word)).sorted()
}

fn Model.expect_shown(self, tab: BrowserTab) {
  expect_sounding(tab, @notes(@lit).join(" "))
  chord = @song.chords.get(@chord) else return
  expect tab.texts(css(".goal h2"))
    == ["From {@song.chords[@chord - 1].symbol(@song.spelling)} to {chord.title(@song.spelling)}"]
  for part in [".verdict", ".chips"] {
    expect names_in(tab, "{part} .extra") == @extra().sorted()
    expect names_in(tab, "{part} .missing") == @missing().sorted()
  }

  expect is_marked(tab, "extra", @notes(@lit.filter(window => @extra().has(@name(window)))))
  expect is_marked(tab, "missing", @notes(@windows(window => @missing().has(@name(window)))))
}

fn Model.throw(edit self, tab: BrowserTab, aim: Aim) {
  before = copy @lit
  @toggle(aim)
  is_reached = @extra().is_empty() and @missing().is_empty()
  take_aim(tab, aim)
  expect tab.count(css(".passed"))
    == @windows(window => @lit.has(window) != before.has(window)).size
  expect tab.count(css(".aim.matches")) == (if is_reached { 1 } else { 0 })
  throw(tab, aim)
  if is_reached { @chord += 1 }
  @expect_shown(tab)
}

const wild_throws = [
  Aim { spot: :far_left, x: 400, y: 585 },
  Aim { spot: :far_right, x: 380, y: 190 },
]

test "each song can be missed, tried again, left, finished, saved and heard again" {
  set_time_limit(240s)
  own = written("Side Street", "Ab Fm7 Dbmaj7 E7 Ebsus4", 1)
  song = each(five.all + [own])
  tab = open_tab("/")
  store_song(tab, own)
  tab.set_frame_rate(10)
  tab.click("Songs")
  tab.click("Play {song.title}")
  var model = Model(song)
  expect tab.texts(css(".window .name")) == model.notes(model.windows(_ => true))
  expect tab.count(css(".balcony")) == song.block.balconies.size
  for window in song.block.balconies {
    corner = "{158 + 190 * (window % 3)} {653 - 138 * (window / 3)}"
    expect tab.count(css(".balcony[transform='translate({corner})']")) == 1
  }

  model.expect_shown(tab)
  expect tab.texts(css(".score .note text")) == model.heard()

  for aim in wild_throws { model.throw(tab, aim) }

  expect model.chord == 1 and tab.is_disabled("Throw")
  tab.click("Try again")
  model = Model(song)
  model.expect_shown(tab)

  (game, aims) = play_easiest_routes(song)
  for aim in aims {
    was_at = copy model.chord
    model.throw(tab, aim)
    if was_at == 3 and model.chord == 4 {
      tab.reload()
      tab.click("Carry on with {song.title}")
      model.expect_shown(tab)
    }
  }

  expect model.chord == song.chords.size
  file = save_audio(tab)
  expect file.name == "{song.title}.wav"
  expect_sings(file.body, song.block, arrange(game))

  roll = tab.texts(css(".score text"))
  tab.reload()
  tab.click("Songs")
  tab.click("Listen to {song.title}")
  expect tab.texts(css(".window .name")) == model.notes(model.windows(_ => true))
  expect tab.texts(css(".score text")) == roll
  expect becomes_true(1s, () => is_humming(tab, model.notes(Model(song).lit).join(" ")))
  expect save_audio(tab) == file and tab.downloads().size == 2
}
