// What a player does to the page.
import test_tabs { BrowserTab, TestFile, becomes_true, open_tab }
import ../aim { Aim }
import ./known_throws { past_a, past_g, perfect_throws }
import ./reading { has_ring, is_flying, scene }

pub fn begin() -> BrowserTab {
  tab = open_tab("/")
  tab.set_frame_rate(20)
  tab.click("Light the first chord")
  tab
}

pub fn take_aim(tab: BrowserTab, aim: Aim) {
  tab.click("Stand on mark {aim.spot.number()}")
  tab.point_at(scene(), F64(aim.x), F64(aim.y))
}

pub fn let_fly(tab: BrowserTab, aim: Aim) {
  take_aim(tab, aim)
  tab.pointer_down()
  tab.pointer_up()
}

pub fn await_landing(tab: BrowserTab) { expect becomes_true(9s, () => not is_flying(tab)) }

pub fn throw(tab: BrowserTab, aim: Aim) {
  let_fly(tab, aim)
  await_landing(tab)
}

pub fn throw_each(tab: BrowserTab, aims: [Aim]) {
  for aim in aims { throw(tab, aim) }
}

// These two play the first song to its end.
pub fn finish_perfectly(tab: BrowserTab) { throw_each(tab, perfect_throws) }

pub fn finish_in_five_throws(tab: BrowserTab) {
  throw_each(tab, [past_g, past_a] + perfect_throws[1..])
}

pub fn ask_for_a_hint(tab: BrowserTab) {
  tab.click("Hint")
  expect becomes_true(10s, () => not tab.is_visible("Looking for a way…"))
}

pub fn throw_as_aimed(tab: BrowserTab) {
  tab.click("Throw")
  await_landing(tab)
}

pub fn follow_hints(tab: BrowserTab, chords: Int) {
  for _ in 0..chords {
    ask_for_a_hint(tab)
    throw_as_aimed(tab)
    if has_ring(tab) { throw_as_aimed(tab) }
  }
}

// Returns the one file that this downloads.
pub fn save_audio(tab: BrowserTab) -> TestFile {
  before = tab.downloads().size
  tab.click("Save as audio")
  expect becomes_true(10s, () => tab.downloads().size == before + 1)
  tab.downloads()[before]
}
