import ./block { Block }
import ./survey { survey }
import ./five

test "a layout lists exactly the passes that a hint's survey finds" {
  set_time_limit(120s)
  layout = each(layouts)
  shots = survey(Block { ..five.all[0].block, balconies: layout.balconies })
  found = shots.map(shot => shot.passed.list().sum(window => 1 << window).hex(3)).sorted()
  expect layout.passes.words().list().join(" ") == found.join(" ")

  passes = try easy_passes(layout.balconies)
  expect passes.size == shots.size and shots.all(shot => passes.has(shot.passed))
}

expect layouts.all(layout => Set.of(layout.balconies).size >= 3)
expect easy_passes([0, 1]) is none
