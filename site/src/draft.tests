import ./five
import ./helpers/written_songs { written }

fn edited(original: Song, title: Str, chords: Str) -> Draft {
  Draft { ..Draft(original), title, chords }
}

test "a draft that's wrong in both fields has a problem for each" {
  expect Draft { original: none, title: "blue hour", chords: "C Hm" }.check(
    five.all
  ) fails Problems {
    title: some("There's already a song called “Blue Hour”."),
    chords: some("“Hm” isn't a chord that the block can play."),
  }
}

test "a field that's left alone takes another tab's change, and one that's changed doesn't" {
  (original, theirs) = (written("Porch", "C G", 1), written("Back Step", "C F", 1))
  (title, saved_title) = each(("Porch", "Back Step"), ("Yard", "Yard"))
  (chords, saved_chords) = each(("C G", "C F"), ("C Am", "C Am"))
  checked = edited(original, title, chords).check(five.all + [theirs])
  expect (checked.title, checked.typed) == (saved_title, saved_chords)
  expect checked.chart == Chart.read(saved_chords) and checked.replaces == theirs
}

test "a draft of a song that's been removed replaces none, and keeps what's in its fields" {
  checked = Draft(written("Porch", "C | G", 1)).check(five.all + [written("Porch", "C F", 2)])
  expect (checked.title, checked.typed) == ("Porch", "C | G") and checked.replaces is none
}
