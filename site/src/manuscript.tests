import ./five
import ./helpers/written_songs { id, text_of, written }

fn own_titles(texts: [(Text, Text)]) -> List<Text> {
  all = all_songs(Map.of(texts, it => it))
  expect all[..5] == five.all
  all[5..].map(song => song.title)
}

test "a title has 1 to 30 characters once it's trimmed" {
  expect checked_title("\u{a0} Porch Light\t", five.all) == "Porch Light"
  expect checked_title(each("", "   ", "\u{3000}"), five.all) fails BadTitle.blank
  for character in ["x", "é", "e\u{301}", "🇫🇷"] {
    expect checked_title(" {character.repeat(30)} ", five.all) == character.repeat(30)
    expect checked_title(character.repeat(31), five.all) fails BadTitle.too_long(31)
  }
}

test "a title differs from the others, ignoring case" {
  expect checked_title(" blue hour ", five.all) fails BadTitle.taken("Blue Hour")
  expect checked_title("ÉTÉ", [Song { ..five.all[0], title: "été" }]) fails BadTitle.taken("été")
}

test "a song keeps a title that another has too, but can't change to one" {
  expect checked_title(" Blue Hour ", five.all, already_has: "Blue Hour") == "Blue Hour"
  expect checked_title(
    "Blue Hour",
    five.all,
    already_has: each("blue hour", "Attic"),
  ) fails BadTitle.taken("Blue Hour")
}

test "a song reads back as it was written, with the spelling that was typed" {
  song = written(`A "B" / C`, each("C G | Am, Am F", "E Fm Ab"), 1)
  expect read(song.id(), text_of(song)) == song
}

test "songs follow the five, oldest first, whatever their titles" {
  kept = [
    written("Attic", "Am G", 3), written("ATTIC", "C G", 4), written("Yard", "C F", 2),
    written("Lamplighting", "C F", 5),
  ]
  expect own_titles(kept.map(song => (song.id(), text_of(song))))
    == ["Yard", "Attic", "ATTIC", "Lamplighting"]
}

test "a song that can't be read, or breaks a rule, is ignored and harms no other" {
  (porch, attic) = (text_of(written("Porch", "C G Am F", 1)), text_of(written("Attic", "Am G", 2)))
  expect own_titles([(id(1), porch), (id(2), attic)]) == ["Porch", "Attic"]
  expect own_titles([("Blue Hour", porch), (id(2), attic)]) == ["Attic"]
  for (right, wrong) in [
    (porch[..], "[oops"),
    (`"Porch"`, `" "`),
    (`"Porch"`, `"A title of thirty-one letters.."`),
    ("C G Am F", "C G Hm F"),
    ("C G Am F", "C C"),
    ("C G Am F", "C G Am Fm"),  // The block has no A♭.
    ("[55,52,48,", "[55,52,"),
    ("[55,52,48,", "[55,52,36,"),
    ("[55,52,48,", "[55,52,52,"),
    ("[55,52,48,", "[55,52,60,"),
    ("[0,1,2]", "[0,1]"),
    (`"position":1`, `"position":-1`),
  ] {
    expect own_titles([(id(1), porch.replace(right, wrong)), (id(2), attic)]) == ["Attic"]
  }
}

test "a kept block is ignored if it has the notes, but two throws can't make a change" {
  chart = Chart.read("C7 C#7 D7 D#7 E7 F7 F#7 G7 G#7 A7 A#7 B7")
  block = try Block.checked([60, 61, 62, 63, 64, 65, 66, 67, 68, 69, 70, 71], [0, 1, 2])
  expect checked_song("Stairs", chart, block) is none
}
