// Says what the throw that's being aimed would leave sounding.
import ./aiming
import ./chords { is_heard, recognize }
import ./notes { Note, NoteName, Spelling, in_words, usual }
import ./play

live notes_after = play.played_lights.toggled_by(aiming.preview.passed()).notes(play.block)

pub live would_match =
  play.can_throw and play.game.wanted() is some(chord) and chord.matches(@notes_after)

pub view Forecast() {
  <p class="forecast" class.matches={@would_match}>
    if play.is_out_of_throws {
      "Both throws are spent. Try again from {play.game.last_chord().symbol(play.spelling)}."
    } else if play.game.ball is not none {
      "There it goes…"
    } else if aiming.preview.passed().list().is_empty() {
      "This throw passes no windows."
    } else {
      "This throw leaves {describe(@notes_after, play.spelling)}{if @would_match { "!" } else { "." }}"
    }
  </p>
}

fn describe(sounding: [Note], spelling: Spelling) -> Text {
  if sounding.is_empty() { return "silence" }
  if recognize(sounding) is some(chord) {
    return "{in_words(chord.names(), spelling)}: {chord.title(spelling)}"
  }

  in_words(NoteName.all.filter(name => is_heard(name, sounding)), spelling)
}

expect describe([], usual) == "silence" and describe([48, 60, 62], usual) == "C and D"
expect describe([60, 64, 69], usual) == "A, C and E: A minor"
