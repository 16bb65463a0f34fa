// The chord that's asked for, and how the lit windows differ from it.
import icons { Icon }
import ./chords { Chord, Difference }
import ./game { max_throws }
import ./hearing
import ./keys
import ./notes { NoteName, in_words }
import ./play

pub view Ask(chord: Chord) {
  live difference = chord.difference(play.played_lights.notes(play.block))
  live throws_left = play.game.throws_left()

  <section
    class="panel"
    class.failed={play.is_out_of_throws}
    class.flying={play.game.ball is not none}
  >
    <div class="eyebrow">
      <span class="place">
        <bdi>{play.song.title}</bdi>
        " · chord {play.game.reached.size + 1} of {play.song.chords.size}"
      </span>
      <span class="throws">
        for i in 0..max_throws { <i class.spent={i >= @throws_left}></i> }
        "{@throws_left.with_noun("throw", "throws")} left"
      </span>
    </div>
    // The name and the tiles slide in for each chord. The button stays, and so keeps the focus.
    <div class="goal">
      <h2 key={play.game.reached.size}>
        <small>"From {play.game.last_chord().symbol(play.spelling)} to "</small>
        {chord.title(play.spelling)}
      </h2>
      <button on.click={hear(event)}><Icon name={icons.ear}/>"Hear it"</button>
      <ul class="chips" aria-label="Notes" key={play.game.reached.size}>
        for name in chord.names() {
          state: HtmlName = if @difference.missing.has(name) { "missing" } else { "held" }
          <li class={state} aria-label="{name.label(play.spelling)}, {state}">
            {name.label(play.spelling)}
          </li>
        }
        for name in @difference.extra {
          <li class="extra" aria-label="{name.label(play.spelling)}, extra">
            {name.label(play.spelling)}
          </li>
        }
      </ul>
    </div>
    // This goes by the last landing, so that a screen reader isn't told of every window on the way.
    <Verdict
      chord={chord}
      difference={chord.difference(play.game.settled.notes(play.block))}
      throws={play.game.throws}
    />
  </section>
}

// A click hands the focus back, so that Space then throws. A key leaves it on the button, or
// pressing that key again would spend a throw.
fn hear(event: PointerEvent) {
  hearing.start(play.game)
  if event.click_count > 0 { keys.focus_scene() }
}

view Verdict(chord: Chord, difference: Difference, throws: Int) {
  <p class="verdict" role="status">
    match throws {
      0 => "To reach {chord.symbol(play.spelling)}: "
      1 => "Not {chord.symbol(play.spelling)} yet. "
      else => "That isn't {chord.symbol(play.spelling)}. "
    }
    if not difference.extra.is_empty() {
      <b class="extra">"{with_verb(difference.extra)} extra. "</b>
    }
    if not difference.missing.is_empty() {
      <b class="missing">"{with_verb(difference.missing)} missing. "</b>
    }
  </p>
}

fn with_verb(names: [NoteName]) -> Text {
  "{in_words(names, play.spelling)} {if names.size == 1 { "is" } else { "are" }}"
}
