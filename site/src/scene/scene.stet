// The whole picture of the courtyard.
import ../aiming
import ../block { scene_height, scene_width, window_count }
import ../concert
import ../forecast
import ../hints
import ../keys
import ../notes { full_name }
import ../play
import ./apartment { Apartment, Chime, Lamplight }
import ./backdrop { Backdrop }
import ./badges { Badges }
import ./facade { Balcony, Facade }
import ./throwing { AimLine, ChalkMarks, FlyingBall, HintRing, Player }

live lit_notes = play.sounding.sorted().map(note => full_name(note, play.spelling)).join(", ")

pub view Scene() {
  <svg
    id="courtyard"
    viewBox="0 0 {scene_width} {scene_height}"
    role="application"
    tabindex="0"
    aria-label="The courtyard. Lit windows: {if @lit_notes.is_empty() { "none" } else { @lit_notes }}."
    class.ready={play.can_throw}
    on.keydown={keys.throw(event)}
    on.pointerdown={aiming.press(event)}
    on.mousedown={aiming.count_clicks(event)}
    on.pointermove={aiming.move(event)}
    on.pointerup={aiming.release(event)}
    on.pointercancel={aiming.cancel_press()}
  >
    <Backdrop lateness={play.progress}/>
    <Facade song={play.song}/>
    <Lamplight/>
    for window in 0..window_count {
      <Apartment
        window={window}
        note={play.block.notes[window]}
        spelling={play.spelling}
        is_lit={play.shown_lights.has(window)}
      />
    }
    for window in play.block.balconies { <Balcony window={window}/> }
    if concert.beat?.struck is some(window) { <Chime key={concert.position} window={window}/> }
    <ChalkMarks chosen={aiming.aim.spot}/>
    if play.game.can_throw() {
      <AimLine aim={aiming.aim} flight={aiming.preview} would_match={forecast.would_match}/>
    }
    if play.has_begun and play.game.wanted() is some(chord) {
      <Badges
        block={play.block}
        lights={play.played_lights}
        chord={chord}
        spelling={play.spelling}
      />
    }
    if hints.aim is some(hint) {
      <HintRing peak={hint.peak()} radius={aiming.ring_radius}/>
    }
    <Player aim={aiming.aim} has_ball={play.game.ball is none}/>
    if play.game.ball is some(ball) { <FlyingBall ball={ball}/> }
  </svg>
}
