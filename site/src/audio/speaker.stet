// Runs the choir on the browser's audio thread, and keeps it singing the lit windows.
import browser
import sound
import widgets/toasts
import ../concert
import ../notes { Note }
import ../play
import ./choir { Choir, channels }

// All that the choir needs to know. A new bounce is a thud, and a new beat strikes its note.
data Cue { notes: List<Note> = [], bounces: Int = 0, beat: Int? = none, struck: Note? = none }

live cue = Cue {
  notes: play.sounding,
  bounces: play.bounces,
  beat: concert.position,
  struck: concert.beat?.struck.map(window => play.block.notes[window]),
}

var audio: AudioContext? = none
pub var is_muted = false

// The notes that the choir says it's holding.
pub var humming: List<Note> = []

// A browser only allows this in the handler of a click or a key press.
pub fn switch_on() {
  if @audio is not none { return }
  if window.supports("AudioContext") { @audio = AudioContext() } else { apologize() }
}

pub fn toggle_mute() { @is_muted = not @is_muted }

fn apologize() {
  toasts.show("This browser won't play the sound, but the game works without it.")
}

task sing {
  run while @audio is not none

  context = @audio else return
  rate = context.sample_rate
  var (node, choir) = await sound.keep(
    context,
    () => Choir(rate),
    Choir.fill,
    channels: channels,
  ) else {
    apologize()
    return
  }

  node.connect(context.destination)

  var last = Cue {}
  loop {
    next = copy @cue
    is_knocked = next.bounces > last.bounces
    struck = if next.beat == last.beat { none } else { next.struck }
    @humming = await choir.run((edit it) => {
      it.hold(next.notes)
      if struck is some(note) { it.strike(note) }
      if is_knocked { it.knock() }
      it.held_notes()
    })

    last = next
    await until @cue != last
  }
}

// A chord that hummed on from a hidden tab would be hard to track down.
task pause_when_unwanted {
  run while @audio is not none
  restart on @is_muted

  context = @audio else return
  loop {
    set_running(context, Window.is_visible() and not @is_muted)
    await Window.wait_for(["visibilitychange"])
  }
}

action set_running(context: AudioContext, is_running: Bool) {
  restart if running

  (if is_running { await context.resume() } else { await context.suspend() }) catch _ {
    apologize()
  }
}
