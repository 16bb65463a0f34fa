// Runs the choir on the browser's audio thread, and keeps it singing the lit windows.
import browser
import sound
import widgets/toasts
import ../concert
import ../flying
import ../notes { Note }
import ../play
import ./choir { Choir, channels }
import ./cue { Cue, follow }

live cue = Cue {
  notes: play.sounding,
  bounces: flying.bounces,
  beat: concert.position,
  struck: concert.beat?.struck.map(window => play.block.notes[window]),
  is_paused: @is_paused,
}

var audio: AudioContext? = none
pub var is_muted = false
var is_hidden = false
var has_apologized = false

// A chord that hummed on from a hidden tab would be hard to track down.
live is_paused = @is_muted or @is_hidden

// The notes that the choir says it's holding.
pub var humming: List<Note> = []

// A browser only allows this in the handler of a click or a key press.
pub fn switch_on() {
  if @audio is not none { return }
  @audio = new_context()
  if @audio is none { apologize() }
}

fn new_context() -> AudioContext? {
  if not window.supports("AudioContext") { return none }
  AudioContext() catch _ { return none }
}

pub fn toggle_mute() { @is_muted = not @is_muted }

fn apologize() {
  if @has_apologized { return }
  @has_apologized = true
  toasts.show("This browser won't play the sound, but the game works without it.")
}

task sing {
  run while @audio is not none

  context = @audio else return
  rate = context.sample_rate
  var (node, choir) = await sound.keep(
    context,
    () => Choir(rate),
    Choir.fill,
    channels: channels,
  ) else {
    apologize()
    return
  }

  node.connect(context.destination)

  var last = Cue {}
  loop {
    next = copy @cue
    @humming = await choir.run((edit it) => follow(edit it, last, next))
    last = next
    await until @cue != last
  }
}

task watch_the_tab {
  loop {
    @is_hidden = not Window.is_visible()
    await Window.wait_for(["visibilitychange"])
  }
}

task pause_when_unwanted {
  run while @audio is not none
  restart on @is_paused

  context = @audio else return
  loop {
    // Chromium's sound can stick for good if it's told to stop while it's still starting. So each
    // change waits for the opposite one to end.
    if @is_paused {
      await until not resume.running
      suspend(context)
    } else {
      await until not suspend.running
      resume(context)
    }

    // The browser may stop the sound too, as for a call, and only let it go on after a press.
    await Window.wait_for(["pointerup", "keydown"])
  }
}

// A browser that's waiting for a press doesn't answer until it's asked again.
action resume(context: AudioContext) {
  restart if running

  await context.resume() catch _ { apologize() }
}

action suspend(context: AudioContext) {
  restart if running

  await context.suspend() catch _ { apologize() }
}
