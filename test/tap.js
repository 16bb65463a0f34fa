// Runs before the page's own script. It records what the page sends to the loudspeaker, and holds
// the clock that its frames see, so that a check needn't race the ball or the song.
window.tap = { context: null, samples: [], rate: 0, now: 0 }

const loudspeakerOf = Object.getOwnPropertyDescriptor(BaseAudioContext.prototype, "destination").get
const keepOneIn = 12
let wire

Object.defineProperty(BaseAudioContext.prototype, "destination", {
  get() {
    if (!wire) {
      wire = new GainNode(this)
      wire.connect(loudspeakerOf.call(this))
      record(this)
    }
    return wire
  },
})

async function record(context) {
  await context.audioWorklet.addModule("/recorder.js")
  const recorder = new AudioWorkletNode(context, "recorder", { processorOptions: { keepOneIn } })
  recorder.port.onmessage = event => tap.samples.push(...event.data)
  wire.connect(recorder).connect(loudspeakerOf.call(context))
  tap.rate = context.sampleRate / keepOneIn
  tap.context = context
}

const requestFrame = requestAnimationFrame.bind(window)
window.requestAnimationFrame = callback => requestFrame(() => callback(tap.now))

// The page takes a gap of over 100 ms between frames for a pause.
tap.advance = async ms => {
  for (let left = ms; left > 0; left -= 100) {
    await new Promise(requestFrame)
    await new Promise(resolve => setTimeout(resolve))
    tap.now += Math.min(left, 100)
  }
  await new Promise(requestFrame)
  await new Promise(resolve => setTimeout(resolve))
}
