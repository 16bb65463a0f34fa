// Runs on the audio thread, and passes the left channel to tap.js, thinned out by averaging.
registerProcessor("recorder", class extends AudioWorkletProcessor {
  constructor({ processorOptions }) {
    super()
    this.keepOneIn = processorOptions.keepOneIn
    this.sum = 0
    this.count = 0
    this.batch = []
  }

  process([[left = new Float32Array(128)]]) {
    for (const sample of left) {
      this.sum += sample
      if (++this.count % this.keepOneIn > 0) continue
      this.batch.push(this.sum / this.keepOneIn)
      this.sum = 0
    }
    if (this.batch.length >= 64) this.port.postMessage(this.batch.splice(0))
    return true
  }
})
