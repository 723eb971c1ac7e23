// Records the page's sound with Chromium's own Web Audio, on a clock that the check moves, so that
// a slow machine records the same samples. This runs in the tab.

const sampleRate = 44_100

// This is the player's lead time, so it's when the first note sounds.
const firstNote = 0.06

// How far behind the clock the ear is, as with wireless headphones.
const latency = 0.3

// How long ago the browser last stamped what was reaching the ear. It grows while sound is held up.
let stampAge = 0.1

const sampleAt = seconds => Math.round(seconds * sampleRate)
const between = (samples, from, until) => samples.subarray(sampleAt(from), sampleAt(until))
const dot = (one, other) => one.reduce((sum, sample, index) => sum + sample * other[index], 0)
const level = samples => Math.sqrt(dot(samples, samples) / samples.length)
const likeness = (one, other) => dot(one, other) / Math.sqrt(dot(one, one) * dot(other, other))

// Starts the room, and returns the left and right channels. The clock stops at each whole second,
// to do what `steps` has for it, and to let the page wake.
async function record(seconds, steps = {}) {
  let context
  window.AudioContext = class extends OfflineAudioContext {
    constructor() {
      super(2, sampleAt(seconds), sampleRate)
      context = this
    }

    // Otherwise the page would take each of the recorder's stops for an interruption.
    get state() { return "running" }

    async resume() {}

    getOutputTimestamp() {
      return {
        contextTime: this.currentTime - latency - 0.1,
        get performanceTime() { return performance.now() - 1000 * stampAge },
      }
    }
  }

  await click("Start the room")
  await sleep(300)
  const stops = Array.from({ length: seconds - 1 }, (_, index) => context.suspend(index + 1))
  const rendering = context.startRendering()
  for (const [index, stop] of stops.entries()) {
    await stop
    await steps[index + 1]?.()
    await sleep(300)
    await OfflineAudioContext.prototype.resume.call(context)
  }

  const sound = await rendering
  return [sound.getChannelData(0), sound.getChannelData(1)]
}

// Takes out what a downloaded loop doesn't have: the echo, the limiter, stereo, and starts that
// fall between two samples.
function bypassEffects() {
  const wire = gain => function (context) { return new GainNode(context, { gain }) }
  window.ConvolverNode = wire(0)
  window.DynamicsCompressorNode = wire(1)
  window.StereoPannerNode = wire(1)
  window.AudioBufferSourceNode = class extends AudioBufferSourceNode {
    start(time) { super.start(Math.floor(time * sampleRate + 1e-6) / sampleRate) }
  }
}

async function downloadLoop() {
  let file
  const createObjectURL = URL.createObjectURL
  URL.createObjectURL = blob => createObjectURL(file = blob)
  await click("Download a loop")
  return waitFor("the download", () => file)
}

// The downloaded loop, twice over, and beginning when the speaker's first note would.
async function loopOnRepeat() {
  const file = await downloadLoop()
  const decoder = new OfflineAudioContext(1, 1, sampleRate)
  const loop = (await decoder.decodeAudioData(await file.arrayBuffer())).getChannelData(0)

  const track = new Float32Array(sampleAt(firstNote) + 2 * loop.length)
  track.set(loop, sampleAt(firstNote))
  track.set(loop, sampleAt(firstNote) + loop.length)
  return track
}

// Apart from its volume, `heard` has to be the loop. The first two seconds are left out, since in a
// loop the last notes are still ringing then.
async function expectTheLoop(heard) {
  const found = heard.subarray(sampleAt(2))
  const expected = (await loopOnRepeat()).subarray(sampleAt(2), heard.length)
  expect(peak(found) > 0.1, "it's nearly silent")

  const gain = level(expected) / level(found)
  const error = peak(found.map((sample, index) => gain * sample - expected[index]))
  expect(error < 0.001, `a sample is out by ${error}`)
}
