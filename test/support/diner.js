// What a check can do in the page. This runs in the tab.

function expect(condition, message) {
  if (!condition) throw new Error(message)
}

const sleep = ms => new Promise(resolve => setTimeout(resolve, ms))

// Waits for `find` to give something, and returns it.
async function waitFor(what, find) {
  const deadline = performance.now() + 30_000
  while (!find()) {
    expect(performance.now() < deadline, `gave up waiting for ${what}`)
    await sleep(20)
  }
  return find()
}

const control = label =>
  [...document.querySelectorAll("button, label")].find(it => it.textContent.startsWith(label))

async function click(label) {
  const found = await waitFor(label, () => control(label))
  found.click()
  await sleep(0)
}

const playButton = () => document.querySelector(".play")

// The newest comes first.
const notices = () => [...document.querySelectorAll(".toast span")].map(it => it.textContent)

// How far the picture has got, in Amber's first turn at the 16-second pace.
async function secondsTurned() {
  for (let frame = 0; frame < 5; frame++) await new Promise(requestAnimationFrame)
  const turntable = document.querySelector("[data-layer=amber] .turntable")

  // Amber starts at table 32, each is 22.5 degrees, and it gets twice as far every 16 seconds.
  const tables = -turntable.transform.baseVal[0].angle / 22.5
  return 16 * Math.log2(1 + tables / 32)
}

const peak = samples => samples.reduce((most, sample) => Math.max(most, Math.abs(sample)), 0)

// Leaves the page the browser's live audio, and listens in just before the loudspeaker.
function eavesdrop() {
  const tap = {}
  window.AudioContext = class extends AudioContext {
    #analyser = new AnalyserNode(this, { fftSize: 32_768 })

    constructor(options) {
      super(options)
      this.#analyser.connect(super.destination)
      tap.context = this
      tap.loudness = () => {
        const samples = new Float32Array(this.#analyser.fftSize)
        this.#analyser.getFloatTimeDomainData(samples)
        return peak(samples)
      }
    }

    get destination() { return this.#analyser }
  }

  // The live clock may be well under way by the first note.
  window.AudioBufferSourceNode = class extends AudioBufferSourceNode {
    start(time) {
      super.start(time)
      tap.secondsPlayed ??= () => tap.context.currentTime - time
    }
  }
  return tap
}

// Picks at random, in the same way on every run.
let seed = 1
function oneOf(choices) {
  seed = seed * 48_271 % 2_147_483_647
  return choices[seed % choices.length]
}
