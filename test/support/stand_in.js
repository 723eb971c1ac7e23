// A stand-in for the browser's audio and its clock. This runs in the tab.

// Gives the page sound that only begins, moves on and stops when the check says so. `struck` has
// each note that has begun, and `queued` those that are still to come. `given` has the start time
// of every note that the page has handed over, and `afterNote` is called once it has.
function controlSound(afterNote = () => {}) {
  let context
  const sound = {
    time: 0,
    state: "suspended",
    struck: [],
    queued: [],
    given: [],

    async become(state) {
      if (state === sound.state) return
      sound.state = state
      context.dispatchEvent(new Event("statechange"))
      await sleep(0)
    },

    run(seconds) {
      sound.time += seconds
      sound.struck.push(...sound.queued.filter(note => note.time < sound.time))
      sound.queued = sound.queued.filter(note => note.time >= sound.time)
    },
  }

  window.AudioContext = class extends AudioContext {
    constructor(options) {
      super(options)
      context = this
    }

    get currentTime() { return sound.time }
    get state() { return sound.state }
    getOutputTimestamp() { return { contextTime: sound.time, performanceTime: performance.now() } }
  }
  window.AudioBufferSourceNode = class extends AudioBufferSourceNode {
    connect(envelope) { this.loudness = envelope.gain.value }
    stop() { sound.queued = sound.queued.filter(note => note !== this) }

    start(time) {
      sound.queued.push(Object.assign(this, { time }))
      sound.given.push(time)
      afterNote()
    }
  }
  return sound
}

// Returns the notes of an undisturbed start, and then winds the room and the sound back.
async function rehearse(sound, seconds) {
  await click("Start the room")
  await sound.become("running")
  while (sound.time < seconds) {
    await waitFor("notes", () => sound.queued.at(-1)?.time > sound.time + 1)
    sound.run(1)
  }

  sound.time = 0
  await click("Pause")
  sound.queued = []
  return sound.struck.splice(0)
}

// Twice, this may make a change and take it back, and then lets the sound run on a little. It's for
// Dinner rush at 16 s. Some gaps are shorter than the speaker's lead time.
async function takeDetours(sound) {
  const detours = [[], ["Havana", "Dinner rush"], ["8 s", "16 s"], ["Pause", "Start the room"]]
  const gaps = [0, 0.013, 0.031, 0.071, 0.17]
  for (let detour = 0; detour < 2; detour++) {
    for (const label of oneOf(detours)) await click(label)
    sound.run(oneOf(gaps))
  }
}

// The hits so far have to be the rehearsal's first ones, and the room has to be just past the last.
async function expectAsRehearsed(sound, rehearsed) {
  const wrong = sound.struck.findIndex((note, index) => note.loudness !== rehearsed[index].loudness)
  expect(wrong === -1, `a hit is lost or doubled at ${rehearsed[wrong]?.time} s`)

  const shown = firstNote + await secondsTurned()
  const count = sound.struck.length
  const [from, until] = [rehearsed[count - 1]?.time ?? 0, rehearsed[count].time]
  expect(from - 0.001 < shown && shown < until + 0.001, `the room shows ${shown} s at ${from} s`)
}
