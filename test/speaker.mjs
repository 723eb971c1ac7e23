#!/usr/bin/env node
// Listens to what the built page's real speaker puts out, which a page test can't do.
import { check } from "./support/checks.mjs"
import { franticRush as rush, linkTo, onePlate } from "./support/tunes.mjs"

const oneSaucer = linkTo(`s3${"--".repeat(15)}.leisurely.7`)

check("without its effects, the speaker plays just what's in the loop", rush, async () => {
  bypassEffects()
  const [heard] = await record(10)
  await expectTheLoop(heard)
})

check("stopping and starting at once doubles no note, and cuts none short", rush, async () => {
  async function stopAndStart() {
    await click("Pause")
    await click("Start the room")
  }

  bypassEffects()
  const [heard] = await record(6, { 2: stopAndStart, 3: stopAndStart })
  await expectTheLoop(heard)
})

const five = linkTo("5x3_p3--f1w2--t1s3f1--w2----t2--f1.frantic.7")

check("a five is played as its loop has it, through another bar and back", five, async () => {
  async function thereAndBack() {
    for (const beats of [7, 5]) {
      document.querySelector(`[aria-label="${beats} beats"]`).click()
      await sleep(0)
    }
  }

  bypassEffects()
  const [heard] = await record(6, { 3: thereAndBack })
  await expectTheLoop(heard)
})

check("with its effects, both ears hear the loop, in time", rush, async () => {
  const ears = await record(10)
  const loop = await loopOnRepeat()

  // Chromium's limiter holds everything back by the same 6 milliseconds.
  const limiterDelay = 264
  for (const heard of ears.map(ear => ear.subarray(limiterDelay))) {
    for (let from = 2; from < 9; from += 0.5) {
      const [found, expected] = [heard, loop].map(samples => between(samples, from, from + 0.5))
      expect(peak(found) > 0.1, `it's nearly silent at ${from} s`)
      const alike = likeness(found, expected)
      expect(alike > 0.9, `the likeness is only ${alike} at ${from} s`)
    }
  }
})

check("the room echoes once a saucer has died away, in each ear differently", oneSaucer, async () => {
  const ears = await record(1)
  const echoes = ears.map(ear => between(ear, 0.5, 0.7))
  for (const [index, ear] of ears.entries()) {
    const share = level(echoes[index]) / level(between(ear, 0, 0.2))
    expect(0.01 < share && share < 0.1, `the echo is ${share} of the hit`)
  }
  expect(likeness(...echoes) < 0.9, `the likeness of the two is ${likeness(...echoes)}`)
})

check("a pause takes back the notes that were queued", rush, async () => {
  const [heard] = await record(4, { 1: () => sleep(300).then(() => click("Pause")) })
  expect(peak(between(heard, 0.5, 1)) > 0.1, "it's nearly silent before the pause")
  expect(peak(between(heard, 2, 4)) < 0.01, `it goes on at ${peak(between(heard, 2, 4))}`)
})

check("the slowest layer is on the left, and the fastest on the right", rush, async () => {
  await click("Reveal the trick")
  const [left, right] = await record(7, { 1: () => click("Amber"), 4: () => click("Jade") })
  const balance = at => level(between(right, at, at + 2)) / level(between(left, at, at + 2))
  expect(balance(2) < 0.8, `Amber's right is ${balance(2)} of its left`)
  expect(balance(5) > 1.25, `Jade's right is ${balance(5)} of its left`)
})

check("the room turns with what the ear hears, and not with the clock", onePlate, async () => {
  async function look() {
    const shown = firstNote + await secondsTurned()
    expect(Math.abs(shown - (2 - latency)) < 0.03, `it shows the room at ${shown} s`)
  }

  await record(3, { 2: look })
})

check("however stale the stamp, the room is never ahead of the sound", onePlate, async () => {
  async function look() {
    for (stampAge = 0.1; stampAge < 2; stampAge += 0.07) {
      const shown = firstNote + await secondsTurned()
      const heard = Math.min(2 - latency - 0.1 + stampAge, 2)
      expect(Math.abs(shown - heard) < 0.03, `it shows ${shown.toFixed(2)} s at ${heard} s`)
    }
  }

  await record(3, { 2: look })
})

check("a stall just after the first note doesn't make the next ones late", rush, async () => {
  const sound = controlSound(() => sound.time = 0.3)
  await click("Start the room")
  await waitFor("notes", () => sound.given.length > 10)
  const late = sound.given.slice(1).filter(time => time < 0.3)
  expect(late.length === 0, `${late.length} notes were late`)
})

check("wherever a stall falls, just the notes that it overtakes are dropped", rush, async () => {
  let stall = {}
  const sound = controlSound(() => {
    if (sound.given.length === stall.after) sound.time = stall.until
  })

  async function firstSecond() {
    await click("Start the room")
    sound.time = 0
    await click("Pause")
    return sound.given.splice(0).filter(time => time < 1)
  }

  const all = await firstSecond()
  expect(all.length > 10, `there are only ${all.length} notes`)
  for (let after = 1; after < all.length; after++) {
    for (const until of [0.03, 0.1, 0.4, 0.9]) {
      stall = { after, until }
      const expected = all.filter((time, index) => index < after || time >= until)
      const played = await firstSecond()
      expect(`${played}` === `${expected}`, `it's wrong for a stall from note ${after} to ${until} s`)
    }
  }
})
