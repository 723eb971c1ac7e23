#!/usr/bin/env node
// Pauses the built page in ways that a page test can't: by phone calls, and by bursts of presses.
import { check } from "./support/checks.mjs"
import { briskRush as rush, linkTo, onePlate } from "./support/tunes.mjs"

// This runs in the tab.
async function takePhoneCalls() {
  const tap = eavesdrop()
  await click("Start the room")
  await waitFor("two seconds of sound", () => tap.secondsPlayed() > 2)
  await tap.context.suspend()
  await sleep(600)
  expect(playButton().textContent === "Start the room", "the button still says Pause")
  const stopped = await secondsTurned()
  const heard = tap.secondsPlayed()
  expect(Math.abs(stopped - heard) < 0.001, `the room stops at ${stopped} s of ${heard} s`)
  await sleep(400)
  expect(await secondsTurned() === stopped, "the room creeps on during the call")

  await click("Start the room")
  await waitFor("more sound", () => tap.secondsPlayed() > heard + 2 && tap.loudness() > 0.1)
  expect(await secondsTurned() > stopped + 1, "the room doesn't turn again")

  await tap.context.suspend()
  await tap.context.resume()
  await waitFor("silence, though the sound was given back", () => tap.loudness() < 0.001)
  expect(playButton().textContent === "Start the room", "it has started by itself")
}

check("a phone call pauses the page, and one press carries on from there", rush, takePhoneCalls)
check("a phone call pauses a sparse tune just where it falls, too", onePlate, takePhoneCalls)

check("live sound comes out and pauses, and a start wakes it after a call", rush, async () => {
  const tap = eavesdrop()
  await click("Start the room")
  await waitFor("sound", () => tap.loudness() > 0.1)
  await click("Pause")
  await waitFor("silence", () => tap.loudness() < 0.001)

  await tap.context.suspend()
  await click("Start the room")
  await waitFor("sound after the call", () => tap.loudness() > 0.1)
})

check("wherever an interruption falls, it pauses, and no hit is lost or doubled", rush, async () => {
  const sound = controlSound()
  const rehearsed = await rehearse(sound, 9)
  for (let call = 0; call < 60; call++) {
    await click("Start the room")
    if (sound.state === "suspended" && oneOf([true, false])) await sound.become("interrupted")
    await sound.become("running")
    expect(playButton().textContent === "Pause", "waiting for the sound has paused it")
    await takeDetours(sound)

    await sound.become(oneOf(["suspended", "interrupted"]))
    if (oneOf([true, false])) {
      const count = sound.struck.length
      await sound.become("running")
      sound.run(2)
      expect(sound.struck.length === count, `a hit is struck after call ${call}`)
    }

    expect(playButton().textContent === "Start the room", `call ${call} doesn't pause it`)
    await expectAsRehearsed(sound, rehearsed)
  }
  expect(sound.struck.length > 50, `only ${sound.struck.length} hits were struck`)
})

// A short bar's ticks are far apart, so the new rhythm has hits before the old one's next tick.
const shortBar = linkTo("2x2_p3------.brisk.16")

check("a call just after a change takes back the new rhythm's notes too", shortBar, async () => {
  const sound = controlSound()
  for (let call = 0; call < 12; call++) {
    await click("Start the room")
    await sound.become("running")
    sound.run(0.113)
    await click("Dinner rush")
    await sound.become("interrupted")
    expect(sound.queued.length === 0, `a note is left over after call ${call}`)
    document.querySelector("[aria-label=Undo]").click()
  }
})

check("after two clicks on Pause at once, the sound goes on and the room turns", rush, async () => {
  function clickTwice() {
    playButton().click()
    playButton().click()
  }

  async function look() {
    expect(playButton().textContent === "Pause", "it has paused")
    const shown = firstNote + await secondsTurned()
    expect(Math.abs(shown - (3 - latency)) < 0.03, `it shows the room at ${shown.toFixed(2)} s`)
  }

  bypassEffects()
  const [heard] = await record(5, { 2: clickTwice, 3: look })
  await expectTheLoop(heard)
})

check("after any burst of presses, the button, the sound and the room agree", rush, async () => {
  const sound = controlSound()
  const rehearsed = await rehearse(sound, 9)
  await click("Reveal the trick")
  await click("Hear all five")

  // None of these changes what's to be played, and the page doesn't get to settle between them.
  let isPlaying = true
  const keyP = () => new KeyboardEvent("keydown", { key: "p", code: "KeyP", bubbles: true })
  const presses = [
    () => { playButton().click(); isPlaying = !isPlaying },
    () => { playButton().dispatchEvent(keyP()); isPlaying = !isPlaying },
    () => { control("Jade").click(); control("Hear all five").click(); isPlaying = true },
    () => { control("8 s").click(); control("16 s").click() },
  ]
  for (let burst = 0; burst < 50; burst++) {
    for (let left = oneOf([2, 3, 4]); left > 0; left--) oneOf(presses)()
    await sleep(0)
    expect((playButton().textContent === "Pause") === isPlaying, `the button is wrong at ${burst}`)
    if (isPlaying) await waitFor("notes", () => sound.queued.at(-1)?.time > sound.time + 1)
    sound.run(0.151)
    expect(isPlaying || sound.queued.length === 0, `it plays on after burst ${burst}`)
    await expectAsRehearsed(sound, rehearsed)
  }
  expect(sound.struck.length > 50, `only ${sound.struck.length} hits were struck`)
})
