#!/usr/bin/env node
// Leaves the built page and comes Back. In a page test, the browser never keeps the page.
import { setTimeout as sleep } from "node:timers/promises"
import { check, drive, withTab } from "./support/checks.mjs"
import { briskRush as rush } from "./support/tunes.mjs"

// A tab doesn't answer while it's between two pages.
async function arriveAt(tab, path) {
  for (let tries = 0; await tab.run("location.pathname").catch(() => "") !== path; tries++) {
    if (tries > 1000) throw new Error(`gave up waiting for ${path}`)
    await sleep(20)
  }
}

async function leaveAndReturn(tab) {
  await tab.call(() => { window.isKept = true })
  await tab.visit("/licenses.txt")
  await arriveAt(tab, "/licenses.txt")
  await sleep(300)
  await tab.run("setTimeout(() => history.back())")
  await arriveAt(tab, "/")
  await tab.call(() => expect(window.isKept, "the browser didn't keep the page"))
}

drive("after Back it's silent, until one press carries on", () => withTab(rush, async tab => {
  await tab.call(async () => {
    window.tap = eavesdrop()
    await click("Start the room")
    await waitFor("two seconds of sound", () => tap.secondsPlayed?.() > 2)
  })
  await leaveAndReturn(tab)
  await tab.call(async () => {
    expect(playButton().textContent === "Start the room", "the button still says Pause")
    const heard = tap.secondsPlayed()
    await sleep(600)
    expect(tap.secondsPlayed() === heard, "the sound is running")
    const stopped = await secondsTurned()
    expect(Math.abs(stopped - heard) < 0.03, `the room stops at ${stopped} s of ${heard} s`)

    await click("Start the room")
    await waitFor("more sound", () => tap.secondsPlayed() > heard + 2 && tap.loudness() > 0.1)
    expect(await secondsTurned() > stopped + 1, "the room doesn't turn again")
  })

  await withTab("/licenses.txt", () => tab.call(async () => {
    await waitFor("the tab to be hidden", () => document.hidden)
    const hiddenAt = tap.secondsPlayed()
    await waitFor("more sound", () => tap.secondsPlayed() > hiddenAt + 3 && tap.loudness() > 0.1)
    expect(playButton().textContent === "Pause", "hiding the tab has paused it")
  }))
}))

drive("notes that were ringing out don't sound after Back", () => withTab(rush, async tab => {
  await tab.call(async () => {
    window.tap = eavesdrop()
    await click("Flute")
    await waitFor("a note", () => tap.secondsPlayed?.() > 0)
  })
  await leaveAndReturn(tab)
  await tab.call(async () => {
    const heard = tap.secondsPlayed()
    await sleep(600)
    expect(tap.secondsPlayed() === heard, "the sound is running")
    await click("Flute")
    await waitFor("the next note", () => tap.secondsPlayed() > heard + 0.2)
  })
}))

check("wherever it's left, it pauses, and no hit is lost or doubled", rush, async () => {
  const sound = controlSound()
  const rehearsed = await rehearse(sound, 9)
  for (let trip = 0; trip < 60; trip++) {
    await click("Start the room")
    await takeDetours(sound)
    if (oneOf([true, false, false])) await click("Pause")
    dispatchEvent(new PageTransitionEvent("pagehide", { persisted: true }))
    await sleep(0)
    dispatchEvent(new PageTransitionEvent("pageshow", { persisted: true }))

    // The clock runs again if a piece is tapped, even though the room is still paused.
    const count = sound.struck.length
    sound.run(2)
    expect(sound.struck.length === count, `a hit is struck after trip ${trip}`)
    expect(playButton().textContent === "Start the room", `trip ${trip} doesn't pause it`)
    await expectAsRehearsed(sound, rehearsed)
  }
  expect(sound.struck.length > 50, `only ${sound.struck.length} hits were struck`)
})
