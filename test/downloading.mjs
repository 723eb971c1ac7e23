#!/usr/bin/env node
// Downloads a loop from the built page. A worker makes it, and a page test has no real workers.
import { check, drive, whileServerIsDown, withTab } from "./support/checks.mjs"
import { linkTo } from "./support/tunes.mjs"

const longestLoop = linkTo(`r28_7x4_${"p3".repeat(28)}.leisurely.16`)

// A frozen page queues no notes. This compares two times, so that any machine gives the same answer.
check("the page stays awake to feed the speaker while it makes a loop", longestLoop, async () => {
  await waitFor("the page", () => document.querySelector(".takeaway"))
  const wakings = [performance.now()]
  setInterval(() => wakings.push(performance.now()), 10)
  await downloadLoop()
  wakings.push(performance.now())

  const whole = wakings.at(-1) - wakings[0]
  const frozen = Math.max(...wakings.slice(1).map((time, index) => time - wakings[index]))
  expect(frozen < whole / 2, `it froze for ${frozen.toFixed(0)} of ${whole.toFixed(0)} ms`)
})

drive("a loop that couldn't be made is made at the next press", () => withTab("/", async tab => {
  await tab.call(() => click("8 s"))
  await whileServerIsDown(() => tab.call(async () => {
    await click("Download a loop")
    const told = await waitFor("a notice", () => notices()[0])
    const apology = "The loop couldn't be made. Check your connection, and try again."
    expect(told === apology, `it says ${told}`)
  }))

  await tab.call(async () => {
    const file = await downloadLoop()
    expect(file.size === 44 + 8 * sampleRate * 2, `the file has ${file.size} bytes`)
    const advice = "Play it on repeat, and it never stops speeding up."
    await waitFor("the second notice", () => notices()[0] === advice)
  })
}))
