#!/usr/bin/env node
// Taps the room with a broad fingertip. A page test's finger is only a point.
import { readFileSync } from "node:fs"
import { after, test } from "node:test"
import { openSite } from "./support/chromium.mjs"

const helpers = readFileSync(new URL("support/diner.js", import.meta.url), "utf8")

const site = await openSite(process.env.SITE)
after(() => site.close())

test("a fingertip that's partly on a small table presses it", { timeout: 120_000 }, async () => {
  const tab = await site.open("/")
  const run = body => tab.run(`{ ${helpers}; (${body})() }`)
  const phone = { width: 390, height: 844, deviceScaleFactor: 1, mobile: true }
  await tab.send("Emulation.setDeviceMetricsOverride", phone)
  await tab.send("Emulation.setTouchEmulationEnabled", { enabled: true })

  const middle = JSON.parse(await run(async () => {
    await waitFor("the page", playButton)
    await secondsTurned()
    const table = document.querySelector("[data-layer=sky] [data-table='3'] .cloth")
    const box = table.getBoundingClientRect()
    const beside = { x: box.right + 4, y: box.y + box.height / 2 }
    const under = document.elementFromPoint(beside.x, beside.y)
    expect(!under.closest(".dining-table"), "the finger's middle is on a table")
    return JSON.stringify(beside)
  }))

  // These are sent together, so that a slow machine can't make a long press of them.
  const fingertip = { ...middle, radiusX: 14, radiusY: 14 }
  await Promise.all([
    tab.send("Input.dispatchTouchEvent", { type: "touchStart", touchPoints: [fingertip] }),
    tab.send("Input.dispatchTouchEvent", { type: "touchEnd", touchPoints: [] }),
  ])
  await run(() =>
    waitFor("the glass", () => document.querySelector("[aria-label='Table 3: strong wine glass']")))
})
