#!/usr/bin/env node
// Taps the room with a broad fingertip. A page test's finger is only a point.
import { drive, withTab } from "./support/checks.mjs"

drive("a fingertip that's partly on a small table presses it", () => withTab("/", async tab => {
  const phone = { width: 390, height: 844, deviceScaleFactor: 1, mobile: true }
  await tab.send("Emulation.setDeviceMetricsOverride", phone)
  await tab.send("Emulation.setTouchEmulationEnabled", { enabled: true })

  const middle = JSON.parse(await tab.call(async () => {
    await waitFor("the page", playButton)
    await secondsTurned()
    const table = document.querySelector("[data-layer=sky] [data-table='3'] .cloth")
    const box = table.getBoundingClientRect()
    const beside = { x: box.right + 4, y: box.y + box.height / 2 }
    const under = document.elementFromPoint(beside.x, beside.y)
    expect(!under.closest(".dining-table"), "the finger's middle is on a table")
    return JSON.stringify(beside)
  }))

  // These are sent together, so that a slow machine can't make a long press of them.
  const fingertip = { ...middle, radiusX: 14, radiusY: 14 }
  await Promise.all([
    tab.send("Input.dispatchTouchEvent", { type: "touchStart", touchPoints: [fingertip] }),
    tab.send("Input.dispatchTouchEvent", { type: "touchEnd", touchPoints: [] }),
  ])
  await tab.call(() =>
    waitFor("the glass", () => document.querySelector("[aria-label='Table 3: strong wine glass']")))
}))
