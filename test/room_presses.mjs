#!/usr/bin/env node
// Presses the room in ways that a page test can't, since its finger is only a point, and its mouse
// has no middle button.
import { drive, withTab } from "./support/checks.mjs"

drive("a fingertip that's partly on a small table presses it", () => withTab("/", async tab => {
  const phone = { width: 390, height: 844, deviceScaleFactor: 1, mobile: true }
  await tab.send("Emulation.setDeviceMetricsOverride", phone)
  await tab.send("Emulation.setTouchEmulationEnabled", { enabled: true })

  const middle = JSON.parse(await tab.call(async () => {
    await waitFor("the page", playButton)
    await secondsTurned()
    const table = document.querySelector("[data-layer=sky] [data-table='3'] .cloth")
    const box = table.getBoundingClientRect()
    const beside = { x: box.right + 4, y: box.y + box.height / 2 }
    const under = document.elementFromPoint(beside.x, beside.y)
    expect(!under.closest(".dining-table"), "the finger's middle is on a table")
    return JSON.stringify(beside)
  }))

  // These are sent together, so that a slow machine can't make a long press of them.
  const fingertip = { ...middle, radiusX: 14, radiusY: 14 }
  await Promise.all([
    tab.send("Input.dispatchTouchEvent", { type: "touchStart", touchPoints: [fingertip] }),
    tab.send("Input.dispatchTouchEvent", { type: "touchEnd", touchPoints: [] }),
  ])
  await tab.call(() =>
    waitFor("the glass", () => document.querySelector("[aria-label='Table 3: strong wine glass']")))
}))

async function clickOn(tab, selector, button) {
  const found = `document.querySelector("${selector}").getBoundingClientRect().toJSON()`
  const box = JSON.parse(await tab.run(`JSON.stringify(${found})`))
  const middle = { x: box.x + box.width / 2, y: box.y + box.height / 2 }
  for (const type of ["mousePressed", "mouseReleased"]) {
    await tab.send("Input.dispatchMouseEvent", { type, ...middle, button, clickCount: 1 })
  }
}

// This runs in the tab.
async function expectNoChange() {
  await secondsTurned()
  expect(control("House special").ariaPressed === "true", "a table has changed")
  expect(document.querySelector("[aria-label=Undo]").disabled, "there's something to undo")
}

drive("only the left button presses a table, where it lands", () => withTab("/", async tab => {
  const desktop = { width: 1280, height: 900, deviceScaleFactor: 1, mobile: false }
  await tab.send("Emulation.setDeviceMetricsOverride", desktop)
  await tab.call(() => waitFor("the page", playButton).then(secondsTurned))

  const table = "[data-layer=rose] [data-table='6'] .cloth"
  for (const [target, button] of [[table, "right"], [table, "middle"], [".hub", "left"]]) {
    await clickOn(tab, target, button)
    await tab.call(expectNoChange)
  }

  await clickOn(tab, table, "left")
  await tab.call(() =>
    waitFor("the glass", () => document.querySelector("[aria-label='Table 6: strong wine glass']")))
}))
