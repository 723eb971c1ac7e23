#!/usr/bin/env node
// Keeps the most steps, and then fills Chromium's storage to its last character. A page test's
// storage can only refuse every write. Each visit is a new tab of the same browser.
import { drive, withTab } from "./support/checks.mjs"

const visit = body => withTab("/", async tab => {
  await tab.call(() => waitFor("the page", playButton))
  await tab.call(body, fillStorage, order, chosen, walk)
})

// These four run in the tab.
function fillStorage() {
  let filler = ""
  for (let size = 2 ** 23; size >= 1; size /= 2) {
    try {
      localStorage.filler = filler + "x".repeat(size)
      filler = localStorage.filler
    } catch (error) {
      if (error.name !== "QuotaExceededError") throw error
    }
  }
}

async function order(count) {
  const dishes = ["Havana", "The toast", "Dinner rush"]
  for (let done = 0; done < count; done++) await click(dishes[done % dishes.length])
}

function chosen() {
  const buttons = document.querySelectorAll(":is(.dishes, .paces) [aria-pressed=true]")
  return [...buttons].map(button => button.textContent).join(" at ")
}

// Presses Undo or Redo until it's disabled, and says where that leads.
async function walk(label) {
  const button = document.querySelector(`[aria-label=${label}]`)
  let count = 0
  for (; !button.disabled; count++) {
    button.click()
    await sleep(0)
  }
  return `${count} to ${chosen()}`
}

drive("the last 200 steps outlast the tab, both ways", async () => {
  await visit(() => order(204))
  await visit(async () => {
    const walked = await walk("Undo")
    expect(walked === "200 to Havana at 16 s", `Undo goes ${walked}`)
  })
  await visit(async () => {
    const walked = await walk("Redo")
    expect(walked === "200 to Dinner rush at 16 s", `Redo goes ${walked}`)
  })
})

drive("the oldest steps make room for a new one, and for the tune", async () => {
  await visit(async () => {
    await order(5)
    fillStorage()
    await click("Waiter's march")

    // This pace has a longer name, so the tune grows.
    await click("32 s")
    expect(notices().length === 1 && notices()[0].includes("short of room"), `it says ${notices()}`)
  })
  await visit(async () => {
    expect(chosen() === "Waiter's march at 32 s", `it opens with ${chosen()}`)
    const walked = await walk("Undo")
    expect(walked === "4 to The toast at 32 s", `Undo goes ${walked}`)
  })
})

drive("with no room for any step, the tune is still saved", async () => {
  await visit(async () => {
    await click("Havana")
    localStorage.removeItem("steps")
    fillStorage()
    await click("The toast")
  })
  await visit(() => expect(chosen() === "The toast at 16 s", `it opens with ${chosen()}`))
})
