#!/usr/bin/env node
// Listens to what the built page's real speaker puts out, which a page test can't do.
// Each check's body is sent to a new tab, where it can call the functions of `helpers`.
import { readFileSync } from "node:fs"
import { after, test } from "node:test"
import { openSite } from "./support/chromium.mjs"

const helpers = ["diner.js"]
  .map(name => readFileSync(new URL(`support/${name}`, import.meta.url), "utf8"))
  .join("\n")

const site = await openSite(process.env.SITE)
after(() => site.close())

function check(title, tune, body) {
  test(title, { timeout: 120_000 }, () => site.run(`/?tune=${tune}`, `{ ${helpers}; (${body})() }`))
}

// This has every piece and every accent.
const rush = "p3f1w2f1s3f1t2f1p3f1w2t1s3w1t2f1.frantic.7"

check("live sound comes out, and a start wakes it after a phone call", rush, async () => {
  const tap = eavesdrop()
  await click("Start the room")
  await waitFor("sound", () => tap.loudness() > 0.1)
  await click("Pause")
  await waitFor("silence", () => tap.loudness() < 0.001)

  await tap.context.suspend()
  await click("Start the room")
  await waitFor("sound after the call", () => tap.loudness() > 0.1)
})
