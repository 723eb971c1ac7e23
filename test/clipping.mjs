#!/usr/bin/env node
// Plays the loudest tunes through the built page's real speaker.
// Each check's body is sent to a new tab, where it can call the functions of `helpers`.
import { readFileSync } from "node:fs"
import { after, test } from "node:test"
import { openSite } from "./support/chromium.mjs"

const helpers = ["diner.js", "studio.js"]
  .map(name => readFileSync(new URL(`support/${name}`, import.meta.url), "utf8"))
  .join("\n")

const site = await openSite(process.env.SITE)
after(() => site.close())

function check(title, tune, body) {
  test(title, { timeout: 120_000 }, () => site.run(`/?tune=${tune}`, `{ ${helpers}; (${body})() }`))
}

for (const piece of "pstwf") {
  for (const [bar, count] of [["", 16], ["7x4_", 28]]) {
    const tune = `${bar}${`${piece}3`.repeat(count)}.frantic.16`
    check(`${count} of ${piece}3 don't clip`, tune, async () => {
      for (const ear of await record(5)) {
        expect(0.5 < peak(ear) && peak(ear) < 1, `the peak is ${peak(ear)}`)
      }
    })
  }
}
