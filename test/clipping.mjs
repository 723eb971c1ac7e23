#!/usr/bin/env node
// Plays the loudest tunes through the built page's real speaker.
import { check } from "./support/checks.mjs"
import { linkTo } from "./support/tunes.mjs"

for (const piece of "pstwf") {
  for (const [bar, count] of [["", 16], ["7x4_", 28]]) {
    const tune = `${bar}${`${piece}3`.repeat(count)}.frantic.16`
    check(`${count} of ${piece}3 don't clip`, linkTo(tune), async () => {
      for (const ear of await record(5)) {
        expect(0.5 < peak(ear) && peak(ear) < 1, `the peak is ${peak(ear)}`)
      }
    })
  }
}
