// What every script begins with: the built site, open in Chromium, and two ways to check it.
import { readFileSync } from "node:fs"
import { after, beforeEach, test } from "node:test"
import { openSite } from "./chromium.mjs"

const helpers = ["diner.js", "studio.js", "stand_in.js"]
  .map(name => readFileSync(new URL(name, import.meta.url), "utf8"))
  .join("\n")

const site = await openSite(process.env.SITE)
after(() => site.close())

// A script's tests share one browser, and each begins with nothing saved.
beforeEach(() => withTab("/licenses.txt", tab => tab.run("localStorage.clear()")))

export const { whileServerIsDown } = site

// Gives `steps` a new tab at `address`, and closes it afterward. `tab.call(body)` sends a function
// to the page. There it sees the .js files of this folder and any functions that are passed after
// it, but nothing else of the script's.
export async function withTab(address, steps) {
  const tab = await site.open(address)
  tab.call = (body, ...more) => tab.run(`{ ${[helpers, ...more].join("\n")}; (${body})() }`)
  try {
    return await steps(tab)
  } finally {
    await tab.close()
  }
}

// A test whose steps run here in Node, as they must to open tabs or to move a mouse or a finger.
export function drive(title, steps) {
  test(title, { timeout: 120_000 }, steps)
}

// A test that runs wholly in the page.
export function check(title, address, body) {
  drive(title, () => withTab(address, tab => tab.call(body)))
}
