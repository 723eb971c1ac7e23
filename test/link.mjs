#!/usr/bin/env node
// Copies a link in a browser that refuses to, which a page test can't arrange.
import { readFileSync } from "node:fs"
import { after, test } from "node:test"
import { openSite } from "./support/chromium.mjs"

const helpers = readFileSync(new URL("support/diner.js", import.meta.url), "utf8")

const site = await openSite(process.env.SITE)
after(() => site.close())

// This runs in the tab.
async function copyWithNoClipboard() {
  navigator.clipboard.writeText = () => Promise.reject(new DOMException("No.", "NotAllowedError"))
  document.execCommand = () => false
  await click("Havana")
  await click("Copy a link")
  const toast = await waitFor("a notice", () => document.querySelector(".toast"))
  expect(toast.textContent.includes("in the address bar"), `it says ${toast.textContent}`)
  const havana = "?tune=p3----w3----w3--p1--s2--s2----t1.brisk.7"
  expect(location.search === havana, `the address has ${location.search}`)

  await click("32 s")
  expect(location.search === "", "the old link is still there after a change")
}

test("a link that can't be copied goes in the address bar", { timeout: 120_000 }, () =>
  site.run("/", `{ ${helpers}; (${copyWithNoClipboard})() }`))
