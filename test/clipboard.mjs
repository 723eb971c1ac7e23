#!/usr/bin/env node
// Copies a link in a browser that refuses to, which a page test can't arrange.
import { check } from "./support/checks.mjs"

check("a link that can't be copied goes in the address bar", "/", async () => {
  navigator.clipboard.writeText = () => Promise.reject(new DOMException("No.", "NotAllowedError"))
  document.execCommand = () => false
  await click("Havana")
  await click("Copy a link")
  const told = await waitFor("a notice", () => notices()[0])
  expect(told.includes("in the address bar"), `it says ${told}`)
  const havana = "?tune=p3----w3----w3--p1--s2--s2----t1.brisk.7"
  expect(location.search === havana, `the address has ${location.search}`)

  await click("32 s")
  expect(location.search === "", "the old link is still there after a change")
})
