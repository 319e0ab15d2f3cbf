#!/usr/bin/env node
// Kills Chromium's graphics process under the built page, which has to paint itself again.
import assert from "node:assert"
import { until, withTab } from "./support/chromium.mjs"

// Returns as soon as the browser can draw again.
async function restartGraphics(tab) {
  await tab.run(() => {
    window.isRestored = false
    document.querySelector("canvas").oncontextrestored = () => (window.isRestored = true)
  })
  await tab.sendToBrowser("Browser.crashGpuProcess")
  await until("the canvas is restored", () => tab.run(() => window.isRestored))
}

// The page tests check what an undisturbed page shows, so it's enough to show the very same.
function expectSame(seen, wanted, what) {
  assert(Buffer.from(seen.bytes).equals(wanted.bytes), `${what} isn't as it was without a restart`)
}

async function picturesOfRescue(tab, disturb) {
  const pictures = {}
  await tab.open("/?trial=93002", 1024, 768)
  await tab.finishPainting()
  await disturb(tab)
  pictures["93002"] = await tab.picture()

  await tab.click("button", "What might have saved her?")
  await tab.click(".rescue", "Fog")
  await tab.find("button", "Back to the sad ending")
  pictures["93022"] = await tab.picture()

  await tab.click(".choice .name", "Rain")
  await tab.finishPainting()
  await disturb(tab)
  pictures["93022 under the filter"] = await tab.picture()

  await tab.click(".close")
  await tab.find(".hint")
  pictures["the whole window"] = await tab.picture()
  return pictures
}

await withTab(async tab => {
  const wanted = await picturesOfRescue(tab, () => {})
  const seen = await picturesOfRescue(tab, restartGraphics)
  for (const what in wanted) expectSame(seen[what], wanted[what], what)
})
