#!/usr/bin/env node
// Kills Chromium's graphics process under the built page, which has to paint itself again.
import assert from "node:assert"
import { until, withTab } from "./support/chromium.mjs"

// Calls `meanwhile` once the canvas is lost, and returns as soon as the browser can draw again.
async function restartGraphics(tab, meanwhile = () => {}) {
  await tab.run(() => {
    const canvas = document.querySelector("canvas")
    window.heard = []
    canvas.oncontextlost = canvas.oncontextrestored = event => heard.push(event.type)
  })
  const hasHeard = type => () => tab.run(type => heard.includes(type), type)
  await tab.sendToBrowser("Browser.crashGpuProcess")
  await until("the canvas is lost", hasHeard("contextlost"))
  await meanwhile()
  await until("the canvas is restored", hasHeard("contextrestored"))
}

// The page tests check what an undisturbed page shows, so it's enough to show the very same.
function expectSame(seen, wanted, what) {
  assert(Buffer.from(seen.bytes).equals(wanted.bytes), `${what} isn't as it was without a restart`)
}

async function picturesOfRescue(tab, disturb) {
  const pictures = {}
  await tab.open("/?trial=93002", 1024, 768)
  await tab.finishPainting()
  await disturb(tab)
  pictures["93002"] = await tab.picture()

  await tab.click("button", "What might have saved her?")
  await tab.click(".rescue", "Fog")
  await tab.find("button", "Back to the sad ending")
  pictures["93022"] = await tab.picture()

  await tab.click(".choice .name", "Rain")
  await tab.finishPainting()
  await disturb(tab)
  pictures["93022 under the filter"] = await tab.picture()

  await tab.click(".close")
  await tab.find(".hint")
  pictures["the whole window"] = await tab.picture()
  return pictures
}

await withTab(async tab => {
  const wanted = await picturesOfRescue(tab, () => {})
  const seen = await picturesOfRescue(tab, restartGraphics)
  for (const what in wanted) expectSame(seen[what], wanted[what], what)
})

// Each of these disturbs a page on which `change` gives it something new to paint.
const timings = {
  async "once it was painted"(tab, change) {
    await change()
    await tab.finishPainting()
    await restartGraphics(tab)
  },
  async "while it was being painted"(tab, change) {
    await change()
    await restartGraphics(tab)
  },
  async "that began before the change"(tab, change) {
    await restartGraphics(tab, change)
  },
  async "and another straight after"(tab, change) {
    await change()
    await restartGraphics(tab)
    await restartGraphics(tab)
  },
}

// Goes out from a scene to the whole window and in again, so every way of painting is used twice.
async function picturesOfZooms(tab, disturb) {
  const pictures = []
  await tab.open("/?trial=93002", 1024, 768)
  for (const [way, presses, goal] of [["out", 5, ".hint"], ["in", 4, "article"]]) {
    for (let press = 0; press < presses; press++) {
      await disturb(pictures.length, async () => {
        await tab.click(".choice .name", "Rain")
        await tab.click(`[aria-label="Zoom ${way}"]`)
      })
      pictures.push(await tab.picture())
    }

    await tab.find(goal)
  }

  return pictures
}

await withTab(async tab => {
  const names = Object.keys(timings)
  const timingAt = view => names[view % names.length]
  const wanted = await picturesOfZooms(tab, (_, change) => change())
  const seen = await picturesOfZooms(tab, (view, change) => timings[timingAt(view)](tab, change))
  for (const [view, picture] of seen.entries()) {
    expectSame(picture, wanted[view], `view ${view}, after a restart ${timingAt(view)},`)
  }
})
