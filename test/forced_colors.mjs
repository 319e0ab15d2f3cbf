#!/usr/bin/env node
// Reads the built page back from its pixels, with light and with dark forced colors.
import { withTab } from "./support/chromium.mjs"
import { contrast } from "./support/picture.mjs"

// These are the least contrasts that the WCAG allows.
const forWords = 4.5
const forShapes = 3

// Each fault is printed, so that one doesn't hide the rest.
let scheme
function expect(isSo, what) {
  if (isSo) return
  console.error(`With ${scheme} forced colors, it should be that ${what}.`)
  process.exitCode = 1
}

const open = (tab, address) =>
  tab.open(address, 1440, 900, { "forced-colors": "active", "prefers-color-scheme": scheme })

const middleOf = box => [box.x + box.width / 2, box.y + box.height / 2]

async function pictureWithout(tab, selector) {
  const show = visibility =>
    tab.run(
      (selector, visibility) => {
        for (const element of document.querySelectorAll(selector)) {
          element.style.visibility = visibility
        }
      },
      selector,
      visibility,
    )
  await show("hidden")
  const picture = await tab.picture()
  await show("")
  return picture
}

// A shape can be seen if taking it away changes some pixel plainly.
async function expectShapes(tab, selector, what) {
  const [shown, hidden] = [await tab.picture(), await pictureWithout(tab, selector)]
  const boxes = (await tab.boxes(selector)).filter(box => box.width >= 2 && box.height >= 2)
  const unseen = boxes.filter(box => {
    const behind = hidden.colorsIn(box)
    return shown.colorsIn(box).every((color, at) => contrast(color, behind[at]) < forShapes)
  })
  expect(boxes.length > 0 && unseen.length === 0, `${what} can be seen (${unseen.length} can't)`)
}

async function expectOpaque(tab, selector) {
  const box = await tab.find(selector)
  const [shown, bare] = [await tab.picture(), await pictureWithout(tab, "canvas")]
  expect(`${shown.colorsIn(box)}` === `${bare.colorsIn(box)}`, `no glass shows through ${selector}`)
}

async function expectRainsBar(tab) {
  const [picture, bar] = [await tab.picture(), await tab.find(".choice:nth-child(2) .bar")]
  const colorAt = share => picture.colorAt(bar.x + share * bar.width, middleOf(bar)[1])
  const isFilled = share => contrast(colorAt(share), colorAt(0.9)) >= forShapes
  expect(isFilled(0.05) && isFilled(0.29) && !isFilled(0.33), "Rain's bar shows 31%")
}

async function expectWords(tab, selector, text) {
  const [picture, box] = [await tab.picture(), await tab.find(selector, text)]
  const words = { ...box, top: box.top + 4, bottom: box.bottom - 4 }
  expect(picture.contrastIn(words) >= forWords, `"${text}" can be read`)
}

async function readTheChain(tab) {
  await open(tab, "/?trial=93002")
  await tab.click("button", "What might have saved her?")
  await tab.click(".rescue", "Fog")
  await tab.find("button", "Back to the sad ending")
  await expectOpaque(tab, "article")
  await expectShapes(tab, ".close svg", "the story's ×")

  const picture = await tab.picture()
  const hands = await tab.boxes(".acts > li:last-child .hands i")
  const [odo, ...others] = hands.map(hand => picture.colorAt(...middleOf(hand)))
  const unlike = others.filter(color => contrast(color, odo) >= forShapes)
  expect(unlike.length === 8, "eight hands differ from the ninth")

  await expectRainsBar(tab)
  await tab.click(".choice .name", "Rain")
  await expectRainsBar(tab)
  await expectWords(tab, ".choice .name", "Rain")
  await expectWords(tab, ".choice .share", "31%")

  await tab.click("button", "What if…")
  await expectShapes(tab, ".what-if svg", "the houses")

  await tab.click("button", "Their hearts")
  await expectShapes(tab, ".feeling i", "the hearts' bars")
  await expectWords(tab, "dialog [aria-selected=true]", "She bolts")
}

for (scheme of ["light", "dark"]) await withTab(readTheChain)
