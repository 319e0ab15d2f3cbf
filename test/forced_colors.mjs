#!/usr/bin/env node
// Reads the built page back from its pixels, with light and with dark forced colors.
import { withTab } from "./support/chromium.mjs"
import { contrast } from "./support/picture.mjs"

// These are the least contrasts that the WCAG allows.
const forWords = 4.5
const forShapes = 3

// Each fault is printed, so that one doesn't hide the rest.
let scheme
function expect(isSo, what) {
  if (isSo) return
  console.error(`With ${scheme} forced colors, it should be that ${what}.`)
  process.exitCode = 1
}

const open = (tab, address, width = 1440, height = 900) =>
  tab.open(address, width, height, { "forced-colors": "active", "prefers-color-scheme": scheme })

const middleOf = box => [box.x + box.width / 2, box.y + box.height / 2]

// Takes a picture while every match has another style.
async function pictureWith(tab, selector, property, value) {
  const restyle = (selector, property, value) => {
    for (const element of document.querySelectorAll(selector)) element.style[property] = value
  }

  await tab.run(restyle, selector, property, value)
  const picture = await tab.picture()
  await tab.run(restyle, selector, property, "")
  return picture
}

// How many pixels in a box differ plainly between two pictures.
function countChanges(one, other, box) {
  const others = other.colorsIn(box)
  return one.colorsIn(box).filter((color, at) => contrast(color, others[at]) >= forShapes).length
}

// A shape can be seen if taking it away changes some pixel plainly.
async function expectShapes(tab, selector, what) {
  const shown = await tab.picture()
  const hidden = await pictureWith(tab, selector, "visibility", "hidden")
  const boxes = (await tab.boxes(selector)).filter(box => box.width >= 2 && box.height >= 2)
  const unseen = boxes.filter(box => countChanges(shown, hidden, box) === 0)
  expect(boxes.length > 0 && unseen.length === 0, `${what} can be seen (${unseen.length} can't)`)
}

async function expectOpaque(tab, selector, behind) {
  const box = await tab.find(selector)
  const pictures = [await tab.picture(), await pictureWith(tab, behind, "filter", "invert(1)")]
  const [plain, inverted] = pictures.map(picture => picture.colorsIn(box).join())
  expect(plain === inverted, `no ${behind} shows through ${selector}`)
}

async function expectRainsBar(tab) {
  const [picture, bar] = [await tab.picture(), await tab.find(".choice:nth-child(2) .bar")]
  const colorAt = share => picture.colorAt(bar.x + share * bar.width, middleOf(bar)[1])
  const isFilled = share => contrast(colorAt(share), colorAt(0.9)) >= forShapes
  expect(isFilled(0.05) && isFilled(0.29) && !isFilled(0.33), "Rain's bar shows 31%")
}

async function expectWords(tab, selector, text) {
  const [picture, box] = [await tab.picture(), await tab.find(selector, text)]
  const words = { ...box, top: box.top + 4, bottom: box.bottom - 4 }
  expect(picture.contrastIn(words) >= forWords, `"${text}" can be read`)
}

async function expectFocusRing(tab, selector) {
  const [{ left, top, right, bottom }, before] = [await tab.find(selector), await tab.picture()]
  await tab.run(target => document.querySelector(target).focus({ focusVisible: true }), selector)
  const around = { left: left - 6, top: top - 6, right: right + 6, bottom: bottom + 6 }
  const ring = countChanges(before, await tab.picture(), around)
  expect(ring >= 2 * (right - left), `the focus can be seen on ${selector}`)
}

async function readTheChain(tab) {
  await open(tab, "/?trial=93002")
  await tab.click("button", "What might have saved her?")
  await tab.click(".rescue", "Fog")
  await tab.find("button", "Back to the sad ending")
  await expectOpaque(tab, "article", "canvas")
  await expectShapes(tab, ".close svg", "the story's ×")

  const picture = await tab.picture()
  const hands = await tab.boxes(".acts > li:last-child .hands i")
  const [odo, ...others] = hands.map(hand => picture.colorAt(...middleOf(hand)))
  const unlike = others.filter(color => contrast(color, odo) >= forShapes)
  expect(unlike.length === 8, "eight hands differ from the ninth")

  await expectRainsBar(tab)
  await tab.click(".choice .name", "Rain")
  await expectRainsBar(tab)
  await expectWords(tab, ".choice .name", "Rain")
  await expectWords(tab, ".choice .share", "31%")
  await expectFocusRing(tab, ".choice[aria-pressed=true]")

  await tab.click("button", "What if…")
  await expectShapes(tab, ".what-if svg", "the houses")

  await tab.click("button", "Their hearts")
  await expectShapes(tab, ".feeling i", "the hearts' bars")
  await expectWords(tab, "dialog [aria-selected=true]", "She bolts")
  await expectFocusRing(tab, "dialog [aria-selected=true]")
}

// Each run of text that's in a part of the page, with the place of its first line.
function wordsIn(part) {
  const walker = document.createTreeWalker(document.querySelector(part), NodeFilter.SHOW_TEXT)
  const found = []
  while (walker.nextNode()) {
    const node = walker.currentNode
    if (!/\w/.test(node.data) || !node.parentElement.checkVisibility()) continue
    const range = new Range()
    range.selectNode(node)
    found.push({ text: node.data, box: range.getClientRects()[0].toJSON() })
  }

  return found
}

// This knows nothing of the page's classes, so it covers whatever is added to these screens.
async function expectLegible(tab, screen, part = "main") {
  const picture = await tab.picture()
  for (const { text, box } of await tab.run(wordsIn, part)) {
    expect(picture.contrastIn(box) >= forWords, `"${text}" can be read in ${screen}`)
  }

  const whole = await tab.find(part)
  const paper = picture.colorAt(whole.x + 4, middleOf(whole)[1])
  for (const box of await tab.boxes(`${part} :is([aria-pressed=true], [aria-selected=true])`)) {
    const ground = picture.colorAt(box.x + box.width / 2, box.y + 3)
    expect(contrast(ground, paper) >= forShapes, `what's chosen stands out in ${screen}`)
  }

  const wordless = ":is(svg, :empty):not(canvas, svg *, :disabled *, [aria-disabled=true] *)"
  await expectShapes(tab, `${part} ${wordless}`, `every shape in ${screen}`)
}

async function readEveryScreen(tab) {
  await open(tab, "/?trial=93002")
  await expectLegible(tab, "a sad story")
  await tab.click("button", "What might have saved her?")
  await expectLegible(tab, "the rescues")
  await tab.click(".rescue", "Fog")
  await tab.click(".different summary")
  await expectLegible(tab, "a comparison")
  await tab.click("button", "What if…")
  await expectLegible(tab, "the what-ifs")
  await tab.click("button", "Their hearts")
  await expectLegible(tab, "their hearts", "dialog")
  await tab.click("button", "Close")
  await tab.click("button", "A wet nap")
  await tab.find(".hint")
  await expectLegible(tab, "a vein")

  await open(tab, "/?trial=11268")
  await tab.click("button", "What might have saved her?")
  await tab.find(".admission")
  await expectLegible(tab, "the admission")

  // On a phone, the filters scroll under the window.
  await open(tab, "/", 390, 800)
  await tab.run(() => document.querySelector(".veins").scrollIntoView())
  await expectOpaque(tab, ".stage", "aside")
}

for (scheme of ["light", "dark"]) {
  await withTab(async tab => {
    await readTheChain(tab)
    await readEveryScreen(tab)
  })
}
