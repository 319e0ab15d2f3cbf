// A screenshot's pixels.
import assert from "node:assert"
import { inflateSync } from "node:zlib"

export class Picture {
  constructor(png) {
    this.width = png.readUInt32BE(16)
    this.height = png.readUInt32BE(20)
    assert(png[24] === 8 && png[25] === 2, "a screenshot has three bytes for each pixel")

    const chunks = []
    for (let at = 8; at < png.length; at += 12 + png.readUInt32BE(at)) {
      if (png.toString("ascii", at + 4, at + 8) !== "IDAT") continue
      chunks.push(png.subarray(at + 8, at + 8 + png.readUInt32BE(at)))
    }

    this.bytes = unfiltered(inflateSync(Buffer.concat(chunks)), 3 * this.width, this.height)
  }

  // The red, green and blue of each pixel that's wholly inside a box, row by row.
  colorsIn({ left, top, right, bottom }) {
    const colors = []
    for (let y = Math.max(Math.ceil(top), 0); y + 1 <= Math.min(bottom, this.height); y++) {
      for (let x = Math.max(Math.ceil(left), 0); x + 1 <= Math.min(right, this.width); x++) {
        const at = 3 * (y * this.width + x)
        colors.push([this.bytes[at], this.bytes[at + 1], this.bytes[at + 2]])
      }
    }

    return colors
  }

  colorAt(x, y) {
    const [left, top] = [Math.floor(x), Math.floor(y)]
    return this.colorsIn({ left, top, right: left + 1, bottom: top + 1 })[0]
  }

  // The contrast between the lightest and the darkest pixel in a box.
  contrastIn(box) {
    const colors = this.colorsIn(box).sort((one, other) => luminance(one) - luminance(other))
    return contrast(colors[0], colors.at(-1))
  }
}

// Each row of a PNG begins by saying how its bytes were guessed from their neighbors.
function unfiltered(rows, rowSize, height) {
  const bytes = new Uint8Array(rowSize * height)
  const byteAt = (x, y) => (x < 0 || y < 0 ? 0 : bytes[y * rowSize + x])
  for (let y = 0; y < height; y++) {
    const guess = guesses[rows[y * (rowSize + 1)]]
    for (let x = 0; x < rowSize; x++) {
      const guessed = guess(byteAt(x - 3, y), byteAt(x, y - 1), byteAt(x - 3, y - 1))
      bytes[y * rowSize + x] = rows[y * (rowSize + 1) + 1 + x] + guessed
    }
  }

  return bytes
}

const guesses = [
  () => 0,
  left => left,
  (_, above) => above,
  (left, above) => (left + above) >> 1,
  (left, above, corner) => {
    const error = byte => Math.abs(left + above - corner - byte)
    return [above, corner].reduce((best, byte) => (error(byte) < error(best) ? byte : best), left)
  },
]

// The WCAG's ratio, which runs from 1 for the same lightness to 21 for black and white.
export function contrast(one, other) {
  const [darker, lighter] = [luminance(one), luminance(other)].sort((a, b) => a - b)
  return (lighter + 0.05) / (darker + 0.05)
}

function luminance(color) {
  const [red, green, blue] = color
    .map(byte => byte / 255)
    .map(level => (level <= 0.04045 ? level / 12.92 : ((level + 0.055) / 1.055) ** 2.4))
  return 0.2126 * red + 0.7152 * green + 0.0722 * blue
}
