// Measures what can be seen, from the pixels of the page's pictures. Contrast is WCAG's ratio.
import { Browser } from "./browser.mjs"

export async function in_forced_colors(scheme) {
  const browser = await Browser.start()

  // Only what's in the window is measured, so it's as tall as the page.
  await browser.resize(1280, 1200)
  const media = { "forced-colors": "active", "prefers-color-scheme": scheme, "prefers-reduced-motion": "reduce" }
  await browser.send("Emulation.setEmulatedMedia", {
    features: Object.entries(media).map(([name, value]) => ({ name, value })),
  })

  return browser
}

// Returns each mark that matches, with the greatest contrast that hiding it makes to a pixel, and
// the luminance of its middle.
export async function measure_marks(browser, selector) {
  const set_opacity = (selector, opacity) => {
    for (const element of document.querySelectorAll(selector)) element.style.opacity = opacity
  }

  const marks = await browser.run(selector => [...document.querySelectorAll(selector)].map(element => ({
    row: element.closest(".chore")?.id,
    box: element.getBoundingClientRect().toJSON(),
  })), selector)

  const boxes = marks.map(({ box }) => ({ x: box.x - 1, y: box.y - 1, width: box.width + 2, height: box.height + 2 }))
  const shown = await luminances(browser, boxes)
  await browser.run(set_opacity, selector, "0")
  const hidden = await luminances(browser, boxes)
  await browser.run(set_opacity, selector, "")
  return marks.map(({ row }, i) => ({
    row,
    contrast: shown[i].flatMap((line, y) => line.map((pixel, x) => contrast(pixel, hidden[i][y][x])))
      .reduce((most, next) => Math.max(most, next)),
    middle: middle(middle(shown[i])),
  }))
}

// Returns each piece of text inside what matches, with the contrast between its lightest and its
// darkest pixel. Only its middle is measured, clear of any border.
export async function measure_words(browser, selector) {
  const words = await browser.run(selector => [...document.querySelectorAll(`:is(${selector}), :is(${selector}) *`)]
    .filter(element => element.checkVisibility() && !element.closest(".sr-only"))
    .flatMap(element => [...element.childNodes])
    .filter(node => node.nodeType === Node.TEXT_NODE && /\w/.test(node.data))
    .map(node => {
      const range = new Range()
      range.selectNode(node)
      const { x, y, width, height } = range.getClientRects()[0]
      return { text: node.data, box: { x, y: y + height / 4, width, height: height / 2 } }
    }), selector)

  const pixels = (await luminances(browser, words.map(word => word.box))).map(lines => lines.flat())
  return words.map(({ text }, i) => ({ text, contrast: contrast(Math.min(...pixels[i]), Math.max(...pixels[i])) }))
}

export function contrast(one, other) {
  return (Math.max(one, other) + 0.05) / (Math.min(one, other) + 0.05)
}

const middle = items => items[items.length >> 1]

// Each box's pixels, line by line. The page decodes its own picture, since Node can't.
async function luminances(browser, boxes) {
  const { data } = await browser.send("Page.captureScreenshot", { optimizeForSpeed: true })
  return browser.run(async (png, boxes) => {
    const image = await createImageBitmap(new Blob([Uint8Array.from(atob(png), char => char.charCodeAt(0))]))
    const canvas = new OffscreenCanvas(image.width, image.height).getContext("2d")
    canvas.drawImage(image, 0, 0)
    const linear = byte => byte <= 10 ? byte / 3295 : ((byte / 255 + 0.055) / 1.055) ** 2.4
    return boxes.map(box => {
      const { data, width, height } = canvas.getImageData(box.x, box.y, box.width, box.height)
      const luminance = at => 0.2126 * linear(data[at]) + 0.7152 * linear(data[at + 1]) + 0.0722 * linear(data[at + 2])
      return Array.from({ length: height }, (_, y) => Array.from({ length: width }, (_, x) => luminance((y * width + x) * 4)))
    })
  }, data, boxes)
}
