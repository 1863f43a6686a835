// Measures what can be seen, from the pixels of the page's pictures. Contrast is WCAG's ratio.
import { Browser } from "./browser.mjs"

export async function in_forced_colors(scheme) {
  const browser = await Browser.start()
  const media = { "forced-colors": "active", "prefers-color-scheme": scheme, "prefers-reduced-motion": "reduce" }
  await browser.send("Emulation.setEmulatedMedia", {
    features: Object.entries(media).map(([name, value]) => ({ name, value })),
  })

  return browser
}

// Returns each element that matches, with the greatest contrast between a pixel of it and that
// pixel once it's been given the `hiding` style. `middle` is the luminance at its center.
export async function measure(browser, selector, hiding = { opacity: "0" }) {
  const shown = await picture(browser)
  await browser.run(restyle, selector, hiding)
  const hidden = await picture(browser)
  await browser.run(restyle, selector, Object.fromEntries(Object.keys(hiding).map(name => [name, ""])))
  return browser.run(compare, selector, shown, hidden)
}

export function contrast(one, other) {
  return (Math.max(one, other) + 0.05) / (Math.min(one, other) + 0.05)
}

async function picture(browser) {
  const { width, height } = (await browser.send("Page.getLayoutMetrics")).cssContentSize
  const clip = { x: 0, y: 0, width, height, scale: 1 }
  return (await browser.send("Page.captureScreenshot", { clip, captureBeyondViewport: true, optimizeForSpeed: true })).data
}

// These two run in the page.
function restyle(selector, style) {
  for (const element of document.querySelectorAll(selector)) Object.assign(element.style, style)
}

async function compare(selector, ...pictures) {
  const [shown, hidden] = await Promise.all(pictures.map(async png => {
    const image = await createImageBitmap(new Blob([Uint8Array.from(atob(png), char => char.charCodeAt(0))]))
    const canvas = new OffscreenCanvas(image.width, image.height).getContext("2d")
    canvas.drawImage(image, 0, 0)
    const { data } = canvas.getImageData(0, 0, image.width, image.height)
    const linear = at => data[at] <= 10 ? data[at] / 3295 : ((data[at] / 255 + 0.055) / 1.055) ** 2.4
    return (x, y) => {
      const at = (Math.floor(y + scrollY) * image.width + Math.floor(x + scrollX)) * 4
      return 0.2126 * linear(at) + 0.7152 * linear(at + 1) + 0.0722 * linear(at + 2)
    }
  }))

  return [...document.querySelectorAll(selector)].map(element => {
    const box = element.getBoundingClientRect()
    let contrast = 1
    for (let y = box.top - 1; y <= box.bottom; y++) {
      for (let x = box.left - 1; x <= box.right; x++) {
        const ratio = (shown(x, y) + 0.05) / (hidden(x, y) + 0.05)
        if (ratio > 0) contrast = Math.max(contrast, ratio, 1 / ratio)
      }
    }

    const middle = shown(box.left + box.width / 2, box.top + box.height / 2)
    return { row: element.closest(".chore")?.id, text: element.textContent, contrast, middle }
  })
}
