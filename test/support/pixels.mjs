// Reads what a browser has really painted. A contrast theme changes colors after the styles have had
// their say, so they can't be trusted to tell.

// Runs `read(colorsIn, contrast, ...values)` in the page, on a picture of the window. `colorsIn` gives
// the colors of a box, the commonest first, and `contrast` is WCAG's ratio of two of them.
export async function look(browser, read, ...values) {
  const { data } = await browser.send("Page.captureScreenshot", { optimizeForSpeed: true })
  return browser.run(`(${withPicture})("${data}", ${read}, ${JSON.stringify(values)})`)
}

async function withPicture(base64, read, values) {
  const picture = await createImageBitmap(new Blob([Uint8Array.from(atob(base64), it => it.charCodeAt(0))]))
  const canvas = new OffscreenCanvas(picture.width, picture.height).getContext("2d", { willReadFrequently: true })
  canvas.drawImage(picture, 0, 0)

  function colorsIn({ x, y, width, height }) {
    const box = [x, y, width, height].map(it => Math.max(1, Math.round(it * devicePixelRatio)))
    const counts = new Map()
    for (const color of new Uint32Array(canvas.getImageData(...box).data.buffer)) {
      counts.set(color, (counts.get(color) ?? 0) + 1)
    }
    return [...counts.keys()].sort((a, b) => counts.get(b) - counts.get(a))
  }

  function luminance(color) {
    const [red, green, blue] = [0, 8, 16].map(shift => ((color >> shift) & 255) / 255)
      .map(it => (it <= 0.04045 ? it / 12.92 : ((it + 0.055) / 1.055) ** 2.4))
    return 0.2126 * red + 0.7152 * green + 0.0722 * blue + 0.05
  }

  const contrast = (a, b) => Math.max(luminance(a) / luminance(b), luminance(b) / luminance(a))
  return read(colorsIn, contrast, ...values)
}
