// Pictures of the page, and what can be made out in them. A color is [red, green, blue].

// A picture has this many of its own pixels across each of the page's, so thin lines stay solid.
const scale = 2

// Runs in the page, which can decode a PNG.
async function decode(png) {
  const image = await createImageBitmap(new Blob([Uint8Array.from(atob(png), it => it.charCodeAt(0))]))
  const context = new OffscreenCanvas(image.width, image.height).getContext("2d")
  context.drawImage(image, 0, 0)
  return { width: image.width, bytes: context.getImageData(0, 0, image.width, image.height).data.join() }
}

// Takes a picture of a rectangle of the page, with a margin for rings that are drawn outside it.
// Whatever is fading has finished by then.
export async function photograph({ run, send }, box, margin = 0) {
  const [x, y] = [Math.floor(box.x - margin), Math.floor(box.y - margin)]
  const [width, height] = [box.width, box.height].map(side => Math.ceil(side + 2 * margin) + 1)
  await run(() => document.getAnimations().forEach(it => it.finish()))
  const { data } = await send("Page.captureScreenshot", { clip: { x, y, width, height, scale } })
  const image = await run(decode, data)
  const bytes = image.bytes.split(",").map(Number)
  const colors = Array.from({ length: bytes.length / 4 }, (_, at) => bytes.slice(4 * at, 4 * at + 3))
  const at = (left, top) => colors[Math.floor((top - y) * scale) * image.width + Math.floor((left - x) * scale)]
  return { colors, at }
}

// The color that fills most of a picture.
export function background({ colors }) {
  return [...Map.groupBy(colors, String).values()].reduce((a, b) => (b.length > a.length ? b : a))[0]
}

// The ratio that accessibility guidelines use, from 1 to 21. They ask 3 of a sign, and 4.5 of text.
export function contrast(...colors) {
  const linear = byte => (byte <= 10 ? byte / 3294 : ((byte / 255 + 0.055) / 1.055) ** 2.4)
  const lights = colors.map(it => it.map(linear)).map(([r, g, b]) => 0.2126 * r + 0.7152 * g + 0.0722 * b + 0.05)
  return Math.max(...lights) / Math.min(...lights)
}

export const isRed = ([red, green, blue]) => red > 200 && green < 120 && blue < 120
