"""Reads the pixels of screenshots, and compares their colors."""
import collections
import functools

SCALE = 2

READ_PIXELS = """async (png, boxes) => {
  const picture = await createImageBitmap(await (await fetch("data:image/png;base64," + png)).blob())
  const pen = new OffscreenCanvas(picture.width, picture.height).getContext("2d")
  pen.drawImage(picture, 0, 0)
  return boxes.map(box => {
    const sides = [box.x, box.y, box.width, box.height].map(it => Math.round(it * devicePixelRatio))
    const { data, width, height } = pen.getImageData(...sides), all = new Uint32Array(data.buffer)
    return Array.from({ length: height }, (_, y) => [...all.subarray(y * width, (y + 1) * width)])
  })
}"""


def pixels_in(tab, boxes, style=""):
    """Each box's rows of pixels, while the page has this extra style. Boxes are from the window's corner."""
    scrolled = tab.run("""style => {
      document.adoptedStyleSheets = [new CSSStyleSheet()]
      document.adoptedStyleSheets[0].replaceSync(style)
      return scrollY
    }""", style)
    left, top = (int(min(box[side] for box in boxes)) for side in ["x", "y"])
    width = int(max(box["x"] + box["width"] for box in boxes)) + 2 - left
    height = int(max(box["y"] + box["height"] for box in boxes)) + 2 - top
    clip = {"x": left, "y": top + scrolled, "width": width, "height": height, "scale": 1}
    png = tab.call("Page.captureScreenshot", clip=clip, optimizeForSpeed=True)["data"]
    moved = [{**box, "x": box["x"] - left, "y": box["y"] - top} for box in boxes]
    return tab.run(READ_PIXELS, png, moved)


@functools.cache
def luminance(pixel):
    shares = [(pixel >> shift & 255) / 255 for shift in (0, 8, 16)]
    red, green, blue = [it / 12.92 if it <= 0.04045 else ((it + 0.055) / 1.055) ** 2.4 for it in shares]
    return 0.2126 * red + 0.7152 * green + 0.0722 * blue


def contrast(one, other):
    darker, lighter = sorted([luminance(one), luminance(other)])
    return (lighter + 0.05) / (darker + 0.05)


def commonest(pixels):
    return collections.Counter(pixels).most_common(1)[0][0]
