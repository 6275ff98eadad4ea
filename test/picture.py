"""Reads the page as an eye would, from a picture of it."""
import json

# Decodes a picture in the page, and gives the luminances in each of some boxes, row by row.
MEASURE = """async (png, boxes) => {
  const image = await createImageBitmap(new Blob([Uint8Array.from(atob(png), it => it.charCodeAt())]))
  const pen = new OffscreenCanvas(image.width, image.height).getContext("2d", { willReadFrequently: true })
  pen.drawImage(image, 0, 0)
  const linear = it => it <= 10 ? it / 3294.6 : ((it / 255 + 0.055) / 1.055) ** 2.4
  return boxes.map(box => {
    const { data } = pen.getImageData(...box.map(it => Math.max(1, Math.round(it * devicePixelRatio))))
    return Array.from({ length: data.length / 4 }, (_, i) =>
      0.2126 * linear(data[4 * i]) + 0.7152 * linear(data[4 * i + 1]) + 0.0722 * linear(data[4 * i + 2]))
  })
}"""


def luminances(tab, boxes):
    """A box is x, y, width and height. One with no size is a single pixel."""
    tab.evaluate("Promise.allSettled(document.getAnimations().map(it => it.finished))")
    right, bottom = (int(max(box[axis] + box[axis + 2] for box in boxes)) + 2 for axis in (0, 1))
    clip = {"x": 0, "y": 0, "width": right, "height": bottom, "scale": 1}
    png = tab.call("Page.captureScreenshot", clip=clip, optimizeForSpeed=True)["data"]
    return tab.evaluate(f"({MEASURE})({png!r}, {json.dumps(boxes)})")


def contrast(one, other):
    """WCAG's ratio, which runs from 1 for no difference to 21 for black on white."""
    return (max(one, other) + 0.05) / (min(one, other) + 0.05)


def each(tab, selector, code):
    return tab.evaluate(f"[...document.querySelectorAll({selector!r})].map(it => {code})")


def boxes_of(tab, selector):
    return each(tab, selector, "(({ x, y, width, height }) => [x, y, width, height])(it.getBoundingClientRect())")


def read_hole(row):
    """Reads a row of pixels through a hole, which begins just outside it."""
    ground, middle = row[0], row[len(row) // 2]
    rim = max(row, key=lambda it: contrast(it, ground))
    if contrast(middle, ground) >= 2:
        return "●"
    return "○" if contrast(middle, rim) >= 2 else "?"


def fingerings(tab, selector):
    """What each of these diagrams looks like, such as ●●●○○○."""
    dots = boxes_of(tab, f"{selector} .dot")
    rows = luminances(tab, [[x - 2, y + height / 2, width + 4, 0] for x, y, width, height in dots])
    holes = map(read_hole, rows)
    sizes = each(tab, selector, "it.querySelectorAll('.dot').length")
    return ["".join(next(holes) for _ in range(size)) for size in sizes]


def filled(tab, selector):
    """Whether each of these shapes, to the left of its letter, stands out from what's beside it."""
    boxes = boxes_of(tab, selector)
    rows = luminances(tab, [[x - 2, y + height / 2, 2 + width / 6, 0] for x, y, width, height in boxes])
    return [contrast(row[0], row[-1]) >= 3 for row in rows]


def ringed(tab, selector):
    """Whether each of these boxes has a clear line around it, going by the strip above it."""
    strips = luminances(tab, [[x + width / 2, y - 7, 0, 6] for x, y, width, _ in boxes_of(tab, selector)])
    return [contrast(min(strip), max(strip)) >= 3 for strip in strips]


def faint_labels(tab, selector):
    """The labels that stand out from what's behind them by less than WCAG asks."""
    boxes = boxes_of(tab, selector)
    shown = luminances(tab, boxes)
    each(tab, selector, "it.style.visibility = 'hidden'")
    hidden = luminances(tab, boxes)
    each(tab, selector, "it.style.visibility = ''")
    texts = each(tab, selector, "it.textContent")
    return [text for text, *pair in zip(texts, shown, hidden) if max(map(contrast, *pair)) < 4.5]
